# Treasure Hunt Stereograms

Hides a short clue in a page of random speckles. The letters rise out of the noise when the reader's
eyes drift apart. It makes one clue as a PNG, or [a whole hunt](#a-whole-hunt) as a PDF with a key.

    stet build -o tmp/stereogram
    tmp/stereogram "Under the old oak" -o clue1.png
    tmp/stereogram "Dig by the gate!" -o clue2.png --seed 7 --dpi 200

**Print** the PNG sideways on A4 or Letter paper, at its actual size of 254 × 184 mm. It works in
colour or in grey. **To read it,** hold it level, about 40 cm away, and look through the paper until
the two dots at the top become three. Then lower your gaze without refocusing.

| Option | Meaning |
|-|-|
| `-o FILE` | Where to save the picture, or `-` for standard output. An existing file is replaced. A name that ends in `.pdf`, in capitals or not, needs `--hunt`. |
| `--hunt FILE` | Makes a PDF of the clues in this file, or in standard input for `-`. It takes the place of the clue. |
| `--paper SIZE` | The size of a hunt's sheets, `a4` or `letter`. It's A4 by default. |
| `--hints` | Shows how each word starts, under each of a hunt's pictures and in its key. |
| `--seed N` | Chooses the speckles. It's 0 by default. The same clue, seed and dpi give the same file. |
| `--dpi N` | Speckles to the inch, from 50 to 1200. It's 100 by default. Coarser ones are easier to see, and much above 200 the page may look plain grey. |

A clue can have the letters A to Z in either case, digits and `.,:;!?'"-+=/()<>`. It's drawn in
capitals, as large as will fit, and a line break in it starts a new line. A page holds about seven
lines of thirteen letters, but three or four words are much easier to read.

The exit code is 1 if the clue is blank, is too long, isn't UTF-8 or has a character that the font
lacks, 2 for a wrong command line, and 3 if the picture couldn't be written. If standard output is a
pipe that closes early, it's 141. After a failure, any old file is as it was, unless the disk failed
at the very end. Then the message says that the new picture is there but may not be safely on the
disk, or that it can't tell if it's there, and the exit code is still 3.

A page of 4 million pixels takes about 5 ms, over half of which is starting the program and saving
the file. The largest, with 100 million, takes under 0.1 s and about 1.2 MB of memory. Those times
are with AVX-512, and with only AVX2 they're about 40% longer. bench/hunts.py times and compares
builds.

## A whole hunt
**Write the clues** in a UTF-8 file, such as hunt.txt:

    # Saturday's hunt
    Under the old oak
    @ the oak by the pond

    Dig by the gate!

    Look in
    the shed
    @ the shed, behind the mower

Blank lines separate the clues, and there can be up to 99. A line that starts with `@` names the place
that its clue leads to. That's optional, and may have any characters. A place is one line, and comes
first or last in its clue. Whatever follows a place that comes first is the clue, and is drawn on the
players' sheet. A line that starts with `#` is skipped. Spaces and tabs at the ends of a line don't
count.

**Make the PDF.** Once it's saved, the key is printed. Add `> key.txt` to keep that. The key and
the PDF can't go to the same file or pipe, by any name or link, though both can go to `/dev/null`.

    tmp/stereogram --hunt hunt.txt -o hunt.pdf

    1. UNDER | THE OLD | OAK (35 mm)
       Hand out at the start
    2. DIG BY | THE | GATE! (42 mm)
       Hide at: the oak by the pond
    3. LOOK IN | THE | SHED (36 mm)
       Hide at: the answer to 2
    Treasure
       Hide at: the shed, behind the mower

Each entry has a sheet's number, its lines as they're drawn, and its letters' height.

**For beginners,** add `--hints`. Each sheet gets a hint under its picture, which the key gives too.

    tmp/stereogram --hunt hunt.txt -o hunt.pdf --hints

    1. UNDER | THE OLD | OAK (35 mm)
       Hand out at the start
       Hint: U____ T__ O__ O__
    …

Each word keeps its first letter or digit, and all its punctuation. A word that this would show whole
is all blanks instead, so `Locker 7!` gives `L_____ __`. Initials can still make a clue easy to guess,
so read the hints in the key before you print.

A hint's letters are 4 mm tall, or just enough smaller to fit the picture's width. On A4, it can come
within 6.6 mm of the sheet's foot, so check that your printer reaches that far.

**Print it** on one side of the paper, at its actual size and not "fit to page". The PDF asks for
that, but some readers ignore it, so check that a picture is 254 mm wide. Each sheet has its number
at the top left, and otherwise the same picture that its clue gives alone. The PDF holds no clue,
place or comment as text, so a player can print it.

**Hide the sheets** as the key says. Here, sheet 2 goes at the oak, sheet 3 by the gate and the
treasure in the shed. Then hand out sheet 1.

If it fails, there's no key, and any old PDF is left as it was, unless the message says otherwise.
That can happen at the very end, once the new PDF is in place:
- `the new PDF is there, but may not be safely on the disk` means that the disk then failed.
- `can't tell if the new PDF is there` means that it failed, and then wouldn't say which file it has.
- `saved the PDF, but couldn't print the key` means that only the key was lost.

After any of those, don't trust your old key, and make the hunt again.

| Exit code | Why |
|-|-|
| 1 | The file isn't UTF-8, has no clues or has over 99, or a clue is faulty: it would be refused alone, or has only a place, an empty place, two places, or lines both above and below its place. Every faulty clue is listed by its first line, as in `line 4: the font has no & (U+0026)`. |
| 2 | The command line is wrong, as when `-o` is standard output or the hunt file itself, or `--hints` has no `--hunt`. |
| 3 | The hunt couldn't be read, or the PDF couldn't be saved. It's also 3 for the three late failures above. |

A hunt of 99 clues takes 0.2 s and makes an 18 MB file. At 1200 dpi it takes 8 s and makes 2.6 GB,
which may be too much for a PDF reader. Either needs about 1.2 MB of memory.

## How it works
src/layout.stet places the strokes of src/font.stet on the page. Then src/page.stet takes each row
through these, in order:

| File in src/ | Its job |
|-|-|
| depth_map.stet | Raises the pixels that the strokes cover, eight rows at a time |
| geometry.stet | Turns each depth into a separation |
| chains.stet | Links the pairs that both eyes can see into chains, and colours them |
| speckles.stet | Makes the noise for those colours, and packs them |
| png_writer.stet, pdf_writer.stet | Make the row's part of the PNG, or of a hunt's PDF |
| output.stet | Saves or prints it |

src/hunt.stet reads a hunt file and makes its key, and src/hints.stet makes its hints. Every clue is
checked before any is drawn.

Most of those steps work on 64 pixels at once (src/blocks.stet). src/sight.stet defines what's
visible. The plain versions that the fast code is compared with are in src/plain.tests and
src/layout.tests. The claims stand beside the code, and most of their lemmas are in src/proofs/.

## What's proved
The proofs are of the code that main calls, for every input, but only for calls that don't panic.

**Each row of speckles,** as `Page.draw_row` hands it out, packed and across the whole page. These
start from the row that the depth map drew and from `geometry.separation`, and stop before the row
is put in the PNG or the PDF.
- Both pixels of every visible pair are the same colour. A pair is visible if a slow line-of-sight
  check finds that both eyes see its point through the paper.
- Exactly the hidden points are left out. Every visible pair is linked once the row is done, so no
  link has broken another, and nothing else is linked.
- Every pixel that isn't the right-hand one of a visible pair has its own noise. That's a fixed
  function of the seed, the clue and the pixel's place.
- So a row's depths and its noise settle every pixel, whichever rows were drawn before it.
- Every colour is one of the four, so packing one never spoils its neighbours.

**The layout** of any clue that's accepted:
- All of its strokes' ink is on the paper, below the guide dots and at least 18 mm from each side.
  The pen is the size for letters that are from 16 to 70 mm tall.
- Wrapping puts each word on exactly one line, in order. Finding the clue's words, and drawing all
  their letters, are only tested.
- Between those margins, at any dpi, both pixels of a point are on the paper, and nothing can hide
  the flat top of a letter. Its separation is at least 3 pixels less than the wall's.

**The letters' sloping edges.** The depth map estimates their heights quickly, in 32-bit floats. An
estimate is never higher than the same formula gives in 64-bit floats, and is the same unless it's
marked as unsure. Choosing the right formula for each part of a letter is only tested.

**A hunt:**
- Saving only starts once the hunt file has been accepted, and the checks that `-o` is neither that
  file nor standard output have passed. What those three checks accept is only tested.
- The key is only printed after the save has reported success. That the whole PDF has then been saved
  is only tested.
- Once the command line is accepted, the exit code is 0 exactly if the key was printed.
- The letters' height that's worked out for the key is the one that the clue's pen is sized for. What
  the key then says is only tested.

**A hint:**
- It's the words that it was made from, with every space kept and at least one character of each word
  turned into a blank. So it never shows a whole word. Which ones become blanks is only tested, and
  so is that a clue with a `_` of its own is refused.
- The ink that's laid out for it is from 2 to 6.4 mm under the picture and between the picture's
  sides, to within a micron.

It's only tested that a sheet's hint comes from its own clue, is the one in the key, and is drawn
whole, at the right size and where it was laid out.

## What's checked at run time
`DepthMap.new` checks that its tolerance suits each stroke, which its estimates' proof relies on. A
test tries that at every size of letter and every dpi. Indexes and sums that aren't proved safe are
checked too, apart from the sums in vector lanes that are written with wrapping operators.

## What's only tested
- The font's shapes, that every character of a clue is drawn, that a clue is only refused if it
  can't be drawn, and that the reason given is true.
- The rest of the depth map, which is compared with a plain version: sorting the tiles, redrawing
  those that were unsure, keeping a band between rows, and that the formula measures the distance to
  a stroke. So it's only tested that the raised pixels are where the layout put the ink, and that a
  whole picture comes out the same from the same clue and seed.
- That the separations are those of the viewing geometry, that the noise looks random, the page's
  size and palette, and the guide dots.
- Passing the rows to the PNG, and its bytes. test/pages.py reads a clue back from the finished file
  by matching its speckles, as eyes would.
- Reading a hunt file, which is compared with a plain version, and the key's lines and places.
- The PDF. test/hunts.py reads it back, and checks its structure, sizes and numbers, that it has no
  text, that its bytes repeat, and that each picture is the one in its clue's own PNG.
- The rest of the hints. test/hunts.py compares each one in a key with a plain version. It checks
  that its sheet has every stroke of it, centred and at the right size, and is otherwise unchanged.
- That the key never goes where the PDF goes. test/streams.py tries files, pipes, sockets and
  terminals, each under many names.
- That a failed save leaves the old file or the whole new one, even after part of a page or a hunt
  has been written, and that its message is true of which. Each call to a simulated disk is failed in
  turn, and test/failed_saves.py fails the real ones, where there's strace.
- That drawing doesn't panic, which is tried at every dpi.
- The speed, and the memory. On Linux, test/memory.py checks that the largest page's peak is under
  4 MB, and less than 1 MB above the smallest's. It checks the same of 99 pages against one.

Nobody has yet tried a printed page with real eyes, or opened a hunt in an ordinary PDF reader.
