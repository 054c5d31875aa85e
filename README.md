# Treasure Hunt Stereograms
This command hides treasure-hunt clues in pages of random speckles. The letters rise out of the
noise when the reader's eyes drift apart. It makes a whole hunt as a PDF, with a key that tells you
where to hide each sheet, or a single clue as a PNG.

Nobody has yet tried a printed page with real eyes, or opened a hunt in an ordinary PDF reader, so
try one sheet before the day.

## Make a hunt
Build the program, write your clues in a UTF-8 file, and make the PDF:

```sh
stet build -o tmp/stereogram

cat > hunt.txt <<'END'
# Saturday's hunt
Under the old oak
@ the oak by the pond

Dig by the gate!

Look in
the shed
@ the shed, behind the mower
END

tmp/stereogram --hunt hunt.txt -o hunt.pdf
```

Once the PDF is saved, the program prints the key, which you can keep by adding `> key.txt`. It
gives each sheet's number, its lines as they're drawn and its letters' height.

```text
1. UNDER | THE OLD | OAK (35 mm)
   Hand out at the start
2. DIG BY | THE | GATE! (42 mm)
   Hide at: the oak by the pond
3. LOOK IN | THE | SHED (36 mm)
   Hide at: the answer to 2
Treasure
   Hide at: the shed, behind the mower
```

Here you'd hide sheet 2 at the oak, sheet 3 by the gate and the treasure in the shed, and then hand
out sheet 1. Each sheet has its number at the top left. The PDF holds no clue, place or comment as
text, so a player can print it.

### Writing the clues
A clue can have the letters A to Z in either case, digits and `.,:;!?'"-+=/()<>`. It's drawn in
capitals, as large as will fit, and a line break in it starts a new line. A page holds about seven
lines of thirteen letters, but three or four words are much easier to read.

In a hunt file, blank lines separate the clues, and there can be up to 99. Spaces and tabs at the
ends of a line don't count, and a line that starts with `#` is skipped.

A clue may have one line that starts with `@`, which names the place that it leads to in any
characters you like. It must come first or last. Keep a place to one line, because whatever follows
a place that comes first is drawn on the players' sheet.

### Hints for beginners
With `--hints`, each sheet gets a hint under its picture, and the key gives it too.

```sh
tmp/stereogram --hunt hunt.txt -o hunt.pdf --hints
```

Each word keeps its first letter or digit and all its punctuation, so the first hint here is
`U____ T__ O__ O__`. A word that this would show whole is all blanks instead, so `Locker 7!` gives
`L_____ __`. A hint's letters are 4 mm tall, or just enough smaller to fit the picture's width.

## Make a single clue
```sh
tmp/stereogram "Under the old oak" -o clue1.png
tmp/stereogram "Dig by the gate!" -o clue2.png --seed 7 --dpi 200
```

## Print and read a page
- Print sideways on one side of A4 or Letter paper, in colour or in grey.
- Print at the actual size, and not "fit to page". The PDF asks for that, but some readers ignore
  it, so check that a picture is 254 × 184 mm.
- Read any hints in the key first, since initials can make a clue easy to guess.
- On A4, a hint can come within 6.6 mm of the sheet's foot, so check that your printer reaches that
  far.

To read a page, hold it level, about 40 cm away, and look through the paper until the two dots at
the top become three. Then lower your gaze without refocusing.

## Options
| Option | Meaning |
|-|-|
| `-o FILE` | The result is saved here, in place of any old file. A single clue can go to standard output with `-`, but not to a name that ends in `.pdf`. A hunt can't go to its own file of clues, or where its key goes. |
| `--hunt FILE` | The clues come from this file, or from standard input for `-`. |
| `--paper SIZE` | A hunt's sheets are `a4` by default, or `letter`. |
| `--seed N` | This chooses the speckles, and is 0 by default. The same clue, seed and dpi give the same picture, alone or in a hunt. |
| `--dpi N` | This sets the speckles to the inch, from 50 to 1200, and is 100 by default. Coarser ones are easier to see, and much above 200 the page may look plain grey. |

A hunt of 99 clues takes about 0.2 s and makes an 18 MB file. At 1200 dpi it takes 8 s and makes
2.6 GB, which may be too much for a PDF reader.

## If it fails
The exit code is 1 if a clue or the hunt file is refused, 2 for a wrong command line, and 3 if
something couldn't be read, saved or printed. Every faulty clue in a hunt is listed by its first
line, as in `line 4: the font has no & (U+0026)`.

After a failure there's no key, and the old file that `-o` names is as it was. Rarely, the message
says instead that the new file was saved or is there, or that it can't tell. Then don't trust your
old key, and run the command again.

## How it works
In src/, clashes.stet checks where a hunt may be saved, hunt.stet reads it, and hints.stet makes its
hints. layout.stet places a clue's letters, and labels.stet a sheet's number and hint. Then
page.stet takes each row through these steps:

1. depth_map.stet raises the pixels that the letters cover.
2. geometry.stet turns each depth into a separation.
3. chains.stet links the pairs that both eyes can see, and colours them from speckles.stet's noise.
4. png_writer.stet or pdf_writer.stet encodes the row, and output.stet saves it.

The claims stand beside the code, and most of their lemmas are in src/proofs/.
`stet prove --thorough` checks them, `stet test --thorough --scripts` runs the tests, and
bench/hunts.py times and compares builds.

## What's proved
These hold for every input, in any call that doesn't panic. Indexes and sums that aren't proved safe
are checked at run time, unless they're written to wrap.

- **Each packed row of speckles is right for its depths and separations.** Both pixels of every
  visible pair are the same colour, so no link has broken another. The points left out are exactly
  those that a slow line-of-sight check calls hidden. Every pixel that isn't the right-hand one of a
  pair has its own noise, which depends only on the seed, the clue and the pixel's place.
- **An accepted clue is laid out where both eyes can see it.** Its ink is on the paper, below the
  guide dots and at least 18 mm from each side. There, nothing can hide a letter's flat top, whose
  separation is at least 3 pixels less than the wall's. Wrapping puts each word on exactly one line,
  in order. The pen is sized for letters from 16 to 70 mm tall, which is the height worked out for
  the key.
- **The quick estimate of a letter's sloping edge** is never higher than its formula gives in 64-bit
  floats, and is the same unless it's marked as unsure. This relies on a tolerance that's checked
  for each stroke at run time.
- **A hunt's steps come in a safe order.** Saving only starts once the hunt file and `-o` have
  passed their checks, and the key is only printed after the save has reported success. Once the
  command line is accepted, the exit code is 0 exactly if the key was printed.
- **A hint never shows a whole word** of the text that it's made from, unless that word is nothing
  but `_`. It differs from that text only by its blanks, and keeps every space. Its ink is laid out
  from 2 to 6.4 mm under the picture and between the picture's sides, to within a micron.

## What's only tested
- **Clues.** Tests cover the font, finding a clue's words and drawing all their letters. They check
  that a clue is refused exactly if it can't be drawn, as with a `_`, and that the reason is true.
- **Pictures.** The rest of the depth map is compared with a plain version, so that the raised
  pixels are where the ink was laid out. Tests also cover the viewing geometry, the page's size and
  colours, the guide dots and the noise's randomness, and try every dpi for a panic.
- **Files.** Scripts read a clue back from a PNG, as eyes would. They check that a PDF is well
  formed and has no text, that each sheet has its number and its clue's own picture, and that the
  bytes repeat.
- **Hunts and hints.** Reading a hunt file and choosing a hint's blanks are compared with plain
  versions. Tests check what the key says, and that each sheet gains just its own hint, drawn whole
  at the right size and place.
- **Saving.** The checks on `-o` are tried with files, links, pipes, sockets and terminals.
  Whichever call to the disk fails, the old file or the whole new one must be left, as the message
  says.
- **Speed and memory.** A dozen pages must take seconds. On Linux, the largest page and hunt must
  stay under 4 MB of memory, and within 1 MB of the smallest.
