# Treasure Hunt Stereograms

Hides a short clue in a page of random speckles. The letters rise out of the noise when the reader's
eyes drift apart.

    stet build -o tmp/stereogram
    tmp/stereogram "Under the old oak" -o clue1.png
    tmp/stereogram "Dig by the gate!" -o clue2.png --seed 7 --dpi 200

**Print** the PNG sideways on A4 or Letter paper, at its actual size of 254 × 184 mm. It works in
colour or in grey. **To read it,** hold it level, about 40 cm away, and look through the paper until
the two dots at the top become three. Then lower your gaze without refocusing.

| Option | Meaning |
|-|-|
| `-o FILE` | Where to save the picture, or `-` for standard output. An existing file is replaced. |
| `--seed N` | Chooses the speckles. It's 0 by default. The same clue, seed and dpi give the same file. |
| `--dpi N` | Speckles to the inch, from 50 to 1200. It's 100 by default. Coarser ones are easier to see, and much above 200 the page may look plain grey. |

A clue can have the letters A to Z in either case, digits and `.,:;!?'"-+=/()<>`. It's drawn in
capitals, as large as will fit, and a line break in it starts a new line. A page holds about seven
lines of thirteen letters, but three or four words are much easier to read.

The exit code is 1 if the clue is blank, is too long, isn't UTF-8 or has a character that the font
lacks, 2 for a wrong command line, and 3 if the picture couldn't be written. If standard output is a
pipe that closes early, it's 141.

A page of 4 million pixels takes about 5 ms, over half of which is starting the program and saving
the file. The largest, with 100 million, takes under 0.1 s and about 1.2 MB of memory. Those times
are with AVX-512, and with only AVX2 they're about 40% longer. bench/hunts.py times and compares
builds.

## How it works
src/layout.stet places the strokes of src/font.stet on the page. Then src/page.stet takes each row
through these, in order:

| File in src/ | Its job |
|-|-|
| depth_map.stet | Raises the pixels that the strokes cover, eight rows at a time |
| geometry.stet | Turns each depth into a separation |
| chains.stet | Links the pairs that both eyes can see into chains, and colours them |
| speckles.stet | Makes the noise for those colours, and packs them |
| png_writer.stet | Makes the row's part of the PNG |
| output.stet | Saves or prints it |

Most of them work on 64 pixels at once (src/blocks.stet). src/sight.stet defines what's visible. The
plain versions that the fast code is compared with are in src/plain.tests and src/layout.tests.
The claims stand beside the code, and most of their lemmas are in src/proofs/.

## What's proved
The proofs are of the code that main calls, for every input, but only for calls that don't panic.

**Each row of speckles,** as `Page.draw_row` hands it out, packed and across the whole page. These
start from the row that the depth map drew and from `geometry.separation`, and stop before the row
is put in the PNG.
- Both pixels of every visible pair are the same colour. A pair is visible if a slow line-of-sight
  check finds that both eyes see its point through the paper.
- Exactly the hidden points are left out. Every visible pair is linked once the row is done, so no
  link has broken another, and nothing else is linked.
- Every pixel that isn't the right-hand one of a visible pair has its own noise. That's a fixed
  function of the seed, the clue and the pixel's place.
- So a row's depths and its noise settle every pixel, whichever rows were drawn before it.
- Every colour is one of the four, so packing one never spoils its neighbours.

**The layout** of any clue that's accepted:
- All of its strokes' ink is on the paper, below the guide dots and at least 18 mm from each side.
  The pen is the size for letters that are from 16 to 70 mm tall.
- Wrapping puts each word on exactly one line, in order.
- Between those margins, at any dpi, both pixels of a point are on the paper, and nothing can hide
  the flat top of a letter. Its separation is at least 3 pixels less than the wall's.

**The depth map's estimates.** The 32-bit estimate of a stroke's bevel in a tile never raises a pixel
above what the same formula gives in 64-bit floats, and gives that very relief unless it marks the
column as unsure. That's for a tile on the page, which is only treated as upright if its stroke is.

## What's checked at run time
`DepthMap.new` checks that its tolerance suits each stroke, which the last proof relies on. A test
tries that at every size of letter and every dpi. Indexes and sums that aren't proved safe are
checked too, apart from the sums in vector lanes that are written with wrapping operators.

## What's only tested
- The font's shapes, that every character of a clue is drawn, that a clue is only refused if it
  can't be drawn, and that the reason given is true.
- The rest of the depth map, which is compared with a plain version: sorting the tiles, redrawing
  those that were unsure, keeping a band between rows, and that the formula measures the distance to
  a stroke. So it's only tested that the raised pixels are where the layout put the ink, and that a
  whole picture comes out the same from the same clue and seed.
- That the separations are those of the viewing geometry, that the noise looks random, the page's
  size and palette, and the guide dots.
- Passing the rows to the PNG, and its bytes. test/pages.py reads a clue back from the finished file
  by matching its speckles, as eyes would.
- That a failed save leaves the old file whole, even after part of the page has been written.
- That drawing doesn't panic, which is tried at every dpi.
- The speed, and the memory. On Linux, test/memory.py checks that the largest page's peak is under
  4 MB, and less than 1 MB above the smallest's.

Nobody has yet tried a printed page with real eyes.
