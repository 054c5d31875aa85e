# Treasure Hunt Stereograms

Hides a short clue in a page of random speckles. The letters rise out of the noise when the reader's
eyes drift apart.

    stet build -o tmp/stereogram
    tmp/stereogram "Under the old oak" -o clue1.png
    tmp/stereogram "Dig by the gate!" -o clue2.png --seed 7 --dpi 200

**Print** the PNG sideways on A4 or Letter paper, at its actual size of 254 × 184 mm. It works in
colour or in grey. **To read it,** hold it level, about 40 cm away, and look through the paper until
the two dots at the top become three. Then lower your gaze without refocusing.

| Option | Meaning |
|-|-|
| `-o FILE` | Where to save the picture, or `-` for standard output. An existing file is replaced. |
| `--seed N` | Chooses the speckles. It's 0 by default. The same clue, seed and dpi give the same file. |
| `--dpi N` | Speckles to the inch, from 50 to 1200. It's 100 by default. Coarser ones are easier to see. |

A clue can have the letters A to Z in either case, digits and `.,:;!?'"-+=/()<>`. It's drawn in
capitals, as large as will fit, and a line break in it starts a new line. A page holds about seven
lines of thirteen letters, but three or four words are much easier to read.

The exit code is 1 if the clue is blank, too long or has a character that the font lacks, 2 for a
wrong command line, and 3 if the picture couldn't be written.

A page of 4 million pixels takes about 5 ms, over half of which is starting the program and saving
the file. The largest, with 100 million, takes under 0.1 s and about 1.2 MB of memory. Those times
are with AVX-512, and with only AVX2 they're about 40% longer. bench/hunts.py times and compares
builds.

## How it works
src/layout.stet places the strokes of src/font.stet on the page. Then src/page.stet takes each row
through these, in order:

| File in src/ | Its job |
|-|-|
| depth_map.stet | Raises the pixels that the strokes cover, eight rows at a time |
| geometry.stet | Turns each depth into a separation |
| chains.stet | Links the pairs that both eyes can see into chains, and colours them |
| speckles.stet | Makes the noise for those colours, and packs them |
| png_writer.stet | Makes the row's part of the PNG |
| output.stet | Saves or prints it |

Most of them work on 64 pixels at once (src/blocks.stet). src/sight.stet defines what's visible. The
plain versions that the fast code is compared with are in src/plain.tests and src/layout.tests.

## What's proved
These are about the geometry, for any row of separations, and not about the code that uses it:
- Following an eye's line of sight, pixel by pixel, finds a point to be hidden just when its pixel is
  off the paper, or a point on that side of it reaches as far as that pixel.
- No two visible pairs share a right pixel, so one link for each pixel is enough.

## What's only tested
These are `tested claim`s in src/chains.stet, and are also compared with a slow line-of-sight check
that merges chains a pair at a time. They were proved of the code before it was tuned, and aren't yet
of this code.
- The points left out are exactly those that are hidden or off the paper. Every other pair is linked,
  so no link breaks another, and nothing else is.
- Both pixels of every visible pair end up the same colour.
- A pixel keeps its own noise unless it's the right-hand one of a visible pair.

Everything before and after that is only tested too: the font, the layout, the depth map and the
bound on its estimates' rounding, the separations, the randomness of the noise, passing each row from
step to step, repeating the bytes after a row's last letter, and the PNG's bytes. So are getting the
same picture from the same seed, the speed, and that a failed save leaves the old file whole.
test/pages.py reads a clue back from the finished PNG by matching its speckles, as eyes would.

Indexes and sums that aren't proved safe are checked at run time, apart from the sums in vector lanes
that are written with wrapping operators. Memory was measured by hand. Nobody
has yet tried a printed page with real eyes.
