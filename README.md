# Treasure Hunt Stereograms

Hides a short clue in a page of random speckles. The letters rise out of the noise when the reader's
eyes drift apart.

    stet build -o tmp/stereogram
    tmp/stereogram "Under the old oak" -o clue1.png
    tmp/stereogram "Dig by the gate!" -o clue2.png --seed 7 --dpi 200

**Print** the PNG sideways on A4 or Letter paper, at its actual size of 254 × 184 mm. It works in
colour or in grey. **To read it,** hold it level, about 40 cm away, and look through the paper until
the two dots at the top become three. Then lower your gaze without refocusing.

| Option | Meaning |
|-|-|
| `-o FILE` | Where to save the picture, or `-` for standard output. An existing file is replaced. |
| `--seed N` | Chooses the speckles. It's 0 by default. The same clue, seed and dpi give the same file. |
| `--dpi N` | Speckles to the inch, from 50 to 1200. It's 100 by default. Coarser ones are easier to see. |

A clue can have the letters A to Z in either case, digits and `.,:;!?'"-+=/()<>`. It's drawn in
capitals, as large as will fit, and a line break in it starts a new line. A page holds about seven
lines of thirteen letters, but three or four words are much easier to read.

The exit code is 1 if the clue is blank, too long or has a character that the font lacks, 2 for a
wrong command line, and 3 if the picture couldn't be written.

A page of 4 million pixels takes about 20 ms. The largest, with 100 million, takes 0.3 s and under
2 MB of memory.

## How it works
src/layout.stet places the strokes of src/font.stet on the page. Then src/page.stet takes each row
through these, in order:

| File in src/ | Its job |
|-|-|
| depth_map.stet | Raises the pixels that the strokes cover |
| geometry.stet | Turns each depth into a separation |
| sight.stet | Leaves out the points that either eye can't see |
| chains.stet | Links the other pairs into chains, and colours them |
| png_writer.stet | Writes the row out |

## What's proved
For any row of separations, and any noise:
- The points left out are exactly those that following each eye's line of sight, pixel by pixel,
  finds to be hidden or off the paper.
- Every other pair is linked, nothing else is, and adding a link never breaks an earlier one.
- Both pixels of every visible pair end up the same colour.
- A pixel keeps its own noise unless it's the right-hand one of a visible pair.

## What's only tested
Everything before and after that: the font, the layout, the depth map, the separations, the
randomness of the noise, passing each row from step to step, and the PNG's bytes. So are getting the
same picture from the same seed, the speed, and that a failed save leaves the old file whole.
test/pages.py reads a clue back from the finished PNG by matching its speckles, as eyes would.

Indexes and sums that aren't proved safe are checked at run time. Memory was measured by hand. Nobody
has yet tried a printed page with real eyes.
