# Reviews

## 2027-01-06, at ad02734
One small bug, and nothing wrong in a picture, a key's text or the drawing of a hint.

### The bug: the key can end up inside the PDF
It happens when `-o` reaches standard output by an unusual name.

    printf 'Under the old oak\n@ the oak by the pond\n\nDig by the gate!\n' > hunt.txt
    ln -s /dev/stdout out.pdf
    tmp/main --hunt hunt.txt -o out.pdf > players.pdf

- **The right answer:** refuse with exit code 2, as for `-o /dev/stdout`. README.md says that the PDF
  holds no clue or place as text, "so a player can print it", and so does rule 10 in NOTES.md.
- **What it did:** it exited with 0 and no warning. players.pdf has the whole key in plain text after
  its `%%EOF`, including `1. UNDER | THE OLD | OAK (35 mm)` and `Hide at: the oak by the pond`.
- It did the same with `-o /dev/fd/3 > players.pdf 3>&1`, `-o /dev/stderr > players.pdf 2>&1` and
  `-o //dev/stdout | cat > players.pdf`.

### For the owner to decide
Each of these was seen, and could hurt a user, but is documented or could fairly be wanted.
1. **A hint can show all that matters in a clue.** As the ticket asks, `Code: 4 7 1` gives
   `C___: 4 7 1`, `The S H E D` gives `T__ S H E D`, and `Morse ... --- ...` keeps all its code. The
   planner only finds out by reading the key.
2. **A clue of only initials departs from the ticket.** `4 7 1` gives `_ _ _`, and `2 + 2 = ?` gives
   `_ _ _ _ _`, without even its punctuation. That's the open question in NOTES.md.
3. **A clue's line that starts with `#` or `@` is left off its sheet, with no warning.** `Look in
   locker` with `#12` on the next line draws just LOOK IN LOCKER, and the clue `#3 Elm Street` gets no
   sheet. `@ noon look up` with `then dig` on the next line draws just THEN DIG.
4. **`cat hunt.txt | tmp/main --hunt - -o hunt.txt` replaces the clues with the PDF,** and exits with
   0. With `< hunt.txt` it's refused, but a pipe doesn't say which file it came from.
5. **`-o hunt.pdf > hunt.pdf` loses the key,** and exits with 0. The PDF is saved, and a second run
   can make the key again.
6. **Lines that end with only a carriage return run together.** `Look up\r\rDig here\r` makes one
   sheet, LOOK UP DIG HERE. So do two clues with just a form feed on the line between them.
7. **Ctrl-C leaves a hidden file that can be large.** It was 163 MB after 0.4 s of the largest hunt,
   and stayed until the next save to that name.

### What was tried
- 2,000 random hunt files with `--hints`, on both papers and at 50 to 1200 dpi, against a separate
  model that shares only the font. It agreed on the 1,006 refusals and their line numbers, the 994
  keys, and every stroke of the 2,012 sheets' hints. In each picture, the ends and middle of every
  letter's strokes were paired at the letters' depth.
- Without `--hints`, those 994 hunts gave the same PDF and key as the build from before hints. With
  it, nothing else on a sheet changed. Seven hints were also rendered from their strokes, and read.
- The largest hunt (99 full pages at 1200 dpi with hints, in 6 s), 100 clues, 200,000 faulty ones,
  and a clue, a word and a place of a megabyte or more.
- Links, named pipes, slow pipes, closed and full streams, a file cut in the middle of a character,
  and the program's own key and PDF as its input.
- A size limit, signals and a removed folder during a save, a hunt file replaced during a run, and
  eight runs saving to one name. No PDF was torn.

Not tried: a PDF reader, a printer or real eyes, since the review had none of them.

## 2027-01-07, at ea82efb
Two small bugs, both in saving, and nothing wrong in any picture. This review looked where the last
one didn't. That one's bug is still there.

### Bug 1: a save that's reported as failed can have replaced the old PDF
It takes a disk error at the very end of the save. Here strace supplies one, at the second sync.

    echo 'Look up' > old.txt; echo 'Dig here' > new.txt
    tmp/main --hunt old.txt -o hunt.pdf
    strace -o /dev/null -e inject=fsync:error=EIO:when=2 tmp/main --hunt new.txt -o hunt.pdf

- **The right answer:** hunt.pdf is still the old hunt, or else the message says that it was replaced,
  as it does when the key can't be printed. README.md says "If it fails, there's no key, and any old
  PDF is left as it was", and the key's failure is its only exception.
- **What it did:** it printed `couldn't save the PDF: "hunt.pdf": the system reported an error` and no
  key, and exited with 3. But hunt.pdf was the whole new hunt. A planner who trusts the message would
  print the new sheets, and hide them by the old key.
- ENOSPC and EDQUOT did the same, and a single clue's PNG is replaced in the same way. An error at the
  first sync has the very same message, and leaves the old file.

### Bug 2: later saves don't remove an interrupted run's hidden file
It happens when the run began while another was saving to the same name.

    for i in $(seq 99); do printf 'Clue %s\n\n' $i; done > big.txt
    for i in 1 2; do timeout -s INT 1 tmp/main --hunt big.txt -o hunt.pdf --dpi 1200 & done; wait
    tmp/main --hunt big.txt -o hunt.pdf > key.txt
    ls -lA

- **The right answer:** no hidden file is left. NOTES.md says "The next save to that name removes it."
- **What it did:** it removed one of the two. The other, whose name ends in `-2.saving~`, was
  458 MB and still there after three good saves. Ten runs that were killed together left nine.

### For the owner to decide
Each of these was seen, and could hurt a user, but follows the ticket or could fairly be wanted.
1. **A place that runs onto a second line is drawn on the players' sheet.** `Look up`, `@ the shed,`
   and an indented `behind the mower` draw LOOK UP BEHIND THE MOWER. Only the key shows that.
2. **Leaving out `--hunt` replaces the hunt's PDF with a PNG.** `tmp/main hunt.txt -o hunt.pdf` takes
   the file's name as a clue, and exits with 0 and no message.
3. **A refused hunt empties the old key,** if it's run with `> key.txt` as README.md suggests. The old
   PDF stays, and its key can only be made again from the clues as they were.

### What was tried
- 6,836 PNGs of random clues and seeds, read by Go's decoder and compared pixel by pixel with a
  separate model. That shares the font and the formulas, and follows lines of sight and merges chains
  the slow way. It checked every speckled row of 5,685 pages at 50 to 150 dpi, and hundreds of rows
  of one page at each dpi from 50 to 1200. Nothing differed, and it agreed on 315 refusals too.
- At each dpi, the code for AVX-512, for AVX2 and for older processors gave the same PNG, and a hunt's
  second sheet had that picture and palette. Every offset in a 2.6 GB PDF's table was right.
- All 52 characters at the smallest size, at 50 and 100 dpi, were recovered from the speckles alone
  and could be read. A page in the largest letters showed nothing at a glance.
- About 50 odd command lines, such as clues that look like options, control characters and the ends
  of each number's range. Other locales, an empty environment, a terminal and non-blocking pipes.
- Names of 255 bytes or that aren't UTF-8, dangling and looping links, `..` through a link, files'
  modes, and sixty runs saving to one name. Errors in a save's writes, syncs, closes and rename, and
  a disk with no locks.

Not tried: a PDF reader, a printer, real eyes, an ARM processor, or a user who isn't root.
