# Reviews

## 2027-01-06, at ad02734
One small bug, and nothing wrong in a picture, a key's text or the drawing of a hint.

### The bug: the key can end up inside the PDF
It happens when `-o` reaches standard output by an unusual name.

    printf 'Under the old oak\n@ the oak by the pond\n\nDig by the gate!\n' > hunt.txt
    ln -s /dev/stdout out.pdf
    tmp/main --hunt hunt.txt -o out.pdf > players.pdf

- **The right answer:** refuse with exit code 2, as for `-o /dev/stdout`. README.md says that the PDF
  holds no clue or place as text, "so a player can print it", and so does rule 10 in NOTES.md.
- **What it did:** it exited with 0 and no warning. players.pdf has the whole key in plain text after
  its `%%EOF`, including `1. UNDER | THE OLD | OAK (35 mm)` and `Hide at: the oak by the pond`.
- It did the same with `-o /dev/fd/3 > players.pdf 3>&1`, `-o /dev/stderr > players.pdf 2>&1` and
  `-o //dev/stdout | cat > players.pdf`.

### For the owner to decide
Each of these was seen, and could hurt a user, but is documented or could fairly be wanted.
1. **A hint can show all that matters in a clue.** As the ticket asks, `Code: 4 7 1` gives
   `C___: 4 7 1`, `The S H E D` gives `T__ S H E D`, and `Morse ... --- ...` keeps all its code. The
   planner only finds out by reading the key.
2. **A clue of only initials departs from the ticket.** `4 7 1` gives `_ _ _`, and `2 + 2 = ?` gives
   `_ _ _ _ _`, without even its punctuation. That's the open question in NOTES.md.
3. **A clue's line that starts with `#` or `@` is left off its sheet, with no warning.** `Look in
   locker` with `#12` on the next line draws just LOOK IN LOCKER, and the clue `#3 Elm Street` gets no
   sheet. `@ noon look up` with `then dig` on the next line draws just THEN DIG.
4. **`cat hunt.txt | tmp/main --hunt - -o hunt.txt` replaces the clues with the PDF,** and exits with
   0. With `< hunt.txt` it's refused, but a pipe doesn't say which file it came from.
5. **`-o hunt.pdf > hunt.pdf` loses the key,** and exits with 0. The PDF is saved, and a second run
   can make the key again.
6. **Lines that end with only a carriage return run together.** `Look up\r\rDig here\r` makes one
   sheet, LOOK UP DIG HERE. So do two clues with just a form feed on the line between them.
7. **Ctrl-C leaves a hidden file that can be large.** It was 163 MB after 0.4 s of the largest hunt,
   and stayed until the next save to that name.

### What was tried
- 2,000 random hunt files with `--hints`, on both papers and at 50 to 1200 dpi, against a separate
  model that shares only the font. It agreed on the 1,006 refusals and their line numbers, the 994
  keys, and every stroke of the 2,012 sheets' hints. In each picture, the ends and middle of every
  letter's strokes were paired at the letters' depth.
- Without `--hints`, those 994 hunts gave the same PDF and key as the build from before hints. With
  it, nothing else on a sheet changed. Seven hints were also rendered from their strokes, and read.
- The largest hunt (99 full pages at 1200 dpi with hints, in 6 s), 100 clues, 200,000 faulty ones,
  and a clue, a word and a place of a megabyte or more.
- Links, named pipes, slow pipes, closed and full streams, a file cut in the middle of a character,
  and the program's own key and PDF as its input.
- A size limit, signals and a removed folder during a save, a hunt file replaced during a run, and
  eight runs saving to one name. No PDF was torn.

Not tried: a PDF reader, a printer or real eyes, since the review had none of them.
