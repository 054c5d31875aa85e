# Notes

## Rules that must always hold
1. Both pixels of every visible pair are the same colour.
2. Adding a link never breaks an earlier one.
3. The points left out are exactly those that a slow line-of-sight check calls hidden.
4. Each chain gets a random colour of its own, so the clue can't be read at a glance, and my eyes
   find no shape that isn't in it.
5. The same clue or hunt, with the same seed and options, always gives the same bytes.
6. My whole clue is on the page, large enough to read, or I'm told why it can't be.
7. Neither a bigger page nor 99 of them fill my memory, and a dozen pages take seconds.
8. Apart from its number, page N's picture in a hunt is dot for dot the one that clue N gives alone,
   with that seed and dpi, and the key's entry N says what it shows.
9. Nothing that the players get gives the game away. Neither a PNG nor a PDF holds a clue, place or
   comment as text, the key never goes where the PDF goes, and a hint never shows a whole word of
   its clue.
10. A hint on a sheet is the one that the key gives for that sheet, none of it is cut off, and it
    changes nothing else on the sheet.
11. I get the whole hunt or nothing, and if I'm told that a file couldn't be saved or written, the
    old one is as it was. This doesn't cover a file that the shell has opened, as in
    `-o - > clue.png` or `-o /dev/fd/3 3> hunt.pdf`, where a failure may leave a part.

## Other rules
- A line of sight that grazes a nearer point, so that both would share a pixel, is blocked.
- A point with one of its two pixels off the paper is hidden.
- The white strip with the guide dots isn't part of the scene, and has no pairs.
- A word is never split, so one that can't fit a line is refused.
- Blank lines and extra spaces in a clue take no room.
- Curly quotes and long dashes are drawn as plain ones. `…`, `„` and no-break spaces are refused.
- The speckles depend on the clue exactly as it was typed, as well as on the seed, so only about one
  pair of clues in four billion shares a pattern. In a hunt, "as it was typed" is the clue's trimmed
  lines, joined by line feeds.
- A failure with the new file already in place exits with 3, and says which it was:
  `the new PDF is there, but may not be safely on the disk`,
  `saved the PDF, but couldn't print the key`, or, if the disk won't say which file it has,
  `can't tell if the new PDF is there`. For a single clue, the first and the last say `picture`.
- If a single clue is going to standard output and that pipe closes early, the exit code is 141.
- A single clue's OUT can't end in `.pdf` in any mix of capitals.
- A clue or a hunt file that isn't UTF-8 is refused. So is a blank clue, a hunt with no clues, an
  empty place and a place with no clue.
- A run that's interrupted or killed while saving leaves the old file whole, but may leave a hidden
  `.NAME.….saving~` file beside it. The next save to that name removes it, unless several runs were
  saving to that name together. Then their files may stay until they're removed by hand.
- In a hunt file, only a line feed ends a line. A place is trimmed as a line is, and the key prints
  it unchanged.
- A clue with several faults is reported once, and a fault in its place comes before one in its
  words. A hunt of over 99 clues has its faulty ones reported too.
- OUT is the hunt file if it's that file by any name or link, or if standard input comes from it.
- For a hunt, `-o /dev/stdout` and `-o /dev/fd/1` are refused as `-o -` is, even if standard output
  is `/dev/null`. So is `-o /dev/tty` if standard output is a terminal. `-o /dev/null > /dev/null`
  is allowed.
- A hint is measured by its ink, as a clue is. Its capitals' tops are 2 mm under the picture however
  small they are, and the tails of `Q`, `,` and `;` hang a tenth of their height below them.
- A hint has no smallest size, so `--hints` never makes a clue faulty.
