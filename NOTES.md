# Notes

## Open questions
- A point near the left or right edge may have one of its two pixels off the paper. The spec doesn't
  say whether that's "hidden". Here it is: the page is a window, and its frame is in the way.
- Should two clues never share their speckles? With one seed, about one pair in four billion does,
  such as "plumless" and "buckeroo", and laying one page on the other shows where they differ. A
  longer hash than CRC-32 would make that far rarer, but would change every page, against rule 5.
- Should `--dpi` stop well short of 1200? From 40 cm, an eye can't separate speckles much finer than
  200 to the inch. Averaged to that, a page keeps half of its contrast at 400 dpi and a sixth at
  1200, so it may look plain grey. Such pages are made without a warning.
- Should `…`, `„` and a no-break space be drawn as plain ones? Keyboards put them in unasked, as they
  do curly quotes. They're refused, with a message that names the character.

## Rules that must always hold
1. Both pixels of every visible pair are the same colour.
2. Adding a link never breaks an earlier one.
3. The points left out are exactly those that a slow line-of-sight check calls hidden.
4. Each chain gets a random colour of its own, so the clue can't be read at a glance, and my eyes
   find no shape that isn't in it.
5. The same clue and seed always give the same picture.
6. My whole clue is on the page, large enough to read, or I'm told why it can't be.
7. A bigger page doesn't fill my memory, and a dozen pages take seconds.

## Other rules
- A line of sight that grazes a nearer point, so that both would share a pixel, is blocked.
- The white strip with the guide dots isn't part of the scene, and has no pairs.
- Letters are from 16 to 70 mm tall. A word is never split, so one that can't fit a line is refused.
- Blank lines and extra spaces in a clue take no room.
- Curly quotes and long dashes are drawn as plain ones.
- The speckles depend on the clue exactly as it was typed, as well as on the seed, so two clues almost
  never share a pattern.
- A run that's interrupted or killed while saving leaves the old file whole, but may leave a hidden
  `.NAME.….saving~` file beside it. The next save to that name removes it.
- The file doesn't hold the clue as text.
