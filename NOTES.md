# Notes

## Open questions
- A point near the left or right edge may have one of its two pixels off the paper. The spec doesn't
  say whether that's "hidden". Here it is: the page is a window, and its frame is in the way.

## Rules that must always hold
1. Both pixels of every visible pair are the same colour.
2. Adding a link never breaks an earlier one.
3. The points left out are exactly those that a slow line-of-sight check calls hidden.
4. Each chain gets a random colour of its own, so the clue can't be read at a glance, and my eyes
   find no shape that isn't in it.
5. The same clue and seed always give the same picture.
6. My whole clue is on the page, large enough to read, or I'm told why it can't be.
7. A bigger page doesn't fill my memory, and a dozen pages take seconds.

## Other rules
- A line of sight that grazes a nearer point, so that both would share a pixel, is blocked.
- The white strip with the guide dots isn't part of the scene, and has no pairs.
- Letters are from 16 to 70 mm tall. A word is never split, so one that can't fit a line is refused.
- Blank lines and extra spaces in a clue take no room.
- Curly quotes and long dashes are drawn as plain ones.
- The speckles depend on the clue exactly as it was typed, as well as on the seed, so two clues don't
  share a pattern.
- The file doesn't hold the clue as text.
