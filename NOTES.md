# Notes

## Open questions about the spec
- **What is a crowded patch?** The spec doesn't say. Here it's an 8 mm square of the printed disc
  with more stars than `--per-patch`, and "fainter first" holds within each square. So a faint star
  in an empty square stays, while a brighter one in a crowded square may go.
- **What of a figure's star that never rises?** It's dropped like any other, since that isn't
  thinning and the window could never show it.
- **What holds the two discs together?** They turn about the pole, which is inside the window. So
  the cover keeps a small hub for a pin, on a narrow bridge, and those hide a little of the sky.

## Rules that must always hold
1. When I line up a date with an hour, the window shows the stars that are above my horizon then,
   the right way round, in either hemisphere.
2. The date rim has exactly 365 divisions, in order, with the right number in each month.
3. Thinning never takes a star of a constellation figure.
4. Thinning takes a patch's fainter stars first, and takes nothing from a patch that isn't crowded.
5. A star that never rises here isn't on my chart, and any other is, unless it was thinned.
6. My two discs have the same center and scale.
7. A mistake in my star list is reported with its line, and never plotted or skipped.
