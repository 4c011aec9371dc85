# Notes

## Open questions about the spec
- **What is a crowded patch?** The spec doesn't say. Here it's an 8 mm square of the printed disc
  with more stars than `--per-patch`, and "fainter first" holds within each square. So a faint star
  in an empty square stays, while a brighter one in a crowded square may go: from London,
  `--invent 7` loses a star of magnitude 4.0 and keeps one of 6.5. One limit of brightness for the
  whole disc would avoid that, but would empty the sparse parts too.
- **What of a figure's star that never rises?** It's dropped like any other, since that isn't
  thinning and the window could never show it.
- **What holds the two discs together?** They turn about the pole, which is inside the window. So
  the cover keeps a small hub for a pin, on a narrow bridge, and those hide a little of the sky.
  From London the hub covers 6 degrees around the pole, so Polaris is never seen. A cover of clear
  film, or a sleeve that holds the star disc by its edge, would need no hub or bridge.
- **Should case tell two stars apart?** Here it doesn't, so a figure can't use `q Car` from a list
  that also has `Q Car`, until one is renamed. An exact match could win instead.
- **What of a zone that's about to change for good?** Its old and new offsets are printed as
  standard and summer time, which would mislead from then on. No zone in the built-in data does so
  from 2027. The wheel could go by the later rules alone. Until then, give the new offset as a
  number.
- **Where does the legend go near the poles?** Lines that the window has no room for are left off
  the cover: the note on clocks beyond 67 degrees, and the town's name beyond 76. The sheet has all
  but the name below the disc. They could go in the margin of the hour ring instead.

## Rules that must always hold
1. When I line up a date with an hour, the window shows the stars that are above my horizon then,
   the right way round, in either hemisphere, apart from those behind the hub and its bridge.
2. The date rim has exactly 365 divisions, in order, with the right number in each month.
3. Thinning never takes a star of a constellation figure.
4. Thinning takes a patch's fainter stars first, and takes nothing from a patch that isn't crowded.
5. A star that never rises here isn't on my chart, and any other is, unless it was thinned.
6. My two discs have the same center and scale.
7. A mistake in my star list is reported with its line, and never plotted or skipped.

## Other rules
- The wheel has no 29 February. Use the line between 28 February and 1 March.
- Coordinates are plotted as given, and the horizon is flat, with no precession or refraction.
- A star that only touches the horizon counts as never rising.
- Magnitudes are compared to a thousandth. Of equally bright stars, the earlier in the list stays.
- A figure's stars count toward a patch's number if they're among its brightest.
- A figure's line to a star that never rises is drawn as far as the edge of the sky.
- Figures, and named stars of magnitude 2 or brighter, are labeled where there's room.
- Star names in the figures file match whatever their case. If a list has both `ra` and `ra_deg`,
  `ra` is used. A list with no stars is a mistake, and so is a line of either file that isn't UTF-8.
- Lines of both files end in LF or CR LF. Lines that are parted by a CR alone are a mistake.
- A quoted cell may have several lines. But if two lines of one row each have as many commas as a
  whole row, it's a mistake, since stray quotes have probably swallowed a star.
- A named zone gives its one or two commonest offsets in the 365 days from the run. The later one is
  called summer time. An offset has to be a whole quarter hour, from -12 to +14.
- Clocks more than 3.5 hours from the sun get a warning, since a sign is probably wrong.
- A wheel for the equator is drawn around the north pole.
- A list that's in a disc's place in the output folder is refused, as a bad option.
- A run replaces the discs in its folder, but stops if either is a symbolic link. If there's no room
  for both new discs beside the old ones, the old ones stay. A run that's killed, or whose disk
  breaks, may leave hidden drafts and no cover, until the next run.
