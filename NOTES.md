# Notes

## Open questions about the spec
None.

## Rules that must always hold
1. When I line up a date with an hour, the window shows the stars that are above my horizon then,
   the right way round, in either hemisphere, apart from those behind the hub and its bridge.
2. The date rim has exactly 365 divisions, in order, with the right number in each month.
3. Thinning never takes a star of a constellation figure, even one that's fainter than `--faintest`.
4. Thinning takes a patch's fainter stars first. It takes every star that's fainter than
   `--faintest`, except a figure's, and nothing else from a patch that isn't crowded.
5. A star that never rises here isn't on my chart, and any other is, unless it was thinned.
6. My two discs have the same center and scale.
7. A mistake in my star list or target list is reported with its line, and never plotted or skipped.
8. Every target that rises is on my wheel, under its number in the key, and lining up its date with
   our hour shows it at its highest, to within half a division.
9. No name or number points me to the wrong thing. A star's name or a target's number is joined to
   its owner by a thin line, unless the owner is nearer to its middle than any other mark, or other
   dot of magnitude 4 or brighter. A figure's name is joined likewise, unless it's nearer to its own
   stars or lines than to any other figure's.
10. Targets never change which stars are plotted.
11. No writing on the star disc overlaps other writing, leaves the sky or lies under the hub.
12. Every target's number is printed. So are the names of the 20 brightest plotted stars that have a
    name and are of magnitude 2 or brighter, if they have 20 letters at most.
13. `--faintest` never costs me a star of that magnitude or brighter, and never adds a star.
14. Without `--faintest`, no star is thinned just for being faint.
15. A star name's line never goes under another star that's of magnitude 4 or brighter, or belongs
    to a figure, unless that dot touches the owner's. Only a name that rule 12 promises may break
    this, and only if it has no other place.
16. No name's or number's line goes under the hub on its way to a point outside the hub.
17. A run without `--targets` never deletes a file of mine.
18. Every plotted figure is named on the disc or in the warning.
19. A figure's name never lies across another figure's lines or stars, even ones that they share.
20. A figure name's line never goes under a star of another figure, unless the two figures share that
    star, or the line ends on its dot.

## Other rules
- The wheel has no 29 February. Use the line between 28 February and 1 March.
- Coordinates are plotted as given, and the horizon is flat, with no precession or refraction.
- A star or target that only touches the horizon counts as never rising.
- "Fainter first" holds within each square, so a faint star in an empty square stays while a
  brighter one in a crowded square may go.
- Magnitudes are compared to a thousandth. Of equally bright stars, the earlier in the list stays.
- `--faintest` is rounded to a thousandth too, but only after its range is checked, so 30.0004 is a
  bad option.
- Writing is placed among the stars that are left, so `--faintest` may move a name or a target's
  number, though never a mark.
- A figure's stars count toward a patch's number if they're among its brightest.
- A figure's star that never rises is dropped, and its line is drawn as far as the edge of the sky.
- Figures, and the other named stars of magnitude 2 or brighter, are labeled where there's room
  within 18 mm. If a star's line from there would break rule 15, its name may go anywhere in the
  sky, on a line that crosses no writing. It's left off if there's no such place, or if its only
  room within 18 mm is across the hub.
- A figure's name keeps 0.2 mm from other figures' dots, and from the middle of their lines.
- Of two figures that are drawn in just the same square millimeters, the later is left unnamed if
  the earlier found no room for a name that's no wider.
- A figure that's still unnamed may then be named anywhere in the sky, but takes no other name's
  place, and lies on no bright dot or mark. No figure's line crosses writing, though it may go under
  a star that's in no figure. It ends near the figure's middle, or if that way is blocked, on the
  nearest part that it can reach.
- Writing also gets a line when its owner is only narrowly the nearest, when something else is
  nearer to its letters, or when it's more than 3 mm from its owner. A line ends at the owner's
  center, or on a part of a figure that's clear of other figures if it has one.
- A number, or one of the 20 names, lies across a dot or a line if there's no better place. It's set
  smaller only if it fits nowhere in the sky. Spaces, digits and punctuation don't count as letters.
- In the key, a long name shrinks from 2.6 mm to 2.1 mm before it's cut short. There's a key even if
  no target rises.
- Star names in the figures file match whatever their case, so `q Car` and `Q Car` can't be told
  apart. If a list has both `ra` and `ra_deg`, `ra` is used. A list with no stars or no targets is a
  mistake, and so is a line of any list that isn't UTF-8.
- Targets that never rise count toward the 120.
- A target's date is the evening's, even for an hour after midnight. Where a target's height never
  changes, as at a pole, its date is when it crosses the meridian.
- Lines of all three lists end in LF or CR LF. Lines that are parted by a CR alone are a mistake.
- A quoted cell may have several lines. But if two lines of one row each have as many commas as a
  whole row, it's a mistake, since stray quotes have probably swallowed a row.
- A named zone gives its one or two commonest offsets in the 365 days from the run. The later one is
  called summer time. An offset has to be a whole quarter hour, from -12 to +14. A zone that's
  about to change for good has to be given as a number.
- Clocks more than 3.5 hours from the sun get a warning, since a sign is probably wrong.
- A wheel for the equator is drawn around the north pole.
- The cover loses its note on clocks beyond 67 degrees of latitude, and the town's name beyond 76.
- A list that's in the place of any of the three sheets is refused as a bad option, even in a run
  that makes no key.
- A run replaces the sheets that it makes, whoever made the files of those names. It stops if any of
  the three is a symbolic link or a folder. If there's no room for the new sheets beside the old
  ones, the old ones stay. A run that's killed, or whose disk breaks, may leave hidden drafts and no
  cover or key, until the next run.
- The drafts' names, such as `.key.svg.draft`, are the program's own, and every run clears them.
- A key.svg that the run has no permission to read counts as mine, and stays.
