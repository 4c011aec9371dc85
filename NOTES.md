# Notes

## Rules that must always hold
1. When I line up a date with an hour, the window shows the stars that are above my horizon then,
   the right way round, in either hemisphere, apart from those behind the hub and its bridge.
2. The date rim has exactly 365 divisions, in order, with the right number in each month.
3. My two discs have the same center and scale.
4. A star that never rises here isn't on my chart, and any other is, unless it was thinned.
5. Thinning never takes a figure's star. Of the others, it takes just those that are fainter than
   `--faintest` and those that crowd a patch, fainter ones first. `--faintest` never costs me a star
   of that magnitude or brighter, and never adds a star.
6. A mistake in my star list or target list is reported with its line, and never plotted or skipped,
   within README.md's limit on stray quotes.
7. Every target that rises is on my wheel, under its number in the key, and lining up its date with
   our hour shows it at its highest, to within half a division.
8. Targets never change which stars are plotted.
9. Every target's number is printed, and every plotted figure is named on the disc or in the
   warning. The *promised names* are printed too. They're those of the 20 brightest plotted stars
   that have a name and are of magnitude 2 or brighter, if they have 20 letters at most.
10. No writing on the star disc overlaps other writing, leaves the sky or lies under the hub. A
    figure's name never lies across another figure's lines or stars, even ones that they share.
11. No name or number points me to the wrong thing. A star's name or a target's number is joined to
    its owner by a thin line, unless the owner is nearer to its middle than any other mark, or other
    dot of magnitude 4 or brighter. A figure's name is joined likewise, unless it's nearer to its
    own stars or lines than to any other figure's.
12. No such line goes under something that it would seem to end at.
    - No line goes under the hub on its way to a point outside the hub.
    - A star name's line never goes under another star that's of magnitude 4 or brighter, or belongs
      to a figure, unless that dot touches the owner's. Only a promised name may break this, and
      only if it has no other place.
    - A figure name's line never goes under a star of another figure, unless the two figures share
      that star, or the line ends on its dot.
13. A run without `--targets` never deletes a file of mine.

## Other rules

### The sky and the clock
- The wheel has no 29 February. Use the line between 28 February and 1 March.
- Coordinates are plotted as given, and the horizon is flat, with no precession or refraction.
- A star or target that only touches the horizon counts as never rising.
- A figure's star that never rises is dropped, and its line is drawn as far as the edge of the sky.
- A wheel for the equator is drawn around the north pole.
- A named zone gives its one or two commonest offsets in the 365 days from the run. The later one is
  called summer time. An offset has to be a whole quarter hour, from -12 to +14. A zone that's
  about to change for good has to be given as a number.
- Clocks more than 3.5 hours from the sun get a warning, since a sign is probably wrong.
- The cover loses its note on clocks beyond 67 degrees of latitude, and the town's name beyond 76.

### Thinning
- "Fainter first" holds within each square, so a faint star in an empty square stays while a
  brighter one in a crowded square may go. A figure's stars count toward a square's number if
  they're among its brightest. Of equally bright stars, the earlier in the list stays.
- Magnitudes are rounded to a thousandth before they're compared. So is `--faintest`, but only after
  its range is checked, so 30.0004 is a bad option.

### Targets
- A target's date is the evening's, even for an hour after midnight. Where a target's height never
  changes, as at a pole, its date is when it crosses the meridian.
- In the key, a long name shrinks from 2.6 mm to 2.1 mm before it's cut short. There's a key even if
  no target rises.

### Names and numbers
- Writing also gets a line when its owner is only narrowly the nearest, when something else is
  nearer to its letters, or when it's more than 3 mm from its owner.
- A number or a promised name lies across a dot or a line if there's no better place. It's set
  smaller only if it fits nowhere in the sky. Spaces, digits and punctuation don't count as letters.
- Any other named star of magnitude 2 or brighter is labeled where there's room within 18 mm. If its
  line from there would go under a star (rule 12), its name may go anywhere in the sky, on a line
  that crosses no writing. It's left off if there's no such place, or if its only room within 18 mm
  is across the hub.
- A figure is named where there's room within 18 mm, or else anywhere in the sky. Its name takes no
  other name's place, and lies on no bright dot or mark. It keeps 0.2 mm from other figures' dots,
  and from the middle of their lines.
- Of two figures that are drawn in just the same square millimeters, the later is left unnamed if
  the earlier found no room for a name that's no wider.
- The line from a star's name or a number ends at its owner's center. One from a figure's name ends
  on a part that's clear of other figures, or on any part if the figure has none of its own. That's
  near the figure's middle, or if that way is blocked, the nearest such part that it can reach.
- The line from a figure's name crosses no writing. It may cross another figure's lines, and go
  under a star that's in no figure.

### The lists
- Lines of all three lists end in LF or CR LF. Lines that are parted by a CR alone are a mistake,
  and so is a line that isn't UTF-8, and a list with no stars or no targets.
- A quoted cell may have several lines. But if two lines of one row each have as many commas as a
  whole row, it's a mistake, since stray quotes have probably swallowed a row.
- If a list has both `ra` and `ra_deg`, `ra` is used.
- Star names in the figures file match whatever their case, so `q Car` and `Q Car` can't be told
  apart.
- Targets that never rise count toward the 120.

### Saving
- A run replaces the sheets that it makes, whoever made the files of those names. It stops if any of
  the three is a symbolic link or a folder. A list that's in the place of any of the three is
  refused as a bad option, even in a run that makes no key.
- An old key is known by its first three lines: the sheet's own `<svg>` tag, letter for letter, and
  then `<title>Key to the targets</title>`. A key.svg that the run has no permission to read counts
  as mine, and stays.
- A run that's killed, or whose disk breaks, may leave hidden drafts and no cover or key, until the
  next run. The drafts' names, such as `.key.svg.draft`, are the program's own, and every run clears
  them.
