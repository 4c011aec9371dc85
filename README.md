# Turning Star Wheel

Makes a cardboard sky finder for one town, as two SVG discs. `stars.svg` has the stars inside a rim
of dates. `cover.svg` has a ring of hours, and a window cut to the local horizon. With a
list of targets, a third sheet, `key.svg`, says what each is and when to see it.

Build it with `stet build`, and then give it a star list, or ask for an invented sky:

    tmp/main --latitude 51.45 --longitude -2.59 --zone Europe/London --town Bristol \
      --stars example/stars.csv --figures example/figures.txt \
      --targets example/targets.csv --hour 21 --out tmp/bristol

    tmp/main --latitude -33.87 --longitude 151.21 --zone +10 --invent 7 --out tmp/invented

South and west are negative. A named zone with summer time gets a second row of hours.

Print both discs at the same scale, on A4 or US Letter, and glue them to cardboard. Cut along the
red lines, and pin the cover on top. Then turn it until the hour meets the date, and hold the
direction that you face at the bottom. After midnight, keep to the evening's date.

## The lists
The star list is CSV. Columns are found by name, and any others are ignored.

| Column | Holds |
|-|-|
| `name` | optional, but a figure's stars each need their own |
| `ra` | right ascension in hours, as `6.7525`, `6e-05`, `6:45:09` or `6 45.1`. For degrees, call it `ra_deg` |
| `dec` | declination in degrees, in the same forms |
| `mag` | magnitude, from -30 to 30 |

Each line of the figures file is one stroke of the pen. Lines with the same name make one figure.

    Cygnus: Deneb, Sadr, Albireo
    Cygnus: Fawaris, Sadr, Aljanah

The target list is like the star list, with `kind` in place of `mag`. It has up to 120 rows, and
each needs a `name` of one line.

| Kind | Its mark |
|-|-|
| `galaxy` | an oval |
| `cluster` | a circle |
| `nebula` | a square |
| `double` | a four-pointed star |
| `other` | a triangle |

The files in example/ are rough lists of bright stars and targets, to try it with. They weren't
checked against a catalog, so use a real one for a wheel that you hand out.

Stars that never rise are dropped. Then each 8 mm square of the disc keeps its 6 brightest stars,
or as many as `--per-patch` says, along with any that belong to a figure.

To suit a town's sky, `--faintest 4.5` also thins the stars that are fainter than magnitude 4.5,
even where there's room. It takes a number from -30 to 30, and works with a list or an invented sky.
A star of exactly that magnitude, to a thousandth, isn't fainter. A figure's stars stay however
faint they are, so that the figure is whole. The targets' marks, the key and the cover don't change.

Targets that rise are numbered in the list's order, and are never thinned. Each is printed with its
greatest height, and the date on which it gets there at `--hour`. That's a whole hour from 0 to 23
on the outer row, and 21 by default. Daylight is ignored.

    7. Orion Nebula (nebula): 33° high on 31 January
    Omega Centauri (cluster): never rises

A run with `--targets` replaces key.svg. A run without removes it only if it's a key that this
program made, which it tells by the first three lines: the sheet's own `<svg>` tag, letter for
letter, and then `<title>Key to the targets</title>`. Any other key.svg stays. If you edit a key and
keep those lines, save it under another name.

A name or number that could be taken for a neighbor's is joined to its owner by a thin line. Read a
number with the pin above it. Every number is printed, and so are the 20 brightest stars' names if
they have 20 letters at most. Other stars' names are left off if there's no room.

A figure's name that has no room beside it is set farther away, on a line that crosses no writing.
Near or far, it never lies across another figure's lines or stars. Its line may cross another
figure's lines, but never goes under one of that figure's stars, unless the two share the star or
the line ends on its dot. There's one limit: a name that has a line may still stand nearer to
another figure, so follow the line.

A figure's name that has no such place is left off, and one line on standard error lists those
figures. The sheets are still saved, and the exit code is 0.

    star-wheel: warning: no room to name Auriga, Sagittarius

The line from a star's name doesn't go under another star that's of magnitude 4 or brighter, or
belongs to a figure, unless the two dots touch. There's one limit: each of those 20 names is printed
even if it has no other place, and then its line may go under such a star.

No line goes under the cover's hub unless it ends there, as one to Polaris or NGC 188 may.

Targets have two limits:
- The cover's hub hides the sky around the pole, about 6 degrees of it from London. A target there,
  such as NGC 188, keeps its mark, number and key entry like any other, but the hub covers its mark.
- The 16 Messier galaxies of Virgo read well, but in a much larger heap, lines may cross writing.
  Every number is still printed.

The exit code is 1 for a mistake in a list, 2 for a bad option or a file that can't be read, and 3
if the sheets couldn't be saved. An option that's given twice is bad, even with the same value.

## What's proved, and what's tested
The proofs cover every input for which the code gives an answer. They're about what goes on the
wheel. These steps before and after are only tested:
- Reading the options, and the values in the lists, and rounding magnitudes to a thousandth.
- Working out where on the paper a star, a target, a date or an hour goes.
- Turning the result into SVG or text.

Proved of the rim and the lists:
- The rim has exactly 365 days, in calendar order, with the right number in each month.
- A star list that's accepted gives one star for each row, with its coordinates in range.
- A target list that's accepted gives one target for each row, with a name and with its coordinates
  in range. There are from 1 to 120.

It's only tested that a good list is accepted, that a mistake is reported with its line, and that
stray quotes don't join two rows into one. REVIEWS.md has a case where they do.

Proved of the stars:
- A star counts as rising if it clears the horizon by more than a billionth of a degree, and not if
  it at best touches it. The scale leaves room on the disc for each star that rises.
- A star that never rises isn't plotted. Any other is plotted once, with its own name and
  brightness, or is counted as thinned.
- A figure's star is always plotted if it rises. Finding the stars that a figures file names, and
  joining them with lines, are only tested.
- A star is only thinned if it's fainter than `--faintest`, or if its 8 mm square keeps
  `--per-patch` stars that are at least as bright.
- Apart from figures' stars, a square never keeps more than `--per-patch` stars, or keeps a fainter
  star in place of a brighter one. Which of two equally bright stars stays is only tested.
- `--faintest` removes every fainter star, except a figure's. It never costs a star of that
  magnitude or brighter, and never adds a star.

Proved of the targets:
- The targets that rise, and no others, are numbered from 1 in the list's order. Each keeps its own
  name, kind and place.
- A target's greatest height is right to within half a degree, give or take a billionth.
- A target's date is the one nearest to the hour's tick, once the disc is turned by the target's
  right ascension. That this is the date when it's really highest is only tested.

Proved of the writing:
- Every rising target's number gets a label. So do the names of the first 20 plotted stars that
  have a name and are of magnitude 2 or brighter, if they have 20 letters at most. It's only tested
  that the brightest stars come first, that letters are counted correctly, that the writing is large
  enough to read, and that the search for room ends.
- Every plotted figure either has a label or is on the warning's list, and never both. That goes by
  its name. It's only tested that names differ, and that the list is printed in the figures' order.
- Each label is checked against the others as it's placed, so no two overlap. The measuring that
  this relies on is only tested.
- Each line is checked as it's made, so none goes under the hub to a point outside it. That
  measuring is only tested too.
- Each figure's name is checked as it's placed, near or far, so none lies across another figure, or
  has a line under another's star, apart from those excused. The map of the figures that this relies
  on, and its measuring, are only tested. So is that a name is printed if it has a place.

It isn't proved that a name or number points to the right thing. The search for a label's place
checks that it's plainly nearest to its owner, or else has a line that ends there. The rest is only
tested.

Only tested, by reading the SVG back and measuring it:
- The window shows the stars that are up, except behind the pin's hub and its bridge. One test
  assembles the saved discs for six places, lines up an hour's tick with a date, and compares the
  window with the sky.
- The rim has 365 equal cells, and the days' numbers and the months' names and borders match them.
- Each hour is at its tick, and each of the eight directions is at its part of the horizon.
- The cover is clear in the window and solid around it, and its edge hides none of the dates.
- Both discs have one center, and a scale in true millimeters.
- Every dot, line and name of the chart is on the disc, and stands out from the paint beneath it.
  The width of writing is estimated, since the font depends on the printer.
- Each name and number is nearest to its owner or joined to it, and none overlaps another, leaves
  the sky or lies under the hub. The tests include 120 targets in one place.
- A star name's line goes under no other bright star or figure's star, within the limit above.
- A figure's name lies across no other figure. Its line crosses no writing, and goes under no other
  figure's star, apart from those excused above.
- Each line of the key leads by its number to the right mark, and lining up its date with the hour
  puts that mark on the meridian, to within half a division.
- The key holds 120 targets with nothing overlapping, however long their names.
- Targets change neither the stars nor the cover. The code that plots stars is never given them.
- `--faintest` changes no mark, key or cover, and the sheets are made even if it leaves no star.

Also only tested:
- Lining up a date and an hour turns the sky to within a degree (4 minutes) of the textbook formula,
  from 18:00 to 06:00 in the years 2025 to 2050.
- Finding a time zone's offsets, and inventing a sky.
- A run that fails partway, or two runs at once, never leave sheets from two different wheels. A
  full disk leaves the old wheel as it was.
- A run without `--targets` removes an old key, and leaves any other key.svg as it was.

Checked on every run: the latitude, longitude, zone, `--hour`, `--per-patch` and `--faintest` are
in range.
