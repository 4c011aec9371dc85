# Turning Star Wheel

This program makes a cardboard sky finder for one town. You line up a date with an hour, and a
window shows the stars that are up then. It's meant for an astronomy club, which can also mark its
own targets on the wheel.

It saves each sheet as an SVG file:
- `stars.svg` is a disc of stars, inside a rim of dates.
- `cover.svg` is a disc with a ring of hours, and a window that's cut to the local horizon.
- `key.svg` says what each target is and when to see it. It's only made if you give targets.

## Making a wheel
Run these commands in the project's folder. They build the program, and save a wheel for Bristol in
tmp/bristol.

    stet build
    tmp/main --latitude 51.45 --longitude -2.59 --zone Europe/London --town Bristol \
      --stars example/stars.csv --figures example/figures.txt \
      --targets example/targets.csv --hour 21 --out tmp/bristol

The program prints a summary, and then a line for each target. Its output begins like this:

    Plotted 141 stars and 23 figures. Left out: 21 never rising, 1 thinned.
    1. Andromeda Galaxy (galaxy): 80° high on 18 November
    2. NGC 188 (cluster): 56° high on 19 November

The files in example/ are rough lists to try it with. They weren't checked against a catalog, so use
a real one for a wheel that you hand out. With no list at all, you can ask for an invented sky:

    tmp/main --latitude -33.87 --longitude 151.21 --zone +10 --invent 7 --out tmp/invented

South and west are negative. A named zone with summer time gets a second row of hours.
`tmp/main --help` lists every option.

Print both discs at the same scale, on A4 or US Letter, and glue them to cardboard. Cut along the
red lines, and pin the cover on top. Then turn it until the hour meets the date, and hold the
direction that you face at the bottom. After midnight, keep to the evening's date.

## The lists
The star list (`--stars`) is CSV. Columns are found by name, and any others are ignored.

| Column | Holds |
|-|-|
| `name` | optional, but a figure's stars each need their own |
| `ra` | right ascension in hours, as `6.7525`, `6e-05`, `6:45:09` or `6 45.1`. For degrees, call it `ra_deg` |
| `dec` | declination in degrees, in the same forms |
| `mag` | magnitude, from -30 to 30 |

The figures file (`--figures`) draws the constellations. Each line is one stroke of the pen, and
lines with the same name make one figure.

    Cygnus: Deneb, Sadr, Albireo
    Cygnus: Fawaris, Sadr, Aljanah

The target list (`--targets`) is like the star list, with `kind` in place of `mag`. It has up to 120
rows, and each needs a `name` of one line.

| Kind | Its mark |
|-|-|
| `galaxy` | an oval |
| `cluster` | a circle |
| `nebula` | a square |
| `double` | a four-pointed star |
| `other` | a triangle |

## What goes on the wheel
**Stars.** Those that never rise are dropped. Then each 8 mm square of the disc keeps its 6
brightest stars, or as many as `--per-patch` says. To suit a town's sky, `--faintest 4.5` also thins
the stars that are fainter than magnitude 4.5, even where there's room. It takes a number from -30
to 30, and works with a list or an invented sky. A figure's stars are never thinned.

**Targets.** Those that rise are numbered in the list's order, and are never thinned. Each is listed
with its greatest height, and the date on which it gets there at `--hour`. That's a whole hour from
0 to 23 on the outer row, and 21 by default. A target that never rises only gets a line of output,
such as `Omega Centauri (cluster): never rises`.

**Names and numbers.** Every target gets its number, which you read with the pin above it. Figures
and bright stars are named where there's room. Writing that could be taken for a neighbor's is
joined to its owner by a thin line. NOTES.md has the rules on where writing and its lines may go.

## Old keys and exit codes
A run with `--targets` replaces key.svg. A run without removes it, but only if it begins like a key
that this program made. So if you edit a key, save it under another name.

The exit code is 1 for a mistake in a list, 2 for a bad option or a file that can't be read, and 3
if the sheets couldn't be saved. An option that's given twice is bad, even with the same value.

## Limits
These are the limits of the wheel and its targets:
- The cover's hub hides the sky around the pole, about 6 degrees of it from London. A target there,
  such as NGC 188, keeps its mark, number and key entry like any other, but the hub covers its mark.
- A target's date ignores daylight.
- No sheet says that a sky is invented.

These are the limits of the writing:
- A figure's name that has no place is left off. The sheets are still saved and the exit code is 0,
  but one line on standard error lists those figures, as in
  `star-wheel: warning: no room to name Auriga, Sagittarius`.
- A star's name that has no place is left off with no warning, unless it's *promised*. The promised
  names are those of the 20 brightest named stars of magnitude 2 or brighter, if they have 20
  letters at most. One that has no other place may get a line that goes under another bright star,
  or a figure's.
- `--faintest` can cost a name, as well as move a name or a number.
- A figure's name that has a line may stand nearer to another figure, so follow the line. If a
  figure has no part of its own, as the Plough has none outside Ursa Major, the line may end at any
  of its parts.
- Stars' names and targets' numbers may lie across a figure's lines.
- In a heap of targets, lines may cross writing, though every number is still printed. A line can
  cross a number even in Virgo's heap, as with the Messier objects at latitude -5.

These are the limits of the input and output:
- Two stray quotes can hide a star whose row is also a cell short. Under the header
  `name,ra,dec,mag,note`, the lines `A,1,1,1,"x` and `B,2,2,2"` give only A, and no mistake.
- If standard output can't be written, the sheets are saved, but the exit code is 101.

## What's proved, and what's tested
`stet prove` checks the proofs, and `stet test --scripts` runs the tests. The proofs cover every
input for which the code gives an answer. They're about what goes on the wheel, so these steps
before and after are only tested:
- Reading the options, and the values in the lists, and rounding magnitudes to a thousandth.
- Working out where on the paper a star, a target, a date or an hour goes.
- Turning the result into SVG or text.

These things are proved of the rim and the lists:
- The rim has exactly 365 days, in calendar order, with the right number in each month.
- A star list that's accepted gives one star for each row, with its coordinates in range.
- A target list that's accepted gives one target for each row, with a name and with its coordinates
  in range. There are from 1 to 120.

It's only tested that a good list is accepted, that a mistake is reported with its line, and that
stray quotes don't join two rows into one, within the limit above.

These are proved of the stars:
- A star counts as rising if it clears the horizon by more than a billionth of a degree, and not if
  it at best touches it. The scale leaves room on the disc for each star that rises.
- A star that never rises isn't plotted. Any other is plotted once, with its own name and
  brightness, or is counted as thinned.
- A figure's star is always plotted if it rises. Finding the stars that a figures file names, and
  joining them with lines, are only tested.
- A star is only thinned if it's fainter than `--faintest`, or if its 8 mm square keeps
  `--per-patch` stars that are at least as bright.
- Apart from figures' stars, a square never keeps more than `--per-patch` stars, or keeps a fainter
  star in place of a brighter one. Which of two equally bright stars stays is only tested.
- `--faintest` removes every fainter star, except a figure's. It never costs a star of that
  magnitude or brighter, and never adds a star.

These are proved of the targets:
- The targets that rise, and no others, are numbered from 1 in the list's order. Each keeps its own
  name, kind and place.
- A target's greatest height is right to within half a degree, give or take a billionth.
- A target's date is the one nearest to the hour's tick, once the disc is turned by the target's
  right ascension. That this is the date when it's really highest is only tested.

These are proved of the writing:
- Every rising target's number gets a label. So do the names of the first 20 plotted stars that
  have a name and are of magnitude 2 or brighter, if they have 20 letters at most. It's only tested
  that the brightest stars come first, that letters are counted correctly, that the writing is large
  enough to read, and that the search for room ends.
- Every plotted figure either has a label or is on the warning's list, and never both. That goes by
  its name. It's only tested that names differ, and that the list is printed in the figures' order.
- Each label is checked against the others as it's placed, so no two overlap. The measuring that
  this relies on is only tested.
- Each line is checked as it's made, so none goes under the hub to a point outside it. That
  measuring is only tested too.
- Each figure's name is checked as it's placed, near or far, so none lies across another figure, or
  has a line under another's star, unless they share that star or the line ends on its dot. The map
  of the figures that this relies on, and its measuring, are only tested. So is that a name is
  printed if it has a place.

It isn't proved that a name or number points to the right thing. The search for a label's place
checks that it's plainly nearest to its owner, or else has a line that ends there. The rest is only
tested.

These are only tested, by reading the SVG back and measuring it:
- The window shows the stars that are up, except behind the pin's hub and its bridge. One test
  assembles the saved discs for six places, lines up an hour's tick with a date, and compares the
  window with the sky.
- The rim has 365 equal cells, and the days' numbers and the months' names and borders match them.
- Each hour is at its tick, and each of the eight directions is at its part of the horizon.
- The cover is clear in the window and solid around it, and its edge hides none of the dates.
- Both discs have one center, and a scale in true millimeters.
- Every dot, line and name of the chart is on the disc, and stands out from the paint beneath it.
  The width of writing is estimated, since the font depends on the printer.
- Each name and number is nearest to its owner or joined to it, and none overlaps another, leaves
  the sky or lies under the hub. The tests include 120 targets in one place.
- A star name's line goes under no other bright star or figure's star, within the limit above.
- A figure's name lies across no other figure. Its line crosses no writing, and goes under no other
  figure's star, unless they share that star or the line ends on its dot.
- Each line of the key leads by its number to the right mark, and lining up its date with the hour
  puts that mark on the meridian, to within half a division.
- The key holds 120 targets with nothing overlapping, however long their names.
- Targets change neither the stars nor the cover. The code that plots stars is never given them.
- `--faintest` changes no mark, key or cover, and the sheets are made even if it leaves no star.

These are only tested too:
- Lining up a date and an hour turns the sky to within a degree (4 minutes) of the textbook formula,
  from 18:00 to 06:00 in the years 2025 to 2050.
- A time zone's offsets are found correctly, and the same seed invents the same sky.
- A run that fails partway, or two runs at once, never leave sheets from two different wheels. If
  there's no room for the new sheets beside the old ones, the old wheel stays as it was.
- A run without `--targets` removes an old key, and leaves any other key.svg as it was.

Every run checks that the latitude, longitude, zone, `--hour`, `--per-patch` and `--faintest` are
in range.
