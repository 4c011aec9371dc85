# Turning Star Wheel

Makes a cardboard sky finder for one town, as two SVG discs. `stars.svg` has the stars inside a rim
of dates. `cover.svg` has a ring of hours, and a window cut to the local horizon. With a
list of targets, a third sheet, `key.svg`, says what each is and when to see it.

Build it with `stet build`, and then give it a star list, or ask for an invented sky:

    tmp/main --latitude 51.45 --longitude -2.59 --zone Europe/London --town Bristol \
      --stars example/stars.csv --figures example/figures.txt \
      --targets example/targets.csv --hour 21 --out tmp/bristol

    tmp/main --latitude -33.87 --longitude 151.21 --zone +10 --invent 7 --out tmp/invented

South and west are negative. A named zone with summer time gets a second row of hours.

Print both discs at the same scale, on A4 or US Letter, and glue them to cardboard. Cut along the
red lines, and pin the cover on top. Then turn it until the hour meets the date, and hold the
direction that you face at the bottom. After midnight, keep to the evening's date.

## The lists
The star list is CSV. Columns are found by name, and any others are ignored.

| Column | Holds |
|-|-|
| `name` | optional, but a figure's stars each need their own |
| `ra` | right ascension in hours, as `6.7525`, `6e-05`, `6:45:09` or `6 45.1`. For degrees, call it `ra_deg` |
| `dec` | declination in degrees, in the same forms |
| `mag` | magnitude, from -30 to 30 |

Each line of the figures file is one stroke of the pen. Lines with the same name make one figure.

    Cygnus: Deneb, Sadr, Albireo
    Cygnus: Fawaris, Sadr, Aljanah

The target list is like the star list, with `kind` in place of `mag`. It has up to 120 rows, and
each needs a `name` of one line.

| Kind | Its mark |
|-|-|
| `galaxy` | an oval |
| `cluster` | a circle |
| `nebula` | a square |
| `double` | a four-pointed star |
| `other` | a triangle |

The files in example/ are rough lists of bright stars and targets, to try it with. They weren't
checked against a catalog, so use a real one for a wheel that you hand out.

Stars that never rise are dropped. Then each 8 mm square of the disc keeps its 6 brightest stars,
or as many as `--per-patch` says, along with any that belong to a figure.

To suit a town's sky, `--faintest 4.5` also thins the stars that are fainter than magnitude 4.5,
even where there's room. It takes a number from -30 to 30, and works with a list or an invented sky.
A star of exactly that magnitude, to a thousandth, isn't fainter. A figure's stars stay however
faint they are, so that the figure is whole. The targets' marks, the key and the cover don't change.

Targets that rise are numbered in the list's order, and are never thinned. Each is printed with its
greatest height, and the date on which it gets there at `--hour`. That's a whole hour from 0 to 23
on the outer row, and 21 by default. Daylight is ignored. A run without `--targets` removes an old
key.

    7. Orion Nebula (nebula): 33° high on 31 January
    Omega Centauri (cluster): never rises

A name or number that could be taken for a neighbor's is joined to its owner by a thin line. Read a
number with the pin above it. Every number is printed, and so are the 20 brightest stars' names if
they have 20 letters at most. Other names are left off if there's no room.

Targets have two limits:
- The cover's hub hides the sky around the pole, about 6 degrees of it from London. A target there,
  such as NGC 188, keeps its mark, number and key entry like any other, but the hub covers its mark.
- The 16 Messier galaxies of Virgo read well, but in a much larger heap, lines may cross writing.
  Every number is still printed.

The exit code is 1 for a mistake in a list, 2 for a bad option or a file that can't be read, and 3
if the sheets couldn't be saved.

## What's proved, and what's tested
The proofs cover every input for which the code gives an answer. They stop at the chart, the list of
days, the targets' entries and the labels, so all that turns those into SVG or text is only tested.

Proved:
- The rim's list of days has exactly 365, in calendar order, with the right number in each month.
- A star list that's accepted gives one star for each row after the header, with its coordinates in
  range. A row with quotes may have several lines, so it's only tested that stray quotes don't hide
  a star. So are accepting a good list, reading a row's numbers and reporting a mistake's line.
- Which stars rise follows the textbook's rule. A star that at best touches the horizon doesn't, and
  one that clears it by more than a billionth of a degree does. The scale leaves room on the disc
  for each that rises.
- A star that never rises isn't on the chart. Any other is there once, with its own name and
  brightness, or is counted as thinned. Each dot is where the projection puts its star, but the
  projection itself is only tested.
- A figure's star is always on the chart if it rises. Finding the stars that a figures file names,
  and joining them with lines, are only tested.
- A star that rises is only left out if it's fainter than `--faintest`, or else if its 8 mm square
  keeps its full number of stars that are at least as bright, and any fainter star there is a
  figure's. No square keeps more than that number besides figures' stars. Which of two equally
  bright stars stays is only tested.
- No star that's fainter than `--faintest` is on the chart, unless it's a figure's. Compared with
  the chart without the option, none of that magnitude or brighter is lost, and none is added.
  Reading the option and rounding it to a thousandth are only tested.
- A target list that's accepted gives one target for each row, from 1 to 120 of them, each with a
  name and with its coordinates in range. Reading its kind, and the rule of one line, are only
  tested.
- Just the targets that rise get an entry. They're numbered from 1 in the list's order, each with
  its own name, kind and place. A height is within half a degree of the textbook's, and a date's
  division is within half a division of the hour's tick when the disc is turned by the target's
  right ascension, both give or take a billionth of a degree. That the target is then highest, and
  which way a half or a border goes, are only tested.
- Every entry's number gets a label. So do the first 20 dots on the chart that have a name and are
  of magnitude 2 or brighter, if they have 20 letters at most. That the chart lists the brightest
  first, and that the search for room always ends, are only tested.

Checked as each label is placed, with a proof that the check isn't skipped: it overlaps no other
label, and it either has a line to its owner or is plainly nearest to that owner. The measuring that
those checks rely on is only tested, and so is giving each label the right owner.

Only tested, by reading the SVG back and measuring it:
- The window shows the stars that are up, except behind the pin's hub and its bridge. One test
  assembles the saved discs for six places, lines up an hour's tick with a date, and compares the
  window with the sky.
- The rim has 365 equal cells, and the days' numbers and the months' names and borders match them.
- Each hour is at its tick, and each of the eight directions is at its part of the horizon.
- The cover is clear in the window and solid around it, and its edge hides none of the dates.
- Both discs have one center, and a scale in true millimeters.
- Every dot, line and name of the chart is on the disc, and stands out from the paint beneath it.
  The width of writing is estimated, since the font depends on the printer.
- Each name and number is nearest to its owner or joined to it, and none overlaps another, leaves
  the sky or lies under the hub. The tests include 120 targets in one place.
- Each line of the key leads by its number to the right mark, and lining up its date with the hour
  puts that mark on the meridian, to within half a division.
- The key holds 120 targets with nothing overlapping, however long their names.
- Targets change neither the stars nor the cover. The code that plots stars is never given them.
- `--faintest` changes no mark, key or cover, and the sheets are made even if it leaves no star.

Also only tested:
- Lining up a date and an hour turns the sky to within a degree (4 minutes) of the textbook formula,
  from 18:00 to 06:00 in the years 2025 to 2050.
- Reading the options, time zones and figures file, placing names, and inventing a sky.
- A run that fails partway, or two runs at once, never leave sheets from two different wheels. A
  full disk leaves the old wheel as it was.

Checked on every run: the latitude, longitude, zone, `--hour`, `--per-patch` and `--faintest` are
in range.
