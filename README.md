# Turning Star Wheel

Makes a cardboard sky finder for one town, as two SVG discs. `stars.svg` has the stars inside a rim
of dates. `cover.svg` has a ring of hours, and a window cut to the local horizon.

Build it with `stet build`, and then give it a star list, or ask for an invented sky:

    tmp/main --latitude 51.45 --longitude -2.59 --zone Europe/London --town Bristol \
      --stars example/stars.csv --figures example/figures.txt --out tmp/bristol

    tmp/main --latitude -33.87 --longitude 151.21 --zone +10 --invent 7 --out tmp/invented

South and west are negative. A named zone with summer time gets a second row of hours.

Print both sheets at the same scale, on A4 or US Letter, and glue them to cardboard. Cut along the
red lines, and pin the cover on top. Then turn it until the hour meets the date, and hold the
direction that you face at the bottom. After midnight, keep to the evening's date.

## The lists
The star list is CSV. Columns are found by name, and any others are ignored.

| Column | Holds |
|-|-|
| `name` | optional, but a figure's stars each need their own |
| `ra` | right ascension in hours, as `6.7525`, `6e-05`, `6:45:09` or `6 45.1`. For degrees, call it `ra_deg` |
| `dec` | declination in degrees, in the same forms |
| `mag` | magnitude, from -30 to 30 |

Each line of the figures file is one stroke of the pen. Lines with the same name make one figure.

    Cygnus: Deneb, Sadr, Albireo
    Cygnus: Fawaris, Sadr, Aljanah

The files in example/ are a rough list of bright stars, to try it with. They weren't checked
against a catalog, so use a real one for a wheel that you hand out.

Stars that never rise are dropped. Then each 8 mm square of the disc keeps its 6 brightest stars,
or as many as `--per-patch` says, along with any that belong to a figure.

The exit code is 1 for a mistake in a list, 2 for a bad option or a file that can't be read, and 3
if the discs couldn't be saved.

## What's proved, and what's tested
The proofs cover every input for which the code gives an answer. They stop at the chart and the list
of days, so all that turns those into SVG is only tested.

Proved:
- The rim's list of days has exactly 365, in calendar order, with the right number in each month.
- A star list that's accepted gives one star for each row after the header, with its coordinates in
  range. A row with quotes may have several lines, so it's only tested that stray quotes don't hide
  a star. So are accepting a good list, reading a row's numbers and reporting a mistake's line.
- Which stars rise follows the textbook's rule. A star that at best touches the horizon doesn't, and
  one that clears it by more than a billionth of a degree does. The scale leaves room on the disc
  for each that rises.
- A star that never rises isn't on the chart. Any other is there once, with its own name and
  brightness, or is counted as thinned. Each dot is where the projection puts its star, but the
  projection itself is only tested.
- A figure's star is always on the chart if it rises. Finding the stars that a figures file names,
  and joining them with lines, are only tested.
- A star that rises is only left out if its 8 mm square keeps its full number of stars that are at
  least as bright, and then any fainter star there is a figure's. No square keeps more than that
  number besides figures' stars. Which of two equally bright stars stays is only tested.

Only tested, by reading the SVG back and measuring it:
- The window shows the stars that are up, except behind the pin's hub and its bridge. One test
  assembles the saved discs for six places, lines up an hour's tick with a date, and compares the
  window with the sky.
- The rim has 365 equal cells, and the days' numbers and the months' names and borders match them.
- Each hour is at its tick, and each of the eight directions is at its part of the horizon.
- The cover is clear in the window and solid around it, and its edge hides none of the dates.
- Both discs have one center, and a scale in true millimeters.
- Every dot, line and name of the chart is on the disc, and stands out from the paint beneath it.
  The width of writing is estimated, since the font depends on the printer.

Also only tested:
- Lining up a date and an hour turns the sky to within a degree (4 minutes) of the textbook formula,
  from 18:00 to 06:00 in the years 2025 to 2050.
- Reading the options, time zones and figures file, placing names, and inventing a sky.
- A run that fails partway, or two runs at once, never leave discs from two different wheels. A full
  disk leaves the old wheel as it was.

Checked on every run: the latitude, longitude, zone and `--per-patch` are in range.
