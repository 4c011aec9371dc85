# Reviews

## 7 January 2027, of commit 1f08086
One bug was found.

### Bug: a star's name can point to the wrong star

    tmp/main --latitude 34.05 --longitude -118.24 --zone America/Los_Angeles \
      --stars example/stars.csv --figures example/figures.txt --out tmp/los-angeles

**The right answer:** a reader who follows the line from "Alnitak" comes to Alnitak, in Orion's
belt. Rule 9 in NOTES.md begins "No name or number points me to the wrong thing", which is the
owner's own "must hold" for targets and writing.

**What it did:** in stars.svg the line runs from the name to the middle of Saiph, Orion's foot,
which has no name of its own there. It goes under that dot, and its last 4 mm lie on top of Orion's
own line from Saiph to Alnitak, which is wider and also pale blue. So the sheet shows a line that
ends at Saiph, and calls that star Alnitak. The line is `M-55.631,0.256 -43.946,3.69`, and Saiph is
at (-47.734, 2.543). Its end is at the right star in the file, so look at the picture.

It's common with the example lists:

| Latitude | With example/targets.csv? | The name | Seems to belong to |
|-|-|-|-|
| 34.05 (Los Angeles) | no | Alnitak | Saiph |
| 35.68 (Tokyo) | yes | Alioth | Mizar |
| 25 | no | Wezen | Aludra |
| -28 | no | Gacrux | Acrux, which then has two names |

Those four were seen in a browser. By measuring, of the 131 whole latitudes from -60 to 70, 27
without targets and 30 with them have a name whose line goes under another star, and shows beyond
it only on top of a figure's line. Bristol's wheel, in README.md, has none.

### For the owner to decide
Each of these is allowed by NOTES.md or README.md, but could hurt a user.
- **Figures lose their names, and the summary doesn't say so.** From Bristol, with the example
  figures and the 110 Messier objects, Orion, Ursa Major and two others have no name. With 9,000
  random faint stars added to stand for a full catalog, 15 of the 23 have none.
- **Lines can cross writing with no heap larger than Virgo's.** With those same lists, a line
  crosses "Spica" at latitude 20, and one or two numbers at 10 and at 1.3. None did at the 12 other
  latitudes that were tried, or without the faint stars.
- **`--faintest` leaves a figure's faint stars,** which is the open question in NOTES.md. From
  Bristol, `--faintest 2` plots 35 of the example's stars, but 131 with the example figures.
- **Any file called key.svg in `--out` is deleted** by a run without `--targets`, with no message,
  even one that this program didn't make. That matters most with `--out .`.
- **Two stray quotes can still hide a star, if its row is also a cell short.** Under the header
  `name,ra,dec,mag,note`, the lines `A,1,1,1,"x` and `B,2,2,2"` give only A, and exit with 0.

### What else was tried, with nothing found
- 1,200 random wheels, from pole to pole, with heaps, ties, figures, `--per-patch`, `--faintest`
  and `--hour`. Each was read back from its SVG and compared with a separate model: the stars kept,
  the summary, the window against the textbook's sky, each target's date and height, and each
  label's owner.
- Covers at the equator and the north pole, by eye, and the writing of 60 discs for overlaps, in a
  browser's real font.
- Odd names (markup, control characters, other scripts, 5,000 digits), odd angles, magnitudes and
  zones, the edges of `--faintest`, and lists that were doubled, cut short, in UTF-16, or had blank
  lines or stray quotes.
- Lists through links and pipes, a list in a sheet's place, a write that fails, and 300 rounds of
  four runs at once, half of them killed. No folder was left with sheets from two wheels.
- Size: 2.5 million stars take under 2 seconds, or 10 with no thinning. 2,000 figures, or 120
  targets in one place, take under 2.
