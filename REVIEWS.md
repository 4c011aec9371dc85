# Reviews
Both bugs below have since been fixed, and so have the points on figures' names, key.svg and options
that are given twice. The owner has settled that `--faintest` leaves a figure's stars.

## 7 January 2027, of commit 1f08086
One bug was found.

### Bug: a star's name can point to the wrong star

    tmp/main --latitude 34.05 --longitude -118.24 --zone America/Los_Angeles \
      --stars example/stars.csv --figures example/figures.txt --out tmp/los-angeles

**The right answer:** a reader who follows the line from "Alnitak" comes to Alnitak, in Orion's
belt. Rule 9 in NOTES.md begins "No name or number points me to the wrong thing", which is the
owner's own "must hold" for targets and writing.

**What it did:** in stars.svg the line runs from the name to the middle of Saiph, Orion's foot,
which has no name of its own there. It goes under that dot, and its last 4 mm lie on top of Orion's
own line from Saiph to Alnitak, which is wider and also pale blue. So the sheet shows a line that
ends at Saiph, and calls that star Alnitak. The line is `M-55.631,0.256 -43.946,3.69`, and Saiph is
at (-47.734, 2.543). Its end is at the right star in the file, so look at the picture.

It's common with the example lists:

| Latitude | With example/targets.csv? | The name | Seems to belong to |
|-|-|-|-|
| 34.05 (Los Angeles) | no | Alnitak | Saiph |
| 35.68 (Tokyo) | yes | Alioth | Mizar |
| 25 | no | Wezen | Aludra |
| -28 | no | Gacrux | Acrux, which then has two names |

Those four were seen in a browser. By measuring, of the 131 whole latitudes from -60 to 70, 27
without targets and 30 with them have a name whose line goes under another star, and shows beyond
it only on top of a figure's line. Bristol's wheel, in README.md, has none.

### For the owner to decide
Each of these is allowed by NOTES.md or README.md, but could hurt a user.
- **Figures lose their names, and the summary doesn't say so.** From Bristol, with the example
  figures and the 110 Messier objects, Orion, Ursa Major and two others have no name. With 9,000
  random faint stars added to stand for a full catalog, 15 of the 23 have none.
- **Lines can cross writing with no heap larger than Virgo's.** With those same lists, a line
  crosses "Spica" at latitude 20, and one or two numbers at 10 and at 1.3. None did at the 12 other
  latitudes that were tried, or without the faint stars.
- **`--faintest` leaves a figure's faint stars,** which is the open question in NOTES.md. From
  Bristol, `--faintest 2` plots 35 of the example's stars, but 131 with the example figures.
- **Any file called key.svg in `--out` is deleted** by a run without `--targets`, with no message,
  even one that this program didn't make. That matters most with `--out .`.
- **Two stray quotes can still hide a star, if its row is also a cell short.** Under the header
  `name,ra,dec,mag,note`, the lines `A,1,1,1,"x` and `B,2,2,2"` give only A, and exit with 0.

### What else was tried, with nothing found
- 1,200 random wheels, from pole to pole, with heaps, ties, figures, `--per-patch`, `--faintest`
  and `--hour`. Each was read back from its SVG and compared with a separate model: the stars kept,
  the summary, the window against the textbook's sky, each target's date and height, and each
  label's owner.
- Covers at the equator and the north pole, by eye, and the writing of 60 discs for overlaps, in a
  browser's real font.
- Odd names (markup, control characters, other scripts, 5,000 digits), odd angles, magnitudes and
  zones, the edges of `--faintest`, and lists that were doubled, cut short, in UTF-16, or had blank
  lines or stray quotes.
- Lists through links and pipes, a list in a sheet's place, a write that fails, and 300 rounds of
  four runs at once, half of them killed. No folder was left with sheets from two wheels.
- Size: 2.5 million stars take under 2 seconds, or 10 with no thinning. 2,000 figures, or 120
  targets in one place, take under 2.

## 7 January 2027, of commit bc592a3
A second review of the same code, which looked where the first didn't. One more bug was found, and
the one above is still there.

### Bug: on the assembled wheel, a star's name can point to the pole

    tmp/main --latitude 1.35 --longitude 103.82 --zone Asia/Singapore \
      --stars example/stars.csv --figures example/figures.txt \
      --targets example/targets.csv --out tmp/singapore

Lay cover.svg on stars.svg, and line up 1 October with 21:00.

**The right answer:** "Dubhe" leads a reader to Dubhe, in the Big Dipper, or to no star while Dubhe
is down. Rule 9 in NOTES.md begins "No name or number points me to the wrong thing", and the wheel
is only ever read with its cover on.

**What it did:** "Dubhe" stands against the hub, at the end of the Little Dipper's handle. Its line
runs under the hub after less than 1 mm, and no more of it is in the window. Polaris has no name on
this wheel, so the wheel seems to call the pole star Dubhe. The real Dubhe is 21 degrees below the
horizon then. The name is in the window without its star for about 9 hours of the 24.

The name is at (4.276, 2.211), and Dubhe is across the pole, at (-2.692, -10.737). On stars.svg
alone the line can be followed to the right star, so look at the two discs together. The line isn't
lost on a figure's line, as it is in the first review's bug.

It was also seen in a browser for Kuala Lumpur (3.14) and Lagos (6.52). Lagos's wheel has both
"Polaris" and "Dubhe" on lines into the hub. By measuring, at each tenth of a degree from -60 to 70,
a line goes under the hub on its way to a star that's outside it:

| With the example stars and figures, and | The name | Latitudes |
|-|-|-|
| no targets | none | |
| example/targets.csv | Dubhe | 57, from 0.8 to 9.5 |
| the 110 Messier objects | Dubhe | 65, from 3.8 to 24.2 |
| the 110 Messier objects | Miaplacidus | 17, from -18.4 to -5.8 |

So does one in 17 of 400 wheels with an invented sky and no targets. Some of those lines are only
nicked by the hub, and can still be followed.

### For the owner to decide
- **An option that's given twice takes its last value, with no message.** With
  `--targets a.csv --targets b.csv`, none of a.csv's targets is on the wheel, and it exits with 0.
- **`--faintest` can cost a name.** NOTES.md says only that it may move one. From Bristol,
  `--invent 20` names the figure Sickle, but not with `--faintest 4.5` added. 3 of 60 seeds lose a
  name there. With `--invent 7` and the example targets, 54 of 131 whole latitudes do, though many
  gain another.
- **Lines can cross numbers with just the Messier objects,** and no faint stars, which goes further
  than the first review found. With the example stars and figures at latitude -8, the line from 100
  runs through 85. By measuring, a line touches other writing at 8 of the 131 whole latitudes.
- **No sheet says that a sky is invented.** Once it's printed, with the town's name and a key of
  real targets, it could be taken for a real one.

### What else was tried, with nothing found
- 400 random wheels from the program as it was before `--faintest`, from today's, and from today's
  with `--faintest 30`. The sheets and summaries were the same, byte for byte.
- 3,000 lists with one mistake among blank lines, cells of several lines, CR LF and a byte-order
  mark. Each was refused with the right line. 3,000 damaged copies of the example lists gave no
  panic, and only well-formed SVG.
- The cover's writing at every half degree of latitude, with long, Greek and Cyrillic town names,
  and a key of 120 wide names. In a browser's real font, none overlapped or left its place.
- Printing the three sheets to US Letter from a browser: one page each, at one true scale.
- Zones with unusual rules (Dublin, Lord Howe, Chatham, Troll, Nuuk, Gaza), odd forms of `--hour`
  and `--invent`, the largest seeds, and `--out` as a link, a file, empty, or with odd characters.
