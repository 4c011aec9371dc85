// star-wheel --latitude DEG --longitude DEG --zone ZONE (--stars FILE | --invent SEED) --out DIR
//
// Writes the two discs of a rotating star chart, as DIR/stars.svg and DIR/cover.svg.
// With --targets, it also writes their key, as DIR/key.svg.

import cli
import io
import system
import ./chart { Chart }
import ./clocks
import ./cover { Town }
import ./dials
import ./figure_list
import ./invented
import ./key
import ./labels
import ./lists { Mistake }
import ./projection { Projection }
import ./saving
import ./sky { Magnitude, Sky, Target }
import ./star_disc
import ./star_list
import ./target_list
import ./targets { Entry, Meeting }
import ./thinning

// Makes a two-piece rotating star chart for one town.
data Options {
  latitude: projection.Latitude,  // degrees north, negative for south
  longitude: dials.Longitude,  // degrees east, negative for west
  zone: Text,  // a time zone, such as Europe/Oslo or +5:30
  town: Text = "Star Wheel",  // the name on the cover
  stars: cli.File?,  // a CSV star list, with the columns name, ra, dec and mag
  figures: cli.File?,  // constellations, in lines such as "Lyra: Vega, Sheliak, Sulafat"
  invent: Int?,  // make up a sky from this number, in place of --stars
  per_patch: thinning.Limit = 6,  // how many stars an 8 mm square holds before it's thinned
  faintest: Faintest?,  // thin all stars fainter than this magnitude, except those of figures
  targets: cli.File?,  // a CSV list of things to see, with name, kind, ra and dec
  hour: targets.Hour?,  // when you meet to see the targets, in standard time (default: 21)
  out: cli.File,  // the folder for stars.svg, cover.svg and key.svg
}

Options is cli.Cli {
  latitude as "--latitude DEG",
  longitude as "--longitude DEG",
  zone as "--zone ZONE",
  town as "--town NAME",
  invent as "--invent SEED",
  faintest as "--faintest MAG",
  hour as "--hour H",
  out as "--out DIR"
}

type Faintest = F64 where -30.0 <= it <= 30.0, "has to be a number from -30 to 30"

const default_hour: targets.Hour = 21

// Why a list can't be kept in a sheet's place. The words for the key date from when a run without
// targets removed any key.svg. Such a run now reads the file first, and would leave a list alone.
// It's refused all the same, since the next run with targets would save a key over it.
table threat(sheet: saving.Sheet) -> LogLine {
  :stars or :cover => "a disc would be saved over it"
  :key             => "it would be taken for an old key"
}

type Failure = bad_list(LogLine) | bad_option(LogLine) | not_saved(io.Error)

pub fn main() -> u8 {
  options = cli.read<Options>("star-wheel", reject_repeats: true) catch e { return cli.report(e) }
  run(options) catch failure {
    return match failure {
      :bad_list(message) => io.report(1, "star-wheel: {message}")
      :bad_option(message) => io.report(2, "star-wheel: {message}")
      :not_saved(cause) => io.report(3, "star-wheel: the discs weren't saved: {cause}")
    }
  }

  0
}

fn run(options: Options) {
  town = find_town(options)
  meeting = find_meeting(options, town)
  view = Projection { latitude: town.latitude }
  plotted = chart.plot(find_sky(options), view, options.per_patch, find_faintest(options))
  listed = find_targets(options)
  entries = targets.enter(listed, view, meeting)
  for list in [options.stars, options.figures, options.targets] {
    protect_list(list, options.out.path())
  }

  risen = entries.filter_map(entry => entry)
  key_sheet: Text? = if options.targets is none { none } else { key.svg(town.name, meeting, risen) }
  placed = labels.place(plotted, risen)
  saving.save_sheets(
    options.out.path(),
    star_disc.svg(plotted, view, placed, risen),
    key_sheet,
    cover.svg(town),
  ) catch e {
    fail Failure.not_saved(e)
  }

  unnamed = labels.unnamed(plotted.drawings, placed)
  if not unnamed.is_empty() {
    Log.line("star-wheel: warning: no room to name {system.unquoted_line(unnamed.join(", "))}")
  }

  Console.print(summary(plotted))
  for at, target in listed { Console.print(season(target, entries[at])) }
}

fn find_town(options: Options) -> Town {
  settings = clocks.find(options.zone, Clock.now()) else fail Failure.bad_option(
    "--zone has to be a name such as Europe/Oslo, or an offset from -12 to +14 such as +5:30"
  )

  // No town's clocks are this far from the sun, though the wheel is still right for them.
  gap = dials.hours_ahead_of_sun(options.longitude, settings.standard).abs()
  if gap > 3.5 {
    Log.line("star-wheel: warning: --zone is far from --longitude. West is negative in both.")
  }

  Town {
    name: options.town,
    latitude: options.latitude,
    longitude: options.longitude,
    clocks: settings,
  }
}

fn find_meeting(options: Options, town: Town) -> Meeting {
  if options.hour is not none and options.targets is none {
    fail Failure.bad_option("--hour needs --targets")
  }

  Meeting {
    hour: options.hour else default_hour,
    longitude: town.longitude,
    offset: town.clocks.standard,
  }
}

fn find_faintest(options: Options) -> Magnitude {
  number = options.faintest else return sky.faintest_possible
  sky.to_magnitude(number) else panic("it's from -30 to 30")
}

fn find_targets(options: Options) -> List<Target> {
  file = options.targets else return []
  read_list(file, text => target_list.parse(text))
}

fn find_sky(options: Options) -> Sky {
  match (options.stars, options.figures, options.invent) {
    (some(file), _, none) => read_sky(file, options.figures)
    (none, none, some(seed)) => invented.invent(seed)
    (none, some(_), _) => fail Failure.bad_option("--figures needs --stars")
    else => fail Failure.bad_option("give either --stars or --invent")
  }
}

fn read_sky(star_file: cli.File, figure_file: cli.File?) -> Sky {
  stars = read_list(star_file, text => star_list.parse(text))
  file = figure_file else return Sky { stars }
  figures = read_list(file, text => figure_list.parse(text, stars))
  Sky { stars, figures }
}

fn read_list<T: Owned>(file: cli.File, parse: fn(Str) -> List<T> fails Mistake) -> List<T> {
  contents = io.read(file.path()) catch e { fail Failure.bad_option("{file}: {e.reason}") }
  parse(as_text(contents)) catch e {
    fail Failure.bad_list("{file}: line {e.line}: {system.unquoted_line(e.message)}")
  }
}

fn as_text(contents: [u8]) -> Str {
  if contents.utf8() is some(text) { return text }
  at = contents.find_invalid_utf8() else panic("it has just been refused")
  fail Mistake {
    line: 1 + contents[..at].count(byte => byte == '\n'),
    message: "it isn't UTF-8 text",
  }
}

// Refuses a list that's in the place of any sheet, whether or not this run makes that sheet.
fn protect_list(list: cli.File?, folder: Path) {
  file = list else return
  in_the_way = saving.sheet_at(file.path(), folder) catch e { fail Failure.not_saved(e) }
  if in_the_way is some(sheet) { fail Failure.bad_option("{file}: {threat(sheet)}") }
}

fn summary(plotted: Chart) -> Text {
  stars = plotted.dots.size.with_noun("star", "stars")
  figures = plotted.drawings.size.with_noun("figure", "figures")
  (never_rise, thinned) = (plotted.never_rise.with_commas(), plotted.thinned.with_commas())
  "Plotted {stars} and {figures}. Left out: {never_rise} never rising, {thinned} thinned."
}

fn season(target: Target, risen: Entry?) -> Text {
  subject = "{target.name} ({target.kind.name})"
  entry = risen else return "{subject}: never rises"
  "{entry.number}. {subject}: {entry.height}° high on {entry.date.label()}"
}
