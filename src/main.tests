// These tests run the real main on a simulated machine.
import file_details
import server/scenarios { CommandResult, check_concurrent, read_file, run_command }
import ./printout
import ./samples { example_figures, example_stars, example_targets, messier }

const oslo = "--latitude 59.9 --longitude 10.75 --zone Europe/Oslo"
const sydney = "--latitude -33.87 --longitude 151.21 --zone +10"

const star_csv = """
  name,ra,dec,mag
  Mizar,13:23.9,+54:56,2.23
  Alcor,13:25.2,+54:59,3.99
  Canopus,6:24.0,-52:42,-0.74
  """

const target_csv = "name,kind,ra,dec\nM42,nebula,5:35.3,-5:23"

// A run has these options or not.
const with_or_without: List<Text> = ["--targets targets", ""]

// Plays a scene on a machine that has these lists, each in a file of the same name. The file "bad"
// has a mistake.
fn with_tool(
  stars: Str = star_csv,
  figures: Str = "Rider: Alcor",
  targets: Str = target_csv,
  scene: fn(),
) {
  files: [(Str, [u8])] = [
    ("stars", stars),
    ("figures", figures),
    ("targets", targets),
    ("bad", "ra,dec,mag\n1,95,3"),
  ]
  scenarios.run(main, autostart: false, files: files, scene)
}

fn saved(path: Str) -> Text { read_file(path) else panic("{path} wasn't saved") }

fn refusal(exit_code: u8, message: Str) -> CommandResult {
  CommandResult { exit_code, stderr: "star-wheel: {message}\n" }
}

test "it saves two discs, and says what it left out" with scenarios {
  with_tool(() => {
    expect run_command("{oslo} --stars stars --per-patch 1 --out o") == CommandResult {
      stdout: "Plotted 1 star and 0 figures. Left out: 1 never rising, 1 thinned.\n",
    }

    expect saved("o/stars.svg").contains("Mizar") and not saved("o/stars.svg").contains("Alcor")
    expect saved("o/cover.svg").contains("summer time, UTC+2")

    expect run_command("{oslo} --stars stars --figures figures --per-patch 1 --out o").stdout
      == "Plotted 2 stars and 1 figure. Left out: 1 never rising, 0 thinned.\n"
    expect saved("o/stars.svg").contains("Alcor")
  })
}

test "a figure in the file is saved as lines between its stars" with scenarios {
  with_tool(() => {
    scenarios.write_file(
      "summer",
      "name,ra,dec,mag\nVega,18.6,38.8,0\nAltair,19.8,8.9,1\nDeneb,20.7,45.3,2",
    )
    scenarios.write_file("triangle", "Triangle: Deneb, Vega, Altair\nTriangle: Deneb, Altair")
    expect run_command("{each(oslo, sydney)} --stars summer --figures triangle --out o").exit_code
      == 0

    printed = printout.read(saved("o/stars.svg"))
    joined = printed.only("figures").lines().map(line => {
      [line[0], line[line.size - 1]]
        .flat_map(end => {
          printed.layer("stars")
            .filter(dot => dot.middle().distance_to(end) < 0.002)
            .map(dot => dot.words)
        })
        .join(" to ")
    })

    expect joined == ["Deneb to Vega", "Vega to Altair", "Deneb to Altair"]
  })
}

test "a mistake in a list is reported, and nothing is saved" with scenarios {
  with_tool(() => {
    expect run_command("{oslo} --stars bad --out o")
      == refusal(1, "bad: line 2: dec has to be degrees from -90 to 90")
    expect run_command("{oslo} --stars stars --figures bad --out o")
      == refusal(1, "bad: line 1: expected FIGURE: STAR, STAR, ...")
    expect run_command("{oslo} --stars none --out o") == refusal(2, "none: no such file or folder")
    expect read_file("o/stars.svg") is none and read_file("o/cover.svg") is none
  })
}

// A spreadsheet that saves in Windows-1252 writes the ö of Boötes as this one byte.
test "a name that isn't UTF-8 is reported with its line" with scenarios {
  with_tool(() => {
    name = concat(["Bo", [u8(0xf6)], "tes"])
    scenarios.write_file("old", concat([star_csv, "\n", name, ",14,19,0\nVega,18,38,0\n"]))
    expect run_command("{oslo} --stars old --out o")
      == refusal(1, "old: line 5: it isn't UTF-8 text")

    scenarios.write_file("old", concat([name, ": Mizar\n"]))
    expect run_command("{oslo} --stars stars --figures old --out o")
      == refusal(1, "old: line 1: it isn't UTF-8 text")
  })
}

// An old Mac ends each line with a CR alone.
test "figures aren't lost behind a comment that ends in a CR" with scenarios {
  with_tool(() => {
    scenarios.write_file("mac", "# Ursa Major\rRider: Alcor\r")
    expect run_command("{oslo} --stars stars --figures mac --per-patch 1 --out o")
      == refusal(1, "mac: line 1: a CR isn't followed by an LF")
  })
}

test "an option that's out of range is refused" with scenarios {
  (name, value, others) = each(
    ("--latitude", "90.1", "--longitude 10.75 --zone +1"),
    ("--latitude", "nan", "--longitude 10.75 --zone +1"),
    ("--longitude", "-181", "--latitude 59.9 --zone +1"),
    ("--zone", "Oslo", "--latitude 59.9 --longitude 10.75"),
    ("--per-patch", "0", oslo),
  )
  with_tool(() => {
    result = run_command("{others} --stars stars --out o {name} {value}")
    expect result.exit_code == 2 and result.stderr.contains(name)
    expect result.stderr.contains("has to be")
  })
}

test "the sky comes from a list or a seed, and not both" with scenarios {
  with_tool(() => {
    expect run_command("{oslo} --invent 7 --out o").exit_code == 0
    expect saved("o/stars.svg").contains("<title>Heron<")
    expect run_command("{oslo} --out o") == refusal(2, "give either --stars or --invent")
    expect run_command("{oslo} --invent 7 --stars stars --out o")
      == refusal(2, "give either --stars or --invent")
    expect run_command("{oslo} --invent 7 --figures figures --out o")
      == refusal(2, "--figures needs --stars")
  })
}

test "the town's name and the seed are used" with scenarios {
  with_tool(() => {
    expect run_command("{oslo} --invent 7 --town Oslo --out a").exit_code == 0
    expect run_command("{oslo} --invent 8 --out b").exit_code == 0
    expect printout.read(saved("a/cover.svg")).layer("legend")[0].words == "Oslo"
    expect saved("a/stars.svg") != saved("b/stars.svg")
  })
}

test "a patch keeps 6 stars unless it's told otherwise" with scenarios {
  with_tool(() => {
    scenarios.write_file("cluster", "ra,dec,mag\n" + "3.8,24,4\n".repeat(8))
    expect run_command("{oslo} --stars cluster --out o").stdout
      == "Plotted 6 stars and 0 figures. Left out: 0 never rising, 2 thinned.\n"
  })
}

test "a huge --per-patch thins nothing" with scenarios {
  with_tool(() => {
    expect run_command("{oslo} --stars stars --per-patch 92337203685477580 --out o").stdout
      == "Plotted 2 stars and 0 figures. Left out: 1 never rising, 0 thinned.\n"
  })
}

test "a longitude with the wrong sign gets a warning" with scenarios {
  with_tool(() => {
    result = run_command("--latitude 40 --longitude 105 --zone -7 --stars stars --out o")
    expect result.exit_code == 0 and result.stderr.contains("West is negative")
  })
}

test "the warning starts beyond 3.5 hours from the sun, either way" with scenarios {
  (longitude, is_warned) = each((52.5, false), (52.6, true), (-52.5, false), (-52.6, true))
  with_tool(() => {
    result = run_command("--latitude 40 --longitude {longitude} --zone 0 --stars stars --out o")
    expect result.exit_code == 0 and result.stderr.contains("warning") == is_warned
  })
}

test "a folder that can't be made is reported" with scenarios {
  with_tool(() => {
    result = run_command("{oslo} --stars stars --out stars")
    expect result.exit_code == 3 and result.stdout == ""
  })
}

test "a list is never replaced by a sheet, or removed as an old key" with scenarios {
  (option, contents) = each(
    ("--stars", star_csv),
    ("--stars stars --figures", "Rider: Alcor"),
    ("--stars stars --targets", target_csv),
  )
  (name, reason) = each(
    ("stars.svg", "a disc would be saved over it"),
    ("cover.svg", "a disc would be saved over it"),
    ("key.svg", "it would be taken for an old key"),
  )
  folder = each("o", "./o/")
  with_tool(() => {
    scenarios.write_file("o/{name}", contents)
    expect run_command("{oslo} {option} o/{name} --out {folder}")
      == refusal(2, "o/{name}: {reason}")
    expect saved("o/{name}") == contents
  })
}

test "a full disk leaves the old wheel whole" with scenarios {
  with_tool(() => {
    expect run_command("{oslo} --stars stars --out o").exit_code == 0
    before = (saved("o/stars.svg"), saved("o/cover.svg"))
    scenarios.main_host().edit_disk(disk => { disk.free_bytes = 0 })
    expect run_command("{sydney} --invent 7 --out o").exit_code == 3
    expect read_file("o/cover.svg") is not none
    expect (saved("o/stars.svg"), saved("o/cover.svg")) == before
  })
}

// Returns every file in the folder, hidden ones too.
fn files_in(folder: Str) -> Map<Text, List<u8>> {
  scenarios.main_host().edit_disk(disk => {
    Map.of_pairs(disk.files.filter_map((path, contents) => {
      ("{try path.strip_prefix("{folder}/")}", contents)
    }))
  })
}

test "with any amount of room, a run saves the new wheel or changes nothing" with scenarios {
  (first, second) = (each(with_or_without), each(with_or_without))
  with_tool(() => {
    expect run_command("{oslo} --stars stars {first} --out o").exit_code == 0
    expect run_command("{sydney} --stars stars {second} --out new").exit_code == 0
    (before, wanted) = (files_in("o"), files_in("new"))
    needed = wanted.values().sum(contents => contents.size)
    room = needed * each(0..=20) / 16
    scenarios.main_host().edit_disk(disk => { disk.free_bytes = room })

    exit_code = run_command("{sydney} --stars stars {second} --out o").exit_code
    expect exit_code == 0 or (exit_code == 3 and room < needed)
    expect files_in("o") == if exit_code == 0 { wanted } else { before }
  })
}

test "a run that's cut short never leaves sheets from two wheels, or a cover without the rest"
    with scenarios {
  first = "{oslo} --stars stars {each(with_or_without)}"
  second = "{sydney} --stars stars --town Sydney {each(with_or_without)}"
  with_tool(() => {
    expect run_command("{first} --out o").exit_code == 0
    expect run_command("{second} --out new").exit_code == 0
    (before, wanted) = (files_in("o"), files_in("new"))
    simulate(() => { _ = run_command("{second} --out o") })

    var left = files_in("o")
    left.retain((name, _) => not name.ends_with(".draft"))
    expect [before, wanted].any(wheel => {
      left.all((name, contents) => wheel.get(name) == contents)
        and (left == wheel or not left.has("cover.svg"))
    })

    // The next run isn't stopped by a draft that was left, and clears it away.
    expect run_command("{sydney} --stars stars --out o").exit_code == 0
    expect files_in("o").keys().sorted() == ["cover.svg", "stars.svg"]
  })
}

test "two runs at once leave one run's discs, and a key only if it's for them" with scenarios {
  first = "{oslo} --stars stars {each(with_or_without)} --out o"
  second = "{sydney} --stars stars {each(with_or_without)} --out o"
  with_tool(() => check_concurrent(first, second))
}

test "the key is saved with targets, and removed without them" with scenarios {
  with_tool(() => {
    expect run_command(
      "{oslo} --stars stars --targets targets --town Oslo --hour 22 --out o"
    ).stdout.ends_with("\n1. M42 (nebula): 25° high on 18 January\n")
    printed = printout.read(saved("o/key.svg"))
    expect printed.layer("entries").map(text => text.words)
      == ["1", "M42", "nebula", "25°", "18 January"]
    expect printed.layer("title")[0].words == "Oslo"
    expect printed.layer("title")[1].words.contains(" 22:00 UTC+1,")

    // A run that's refused changes nothing.
    expect run_command("{oslo} --stars bad --out o").exit_code == 1 and files_in("o").has("key.svg")
    expect run_command("{oslo} --stars stars --out o").exit_code == 0
    expect files_in("o").keys().sorted() == ["cover.svg", "stars.svg"]
  })
}

test "a folder in the key's place stops a run before it changes anything" with scenarios {
  second = "{sydney} --stars stars {each(with_or_without)} --out o"
  with_tool(() => {
    expect run_command("{oslo} --stars stars --out o").exit_code == 0
    scenarios.write_file("o/key.svg/notes", "mine")
    before = files_in("o")
    expect run_command(second).exit_code == 3 and files_in("o") == before
  })
}

const three_stars = """
  name,ra,dec,mag
  Sirius,6:45.1,-16:43,-1.5
  Vega,18:36.9,+38:47,0.0
  Canopus,6:24.0,-52:42,-0.7
  """

test "each target's season follows the summary" with scenarios {
  list = """
    name,kind,ra,dec
    M42,nebula,5:35.3,-5:23
    Omega Centauri,cluster,13:26.8,-47:29
    M31,galaxy,0:42.7,+41:16
    M7,cluster,17:53.9,-34:48
    Albireo,double,19:30.7,+27:58
    """
  options = "--latitude 51.45 --longitude -2.59 --zone Europe/London --stars stars"
  with_tool(stars: three_stars, targets: list, () => {
    expect run_command("{options} --targets targets --out o") == CommandResult {
      stdout: """
        Plotted 2 stars and 0 figures. Left out: 1 never rising, 0 thinned.
        1. M42 (nebula): 33° high on 31 January
        Omega Centauri (cluster): never rises
        2. M31 (galaxy): 80° high on 18 November
        3. M7 (cluster): 4° high on 6 August
        4. Albireo (double): 67° high on 31 August

        """,
    }
  })
}

test "seasons are for the club's hour, in the south too" with scenarios {
  list = """
    dec,mag,Kind,ra_deg,name
    89.26,2.0,double,37.95,Polaris
    -72.08,,CLUSTER,6.02,47 Tucanae
    -62.5,dark,Other,192.5," Coalsack, by Crux "
    -43.02,6.8,galaxy,201.37,Centaurus A
    """
  options = "--latitude -33.87 --longitude 151.21 --zone +10 --stars stars --hour 20"
  with_tool(stars: three_stars, targets: list, () => {
    expect run_command("{options} --targets targets --out o") == CommandResult {
      stdout: """
        Plotted 3 stars and 0 figures. Left out: 0 never rising, 0 thinned.
        Polaris (double): never rises
        1. 47 Tucanae (cluster): 52° high on 25 November
        2. Coalsack, by Crux (other): 61° high on 2 June
        3. Centaurus A (galaxy): 81° high on 11 June

        """,
    }
  })
}

test "seasons run over the new year and the end of February" with scenarios {
  list = """
    name,kind,ra,dec
    Old year,other,7.71,7.5
    New year,other,7.78,50
    Grazing,other,12,-40
    Winter,other,11.59,-39.75
    Spring,other,11.66,72.5
    """
  options = "--latitude 50 --longitude 0 --zone +0 --stars stars --hour 1"
  with_tool(stars: three_stars, targets: list, () => {
    expect run_command("{options} --targets targets --out o") == CommandResult {
      stdout: """
        Plotted 2 stars and 0 figures. Left out: 1 never rising, 0 thinned.
        1. Old year (other): 48° high on 31 December
        2. New year (other): 90° high on 1 January
        Grazing (other): never rises
        3. Winter (other): 0° high on 28 February
        4. Spring (other): 68° high on 1 March

        """,
    }
  })
}

test "targets don't count toward a patch, and aren't thinned" with scenarios {
  list = """
    name,kind,ra,dec
    M45,cluster,3.79,24.1
    M45,nebula,3.79,24.1
    NGC 188,cluster,0.79,85.25
    """
  stars = """
    name,ra,dec,mag
    Alcyone,3.79,24.1,2.9
    Atlas,3.82,24.05,3.6
    Electra,3.75,24.11,3.7
    """
  options = "--latitude 51.45 --longitude -2.59 --zone +0 --stars stars --per-patch 2"
  with_tool(stars: stars, targets: list, () => {
    expect run_command("{options} --targets targets --out o") == CommandResult {
      stdout: """
        Plotted 2 stars and 0 figures. Left out: 0 never rising, 1 thinned.
        1. M45 (cluster): 63° high on 4 January
        2. M45 (nebula): 63° high on 4 January
        3. NGC 188 (cluster): 56° high on 19 November

        """,
    }
  })
}

test "targets go with an invented sky" with scenarios {
  list = """
    name,kind,ra,dec
    The Smudge,galaxy,14.17,-10
    """
  options = "--latitude 28.61 --longitude 77.21 --zone +5:30 --invent 7 --hour 0"
  with_tool(stars: three_stars, targets: list, () => {
    expect run_command("{options} --targets targets --out o") == CommandResult {
      stdout: """
        Plotted 1,078 stars and 43 figures. Left out: 68 never rising, 1,439 thinned.
        1. The Smudge (galaxy): 51° high on 29 April

        """,
    }
  })
}

test "a mistake in a target is reported, even if it never rises" with scenarios {
  list = "name,kind,ra,dec\nM42,nebula,5.59,-5.4\nFar south,comet,3,-80\n"
  with_tool(stars: three_stars, targets: list, () => {
    expect run_command("{oslo} --stars stars --targets targets --out o")
      == refusal(1, "targets: line 3: kind has to be galaxy, cluster, nebula, double or other")
  })
}

test "targets that never rise count toward the 120" with scenarios {
  rows = List.filled_by(121, at => "T{at + 1},other,{(at + 1) % 24},{at - 59}\n")
  list = "name,kind,ra,dec\n{rows.join("")}"
  with_tool(stars: three_stars, targets: list, () => {
    expect run_command("{oslo} --stars stars --targets targets --out o")
      == refusal(1, "targets: line 122: a wheel has 120 targets at most")
  })
}

test "--hour is a whole hour, and needs a list of targets that can be read" with scenarios {
  with_tool(() => {
    expect run_command("{oslo} --stars stars --hour 21 --out o")
      == refusal(2, "--hour needs --targets")
    expect run_command("{oslo} --stars stars --targets none --out o")
      == refusal(2, "none: no such file or folder")
    for hour in ["24", "-1", "20.5", "21:00", "nine"] {
      result = run_command("{oslo} --stars stars --targets targets --hour {hour} --out o")
      expect result.exit_code == 2 and result.stderr.contains("--hour")
    }

    expect read_file("o/stars.svg") is none
    expect run_command("{oslo} --stars stars --targets targets --hour 23 --out o").exit_code == 0
  })
}

test "a target's mark is where a star in its place would be, and moves no star" with scenarios {
  town = each(oslo, sydney)
  with_tool(() => {
    scenarios.write_file(
      "pair",
      "name,ra,dec,mag,kind\nA,3,10,1,galaxy\nB,3.1,11,2,other\nC,9,-5,3,double",
    )
    expect run_command("{town} --stars pair --out all").exit_code == 0
    expect run_command("{town} --stars pair --per-patch 1 --out plain").exit_code == 0
    expect run_command("{town} --stars pair --per-patch 1 --targets pair --out o").exit_code == 0

    printed = printout.read(saved("o/stars.svg"))
    expect printed.layer("stars") == printout.read(saved("plain/stars.svg")).layer("stars")
    expect printed.layer("stars").size == 2 and saved("o/cover.svg") == saved("plain/cover.svg")
    expect printed.layer("targets").map(mark => mark.words) == ["A", "B", "C"]
    for at, dot in printout.read(saved("all/stars.svg")).layer("stars") {
      mark = printed.layer("targets")[at]
      expect mark.middle().distance_to(dot.middle()) < 0.002 and mark.style.fill == "none"
    }
  })
}

const bristol = "--latitude 51.45 --longitude -2.59 --zone +0"

fn saved_star_names() -> List<Text> {
  printout.read(saved("o/stars.svg")).layer("stars").map(dot => dot.words)
}

test "--faintest thins the faint stars that rise, and the others count as never rising"
    with scenarios {
  list = """
    name,ra_deg,dec,mag
    Vega,279.23,38.78,0.0
    Deneb,310.36,45.28,1.3
    Altair,297.7,8.87,0.8
    Alcor,201.31,54.99,4.0
    51 Pegasi,344.37,20.77,5.5
    61 Cygni,316.72,38.75,5.2
    Canopus,95.99,-52.7,-0.7
    Sigma Octantis,317.2,-88.96,5.4
    """
  figure_lines = "Summer Triangle: Vega, Deneb, Altair, Vega\n"
  with_tool(stars: list, figures: figure_lines, () => {
    expect run_command("{bristol} --stars stars --figures figures --faintest 4.5 --out o")
      == CommandResult {
        stdout: "Plotted 4 stars and 1 figure. Left out: 2 never rising, 2 thinned.\n",
      }

    expect saved_star_names() == ["Vega", "Altair", "Deneb", "Alcor"]
  })
}

test "--faintest leaves a figure its faint stars" with scenarios {
  with_tool(() => {
    expect run_command("{bristol} --stars stars --figures figures --faintest 2 --out o").stdout
      == "Plotted 1 star and 1 figure. Left out: 1 never rising, 1 thinned.\n"
    expect saved_star_names() == ["Alcor"]
  })
}

test "--faintest and the stars are both rounded to a thousandth" with scenarios {
  list = """
    name,ra_deg,dec,mag
    Under,0,20,4.499
    Exact,70,20,4.5
    Rounds down,140,20,4.5004
    Rounds up,210,20,4.5006
    Over,280,20,4.501
    """
  with_tool(stars: list, () => {
    expect run_command(
      "{bristol} --stars stars --faintest {each("4.5", "4.4996", "4.5004")} --out o"
    ).stdout == "Plotted 3 stars and 0 figures. Left out: 0 never rising, 2 thinned.\n"
    expect saved_star_names() == ["Under", "Exact", "Rounds down"]
  })
}

// 1.001 * 1000 is just under 1001 as a float.
test "a star of exactly --faintest stays, across the whole range" with scenarios {
  magnitude = each("-30", "-1.001", "0", "1.001", "4.0005", "30")
  with_tool(stars: "ra,dec,mag\n0,20,{magnitude}", () => {
    expect run_command("{bristol} --stars stars --faintest {magnitude} --out o").stdout
      == "Plotted 1 star and 0 figures. Left out: 0 never rising, 0 thinned.\n"
  })
}

test "without --faintest, no star is too faint" with scenarios {
  with_tool(stars: "ra,dec,mag\n0,20,30", () => {
    expect run_command("{bristol} --stars stars --out o").stdout
      == "Plotted 1 star and 0 figures. Left out: 0 never rising, 0 thinned.\n"
  })
}

test "--per-patch applies along with --faintest" with scenarios {
  list = """
    name,ra_deg,dec,mag
    Pleione,57.3,24.14,5.1
    Alcyone,56.87,24.1,2.9
    Atlas,57.29,24.05,3.6
    Electra,56.22,24.11,3.7
    51 Pegasi,344.37,20.77,5.5
    Vega,279.23,38.78,0.0
    """
  with_tool(stars: list, () => {
    expect run_command("{bristol} --stars stars --per-patch 2 --faintest 4 --out o").stdout
      == "Plotted 3 stars and 0 figures. Left out: 0 never rising, 3 thinned.\n"
    expect saved_star_names() == ["Vega", "Alcyone", "Atlas"]
  })
}

test "--faintest may leave no star, and changes no target, key or cover" with scenarios {
  list = """
    name,ra_deg,dec,mag
    Vega,279.23,38.78,0.0
    Deneb,310.36,45.28,1.3
    Canopus,95.99,-52.7,-0.7
    """
  target_lines =
    "name,kind,ra_deg,dec,mag\nM42,nebula,83.82,-5.39,4.0\nM57,nebula,283.4,33.03,8.8\n"
  with_tool(stars: list, targets: target_lines, () => {
    expect run_command("{bristol} --stars stars --targets targets --faintest -1 --out o")
      == CommandResult {
        stdout: """
          Plotted 0 stars and 0 figures. Left out: 1 never rising, 2 thinned.
          1. M42 (nebula): 33° high on 31 January
          2. M57 (nebula): 72° high on 21 August

          """,
      }

    expect run_command("{bristol} --stars stars --targets targets --out all").exit_code == 0
    expect saved("o/key.svg") == saved("all/key.svg")
    expect saved("o/cover.svg") == saved("all/cover.svg")

    printed = printout.read(saved("o/stars.svg"))
    expect printed.layer("stars").is_empty() and printed.layer("star-names").is_empty()
    expect printed.layer("targets") == printout.read(saved("all/stars.svg")).layer("targets")
    expect printed.layer("target-numbers").map(text => text.words) == ["1", "2"]
  })
}

test "--faintest thins an invented sky" with scenarios {
  with_tool(() => {
    expect run_command("{bristol} --invent 6 --faintest 4.5 --out o").stdout
      == "Plotted 337 stars and 38 figures. Left out: 445 never rising, 1,791 thinned.\n"
  })
}

test "a mistake in a star's row is reported, even if it's too faint to plot" with scenarios {
  list = "name,ra_deg,dec,mag\nVega,279.23,38.78,0.0\nDim,10,95,6.2\n"
  with_tool(stars: list, () => {
    expect run_command("{bristol} --stars stars --faintest 4.5 --out o")
      == refusal(1, "stars: line 3: dec has to be degrees from -90 to 90")
  })
}

test "--faintest is a number from -30 to 30" with scenarios {
  with_tool(() => {
    for value in ["30.5", "30.0004", "-30.0004", "1e400", "nan", "inf", "-inf", "4,5", "dim", ""] {
      result = run_command("{bristol} --stars stars --out o --faintest {value}")
      expect result.exit_code == 2 and result.stdout == "" and result.stderr.contains("--faintest")
    }

    expect read_file("o/stars.svg") is none
    expect run_command("--help").stdout.contains("--faintest MAG")
  })
}

const summer_stars = """
  name,ra_deg,dec,mag
  Vega,279.23,38.78,0.0
  Deneb,310.36,45.28,1.3
  Altair,297.7,8.87,0.8
  """

test "a run without targets leaves my own key.svg" with scenarios {
  mine = "name,ra_deg,dec,mag\nCapella,79.17,46.0,0.1\nCanopus,95.99,-52.7,-0.7\n"
  with_tool(stars: summer_stars, () => {
    scenarios.write_file("o/key.svg", mine)
    expect run_command("{bristol} --stars stars --out o") == CommandResult {
      stdout: "Plotted 3 stars and 0 figures. Left out: 0 never rising, 0 thinned.\n",
    }

    expect read_file("o/key.svg") == mine
    expect run_command("{bristol} --stars o/key.svg --out other") == CommandResult {
      stdout: "Plotted 1 star and 0 figures. Left out: 1 never rising, 0 thinned.\n",
    }
  })
}

// Files that a person might keep beside the sheets, some of them much like a key.
type Keepsake = bytes(List<u8>) | drawing | disc | start_of_key(u8) | altered_key(u8) | quoted_key

fn Keepsake.contents(self, key_sheet: Str, disc: Str) -> List<u8> {
  title_end = (key_sheet.find_bytes("</title>") else panic("it has a title")) + 8
  match self {
    :bytes(bytes) => bytes
    :drawing => concat([
      "<svg xmlns='http://www.w3.org/2000/svg'>\n<title>Key to the targets</title>\n",
      " ".repeat(500),
      "</svg>\n",
    ])
    :disc => concat([disc])
    :start_of_key(size) => concat([key_sheet.bytes[..Int(size) % title_end]])
    :altered_key(at) =>
      concat([key_sheet.bytes[..Int(at) % title_end], "#", key_sheet.bytes[Int(at) % title_end..]])
    :quoted_key => concat(["<!-- Mine -->\n", key_sheet])
  }
}

test "a run without targets changes no file but its two discs, unless it's a key that it made" (
  keepsake: Keepsake,
) with scenarios {
  with_tool(() => {
    expect run_command("{oslo} --stars stars --targets targets --out made").exit_code == 0
    mine = keepsake.contents(saved("made/key.svg"), saved("made/stars.svg"))
    for name in ["key.svg", "key.svg.bak", "notes.svg", "old/key.svg"] {
      scenarios.write_file("o/{name}", mine)
    }

    before = files_in("o")
    expect run_command("{oslo} --stars stars --out o").exit_code == 0
    var after = files_in("o")
    after.retain((name, _) => name != "stars.svg" and name != "cover.svg")
    expect after == before

    // With targets, the key's place is the program's.
    expect run_command("{oslo} --stars stars --targets targets --out o").exit_code == 0
    expect saved("o/key.svg") == saved("made/key.svg")
  })
}

// This is written out, so that a change to the sheets can't leave an earlier version's keys behind.
const earlier_key = """
  <svg xmlns="http://www.w3.org/2000/svg" width="194mm" height="224mm" viewBox="-97 -97 194 224"
    font-family="Georgia, 'Liberation Serif', serif" text-anchor="middle">
  <title>Key to the targets</title>
  <path id='paper' d='M-97,-97 97,-97 97,127 -97,127Z' fill='white'/>
  </svg>
  """

test "a key from an earlier version is removed, unless it may not be read" with scenarios {
  is_readable = each(true, false)
  with_tool(() => {
    scenarios.write_file("o/key.svg", earlier_key)
    if not is_readable {
      scenarios.main_host().edit_disk(disk => {
        with Fs, Disk, FileInfo, FileControl = edit disk { file_details.chmod("o/key.svg", 0) }
      })
    }

    expect run_command("{oslo} --stars stars --out o").exit_code == 0
    expect files_in("o").has("key.svg") != is_readable
  })
}

test "an option that's given twice is refused, and nothing is saved or removed" with scenarios {
  listed = "{oslo} --stars stars --figures figures --targets targets --out o"
  (options, name, again) = each(
    (listed, "--targets", " more"),
    (listed, "--targets", " targets"),
    (listed, "--latitude", "=59.9"),
    (listed, "--longitude", " 11"),
    (listed, "--zone", " +1"),
    (listed, "--stars", " stars"),
    (listed, "--figures", " figures"),
    (listed, "--out", " o/inner"),
    ("{listed} --town Oslo", "--town", " Oslo"),
    ("{listed} --per-patch 6", "--per-patch", " 6"),
    ("{listed} --faintest 4", "--faintest", "=5"),
    ("{listed} --hour 21", "--hour", " 22"),
    ("{oslo} --invent 7 --out o", "--invent", " 7"),
  )
  with_tool(() => {
    scenarios.write_file("more", "name,kind,ra_deg,dec\nM57,nebula,283.4,33.03\n")
    expect run_command("{sydney} --stars stars --targets targets --out o").exit_code == 0
    before = files_in("o")
    result = run_command("{options} {name}{again}")
    expect result.exit_code == 2 and result.stdout == ""
    expect result.stderr.contains("{name} was given twice") and files_in("o") == before
  })
}

test "a figure whose name is too long for the disc gets a warning" with scenarios {
  name = "Summer{" Triangle".repeat(each(30, 300))}"
  figure_lines = "{name}: Vega, Deneb, Altair, Vega\n"
  with_tool(stars: summer_stars, figures: figure_lines, () => {
    expect run_command("{bristol} --stars stars --figures figures --out o") == CommandResult {
      stdout: "Plotted 3 stars and 1 figure. Left out: 0 never rising, 0 thinned.\n",
      stderr: "star-wheel: warning: no room to name {name}\n",
    }

    expect files_in("o").keys().sorted() == ["cover.svg", "stars.svg"]
  })
}

// Expects the warning to list just the figures that the saved disc has but doesn't name.
fn expect_named_or_warned(result: CommandResult) {
  printed = printout.read(saved("o/stars.svg"))
  names = printed.layer("figure-names").map(text => text.words)
  unnamed = printed.layer("figures").map(figure => figure.words).filter(name => not names.has(name))
  expect result.exit_code == 0
  expect result.stderr
    == if unnamed.is_empty() {
      ""
    } else {
      "star-wheel: warning: no room to name {unnamed.join(", ")}\n"
    }
}

const singapore = "--latitude 1.35 --longitude 103.82 --zone +8"

test "the example lists give a warning only for a figure that has no name" with scenarios {
  (options, plotted) = each(
    (
      "--latitude 34.05 --longitude -118.24 --zone -8",
      "148 stars and 24 figures. Left out: 13 never rising, 2",
    ),
    ("{singapore} --targets targets", "161 stars and 25 figures. Left out: 0 never rising, 2"),
    ("{bristol} --targets messier", "141 stars and 23 figures. Left out: 21 never rising, 1"),
    (
      "--latitude 19.08 --longitude 72.88 --zone +5:30",
      "162 stars and 25 figures. Left out: 0 never rising, 1",
    ),
    (
      "--latitude 34.05 --longitude -118.24 --zone -8 --targets messier",
      "148 stars and 24 figures. Left out: 13 never rising, 2",
    ),
    (
      "--latitude 43.3 --longitude 5.37 --zone +1 --targets targets",
      "142 stars and 23 figures. Left out: 18 never rising, 3",
    ),
  )
  with_tool(stars: example_stars, figures: example_figures, targets: example_targets, () => {
    scenarios.write_file("messier", messier)
    result = run_command("{options} --stars stars --figures figures --out o")
    expect result.stdout.starts_with("Plotted {plotted} thinned.\n")
    expect_named_or_warned(result)
  })
}

// Canopus never rises from Oslo, so its figures aren't plotted.
type Member = mizar | alcor | canopus
type Words = Int where 0 <= it <= 25

test "every plotted figure is named on the disc or in the warning" (figures: [(Member, Words); 6])
    with scenarios {
  lines = List.filled_by(figures.size, at => {
    "Figure {9 - at}{" Major".repeat(figures[at].1)}: {figures[at].0.name}\n"
  })

  figure_lines = lines.join("")
  with_tool(figures: figure_lines, () => {
    expect_named_or_warned(run_command("{oslo} --stars stars --figures figures --out o"))
  })
}

test "so is every figure of an invented sky, when the Messier objects take their room"
    with scenarios {
  with_tool(targets: messier, () => {
    result = run_command("{singapore} --invent 20 --targets targets --out o")
    expect_named_or_warned(result)
    expect result.stderr != ""
  })
}

const walled_stars = """
  name,ra_deg,dec,mag
  Core,90,50,3
  W1,90.00,55.00,2.5
  W2,91.94,54.83,2.5
  W3,93.75,54.33,2.5
  W4,95.30,53.54,2.5
  W5,96.50,52.50,2.5
  W6,97.24,51.29,2.5
  W7,97.50,50.00,2.5
  W8,97.24,48.71,2.5
  W9,96.50,47.50,2.5
  W10,95.30,46.46,2.5
  W11,93.75,45.67,2.5
  W12,91.94,45.17,2.5
  W13,90.00,45.00,2.5
  W14,88.06,45.17,2.5
  W15,86.25,45.67,2.5
  W16,84.70,46.46,2.5
  W17,83.50,47.50,2.5
  W18,82.76,48.71,2.5
  W19,82.50,50.00,2.5
  W20,82.76,51.29,2.5
  W21,83.50,52.50,2.5
  W22,84.70,53.54,2.5
  W23,86.25,54.33,2.5
  W24,88.06,54.83,2.5
  """

test "a figure that's walled in by another's stars gets the warning" with scenarios {
  wall = List.filled_by(25, at => "W{at % 24 + 1}").join(", ")
  figure_lines = "Heart: Core\nWall: {wall}\n"
  with_tool(stars: walled_stars, figures: figure_lines, () => {
    result = run_command("{bristol} --stars stars --figures figures --out o")
    expect result == CommandResult {
      stdout: "Plotted 25 stars and 2 figures. Left out: 0 never rising, 0 thinned.\n",
      stderr: "star-wheel: warning: no room to name Heart\n",
    }

    expect_named_or_warned(result)
  })
}
