// Tests of what the command plots and prints.
import server/scenarios { CommandResult, run_command }
import ./command {
  bristol, files_in, north_and_south_stars, oslo, saved, summer_stars, sydney, with_tool,
}
import ./printout
import ./samples { example_figures, example_stars, example_targets, messier }

// Stars and figures

test "it saves two discs, and says what it left out" with scenarios {
  with_tool(() => {
    expect run_command("{oslo} --stars stars --per-patch 1 --out o") == CommandResult {
      stdout: "Plotted 1 star and 0 figures. Left out: 1 never rising, 1 thinned.\n",
    }

    expect saved("o/stars.svg").contains("Mizar") and not saved("o/stars.svg").contains("Alcor")
    expect saved("o/cover.svg").contains("summer time, UTC+2")

    expect run_command("{oslo} --stars stars --figures figures --per-patch 1 --out o").stdout
      == "Plotted 2 stars and 1 figure. Left out: 1 never rising, 0 thinned.\n"
    expect saved("o/stars.svg").contains("Alcor")
  })
}

test "a figure in the file is saved as lines between its stars" with scenarios {
  with_tool(() => {
    scenarios.write_file(
      "summer",
      "name,ra,dec,mag\nVega,18.6,38.8,0\nAltair,19.8,8.9,1\nDeneb,20.7,45.3,2",
    )
    scenarios.write_file("triangle", "Triangle: Deneb, Vega, Altair\nTriangle: Deneb, Altair")
    expect run_command("{each(oslo, sydney)} --stars summer --figures triangle --out o").exit_code
      == 0

    printed = printout.read(saved("o/stars.svg"))
    joined = printed.only("figures").lines().map(line => {
      [line[0], line[line.size - 1]]
        .flat_map(end => {
          printed.layer("stars")
            .filter(dot => dot.middle().distance_to(end) < 0.002)
            .map(dot => dot.words)
        })
        .join(" to ")
    })

    expect joined == ["Deneb to Vega", "Vega to Altair", "Deneb to Altair"]
  })
}

test "a spreadsheet's lists make a wheel for the South Pole" with scenarios {
  stars = [
    "\u{feff}Name,Note,RA,Dec,Mag",
    "Sirius,\"Brightest,\nby far\",6:45:09,-16:42:58,-1.46",
    "Canopus,,6 24.0,-52 42,-0.74",
    "Grazing,,12,0,1",
    "Just up,,6e-05,-0:30,2",
    "Vega,,18.6156,+38.78,0.03\r\n",
  ].join("\r\n")
  figures =
    "\u{feff}# Two figures\r\nDog: sirius, CANOPUS\r\n\r\ndog: Sirius, Vega\r\nHarp: Vega\r\n"
  pole = "--latitude -90 --longitude 0 --zone +0"
  with_tool(stars, figures, () => {
    expect run_command("{pole} --stars stars --figures figures --out o") == CommandResult {
      stdout: "Plotted 3 stars and 1 figure. Left out: 2 never rising, 0 thinned.\n",
    }
  })
}

test "the town's name and the seed are used" with scenarios {
  with_tool(() => {
    expect run_command("{oslo} --invent 7 --town Oslo --out a").exit_code == 0
    expect run_command("{oslo} --invent 8 --out b").exit_code == 0
    expect printout.read(saved("a/cover.svg")).layer("legend")[0].words == "Oslo"
    expect saved("a/stars.svg") != saved("b/stars.svg")
  })
}

// Thinning

test "a patch keeps 6 stars unless it's told otherwise" with scenarios {
  with_tool(() => {
    scenarios.write_file("cluster", "ra,dec,mag\n" + "3.8,24,4\n".repeat(8))
    expect run_command("{oslo} --stars cluster --out o").stdout
      == "Plotted 6 stars and 0 figures. Left out: 0 never rising, 2 thinned.\n"
  })
}

test "a huge --per-patch thins nothing" with scenarios {
  with_tool(() => {
    expect run_command("{oslo} --stars stars --per-patch 92337203685477580 --out o").stdout
      == "Plotted 2 stars and 0 figures. Left out: 1 never rising, 0 thinned.\n"
  })
}

fn saved_star_names() -> List<Text> {
  printout.read(saved("o/stars.svg")).layer("stars").map(dot => dot.words)
}

test "--faintest thins the faint stars that rise, and the others count as never rising"
    with scenarios {
  list = """
    name,ra_deg,dec,mag
    Vega,279.23,38.78,0.0
    Deneb,310.36,45.28,1.3
    Altair,297.7,8.87,0.8
    Alcor,201.31,54.99,4.0
    51 Pegasi,344.37,20.77,5.5
    61 Cygni,316.72,38.75,5.2
    Canopus,95.99,-52.7,-0.7
    Sigma Octantis,317.2,-88.96,5.4
    """
  figure_lines = "Summer Triangle: Vega, Deneb, Altair, Vega\n"
  with_tool(stars: list, figures: figure_lines, () => {
    expect run_command("{bristol} --stars stars --figures figures --faintest 4.5 --out o")
      == CommandResult {
        stdout: "Plotted 4 stars and 1 figure. Left out: 2 never rising, 2 thinned.\n",
      }

    expect saved_star_names() == ["Vega", "Altair", "Deneb", "Alcor"]
  })
}

test "--faintest leaves a figure its faint stars" with scenarios {
  with_tool(() => {
    expect run_command("{bristol} --stars stars --figures figures --faintest 2 --out o").stdout
      == "Plotted 1 star and 1 figure. Left out: 1 never rising, 1 thinned.\n"
    expect saved_star_names() == ["Alcor"]
  })
}

test "--faintest and the stars are both rounded to a thousandth" with scenarios {
  list = """
    name,ra_deg,dec,mag
    Under,0,20,4.499
    Exact,70,20,4.5
    Rounds down,140,20,4.5004
    Rounds up,210,20,4.5006
    Over,280,20,4.501
    """
  with_tool(stars: list, () => {
    expect run_command(
      "{bristol} --stars stars --faintest {each("4.5", "4.4996", "4.5004")} --out o"
    ).stdout == "Plotted 3 stars and 0 figures. Left out: 0 never rising, 2 thinned.\n"
    expect saved_star_names() == ["Under", "Exact", "Rounds down"]
  })
}

// 1.001 * 1000 is just under 1001 as a float.
test "a star of exactly --faintest stays, across the whole range" with scenarios {
  magnitude = each("-30", "-1.001", "0", "1.001", "4.0005", "30")
  with_tool(stars: "ra,dec,mag\n0,20,{magnitude}", () => {
    expect run_command("{bristol} --stars stars --faintest {magnitude} --out o").stdout
      == "Plotted 1 star and 0 figures. Left out: 0 never rising, 0 thinned.\n"
  })
}

test "without --faintest, no star is too faint" with scenarios {
  with_tool(stars: "ra,dec,mag\n0,20,30", () => {
    expect run_command("{bristol} --stars stars --out o").stdout
      == "Plotted 1 star and 0 figures. Left out: 0 never rising, 0 thinned.\n"
  })
}

test "--per-patch applies along with --faintest" with scenarios {
  list = """
    name,ra_deg,dec,mag
    Pleione,57.3,24.14,5.1
    Alcyone,56.87,24.1,2.9
    Atlas,57.29,24.05,3.6
    Electra,56.22,24.11,3.7
    51 Pegasi,344.37,20.77,5.5
    Vega,279.23,38.78,0.0
    """
  with_tool(stars: list, () => {
    expect run_command("{bristol} --stars stars --per-patch 2 --faintest 4 --out o").stdout
      == "Plotted 3 stars and 0 figures. Left out: 0 never rising, 3 thinned.\n"
    expect saved_star_names() == ["Vega", "Alcyone", "Atlas"]
  })
}

test "--faintest may leave no star, and changes no target, key or cover" with scenarios {
  target_lines =
    "name,kind,ra_deg,dec,mag\nM42,nebula,83.82,-5.39,4.0\nM57,nebula,283.4,33.03,8.8\n"
  with_tool(stars: north_and_south_stars, targets: target_lines, () => {
    expect run_command("{bristol} --stars stars --targets targets --faintest -1 --out o")
      == CommandResult {
        stdout: """
          Plotted 0 stars and 0 figures. Left out: 1 never rising, 2 thinned.
          1. M42 (nebula): 33° high on 31 January
          2. M57 (nebula): 72° high on 21 August

          """,
      }

    expect run_command("{bristol} --stars stars --targets targets --out all").exit_code == 0
    expect saved("o/key.svg") == saved("all/key.svg")
    expect saved("o/cover.svg") == saved("all/cover.svg")

    printed = printout.read(saved("o/stars.svg"))
    expect printed.layer("stars").is_empty() and printed.layer("star-names").is_empty()
    expect printed.layer("targets") == printout.read(saved("all/stars.svg")).layer("targets")
    expect printed.layer("target-numbers").map(text => text.words) == ["1", "2"]
  })
}

test "--faintest thins an invented sky" with scenarios {
  with_tool(() => {
    expect run_command("{bristol} --invent 6 --faintest 4.5 --out o").stdout
      == "Plotted 337 stars and 38 figures. Left out: 445 never rising, 1,791 thinned.\n"
  })
}

// Targets

const three_stars = """
  name,ra,dec,mag
  Sirius,6:45.1,-16:43,-1.5
  Vega,18:36.9,+38:47,0.0
  Canopus,6:24.0,-52:42,-0.7
  """

test "each target's season follows the summary" with scenarios {
  list = """
    name,kind,ra,dec
    M42,nebula,5:35.3,-5:23
    Omega Centauri,cluster,13:26.8,-47:29
    M31,galaxy,0:42.7,+41:16
    M7,cluster,17:53.9,-34:48
    Albireo,double,19:30.7,+27:58
    """
  options = "--latitude 51.45 --longitude -2.59 --zone Europe/London --stars stars"
  with_tool(stars: three_stars, targets: list, () => {
    expect run_command("{options} --targets targets --out o") == CommandResult {
      stdout: """
        Plotted 2 stars and 0 figures. Left out: 1 never rising, 0 thinned.
        1. M42 (nebula): 33° high on 31 January
        Omega Centauri (cluster): never rises
        2. M31 (galaxy): 80° high on 18 November
        3. M7 (cluster): 4° high on 6 August
        4. Albireo (double): 67° high on 31 August

        """,
    }
  })
}

test "seasons are for the club's hour, in the south too" with scenarios {
  list = """
    dec,mag,Kind,ra_deg,name
    89.26,2.0,double,37.95,Polaris
    -72.08,,CLUSTER,6.02,47 Tucanae
    -62.5,dark,Other,192.5," Coalsack, by Crux "
    -43.02,6.8,galaxy,201.37,Centaurus A
    """
  options = "--latitude -33.87 --longitude 151.21 --zone +10 --stars stars --hour 20"
  with_tool(stars: three_stars, targets: list, () => {
    expect run_command("{options} --targets targets --out o") == CommandResult {
      stdout: """
        Plotted 3 stars and 0 figures. Left out: 0 never rising, 0 thinned.
        Polaris (double): never rises
        1. 47 Tucanae (cluster): 52° high on 25 November
        2. Coalsack, by Crux (other): 61° high on 2 June
        3. Centaurus A (galaxy): 81° high on 11 June

        """,
    }
  })
}

test "seasons run over the new year and the end of February" with scenarios {
  list = """
    name,kind,ra,dec
    Old year,other,7.71,7.5
    New year,other,7.78,50
    Grazing,other,12,-40
    Winter,other,11.59,-39.75
    Spring,other,11.66,72.5
    """
  options = "--latitude 50 --longitude 0 --zone +0 --stars stars --hour 1"
  with_tool(stars: three_stars, targets: list, () => {
    expect run_command("{options} --targets targets --out o") == CommandResult {
      stdout: """
        Plotted 2 stars and 0 figures. Left out: 1 never rising, 0 thinned.
        1. Old year (other): 48° high on 31 December
        2. New year (other): 90° high on 1 January
        Grazing (other): never rises
        3. Winter (other): 0° high on 28 February
        4. Spring (other): 68° high on 1 March

        """,
    }
  })
}

test "targets don't count toward a patch, and aren't thinned" with scenarios {
  list = """
    name,kind,ra,dec
    M45,cluster,3.79,24.1
    M45,nebula,3.79,24.1
    NGC 188,cluster,0.79,85.25
    """
  stars = """
    name,ra,dec,mag
    Alcyone,3.79,24.1,2.9
    Atlas,3.82,24.05,3.6
    Electra,3.75,24.11,3.7
    """
  options = "--latitude 51.45 --longitude -2.59 --zone +0 --stars stars --per-patch 2"
  with_tool(stars: stars, targets: list, () => {
    expect run_command("{options} --targets targets --out o") == CommandResult {
      stdout: """
        Plotted 2 stars and 0 figures. Left out: 0 never rising, 1 thinned.
        1. M45 (cluster): 63° high on 4 January
        2. M45 (nebula): 63° high on 4 January
        3. NGC 188 (cluster): 56° high on 19 November

        """,
    }
  })
}

test "targets go with an invented sky" with scenarios {
  list = """
    name,kind,ra,dec
    The Smudge,galaxy,14.17,-10
    """
  options = "--latitude 28.61 --longitude 77.21 --zone +5:30 --invent 7 --hour 0"
  with_tool(stars: three_stars, targets: list, () => {
    expect run_command("{options} --targets targets --out o") == CommandResult {
      stdout: """
        Plotted 1,078 stars and 43 figures. Left out: 68 never rising, 1,439 thinned.
        1. The Smudge (galaxy): 51° high on 29 April

        """,
    }
  })
}

test "a target's mark is where a star in its place would be, and moves no star" with scenarios {
  town = each(oslo, sydney)
  with_tool(() => {
    scenarios.write_file(
      "pair",
      "name,ra,dec,mag,kind\nA,3,10,1,galaxy\nB,3.1,11,2,other\nC,9,-5,3,double",
    )
    expect run_command("{town} --stars pair --out all").exit_code == 0
    expect run_command("{town} --stars pair --per-patch 1 --out plain").exit_code == 0
    expect run_command("{town} --stars pair --per-patch 1 --targets pair --out o").exit_code == 0

    printed = printout.read(saved("o/stars.svg"))
    expect printed.layer("stars") == printout.read(saved("plain/stars.svg")).layer("stars")
    expect printed.layer("stars").size == 2 and saved("o/cover.svg") == saved("plain/cover.svg")
    expect printed.layer("targets").map(mark => mark.words) == ["A", "B", "C"]
    for at, dot in printout.read(saved("all/stars.svg")).layer("stars") {
      mark = printed.layer("targets")[at]
      expect mark.middle().distance_to(dot.middle()) < 0.002 and mark.style.fill == "none"
    }
  })
}

// The warning of figures that have no name

// Expects the warning to list just the figures that the saved disc has but doesn't name.
fn expect_named_or_warned(result: CommandResult) {
  printed = printout.read(saved("o/stars.svg"))
  names = printed.layer("figure-names").map(text => text.words)
  unnamed = printed.layer("figures").map(figure => figure.words).filter(name => not names.has(name))
  expect result.exit_code == 0
  expect result.stderr
    == if unnamed.is_empty() {
      ""
    } else {
      "star-wheel: warning: no room to name {unnamed.join(", ")}\n"
    }
}

test "a figure whose name is too long for the disc gets a warning" with scenarios {
  name = "Summer{" Triangle".repeat(each(30, 300))}"
  figure_lines = "{name}: Vega, Deneb, Altair, Vega\n"
  with_tool(stars: summer_stars, figures: figure_lines, () => {
    expect run_command("{bristol} --stars stars --figures figures --out o") == CommandResult {
      stdout: "Plotted 3 stars and 1 figure. Left out: 0 never rising, 0 thinned.\n",
      stderr: "star-wheel: warning: no room to name {name}\n",
    }

    expect files_in("o").keys().sorted() == ["cover.svg", "stars.svg"]
  })
}

const singapore = "--latitude 1.35 --longitude 103.82 --zone +8"

test "the example lists give a warning only for a figure that has no name" with scenarios {
  (options, plotted) = each(
    (
      "--latitude 34.05 --longitude -118.24 --zone -8",
      "148 stars and 24 figures. Left out: 13 never rising, 2",
    ),
    ("{singapore} --targets targets", "161 stars and 25 figures. Left out: 0 never rising, 2"),
    ("{bristol} --targets messier", "141 stars and 23 figures. Left out: 21 never rising, 1"),
    (
      "--latitude 19.08 --longitude 72.88 --zone +5:30",
      "162 stars and 25 figures. Left out: 0 never rising, 1",
    ),
    (
      "--latitude 34.05 --longitude -118.24 --zone -8 --targets messier",
      "148 stars and 24 figures. Left out: 13 never rising, 2",
    ),
    (
      "--latitude 43.3 --longitude 5.37 --zone +1 --targets targets",
      "142 stars and 23 figures. Left out: 18 never rising, 3",
    ),
  )
  with_tool(stars: example_stars, figures: example_figures, targets: example_targets, () => {
    scenarios.write_file("messier", messier)
    result = run_command("{options} --stars stars --figures figures --out o")
    expect result.stdout.starts_with("Plotted {plotted} thinned.\n")
    expect_named_or_warned(result)
  })
}

// Canopus never rises from Oslo, so its figures aren't plotted.
type Member = mizar | alcor | canopus
type Words = Int where 0 <= it <= 25

test "every plotted figure is named on the disc or in the warning" (figures: [(Member, Words); 6])
    with scenarios {
  lines = List.filled_by(figures.size, at => {
    "Figure {9 - at}{" Major".repeat(figures[at].1)}: {figures[at].0.name}\n"
  })

  with_tool(figures: lines.join(""), () => {
    expect_named_or_warned(run_command("{oslo} --stars stars --figures figures --out o"))
  })
}

test "so is every figure of an invented sky, when the Messier objects take their room"
    with scenarios {
  with_tool(targets: messier, () => {
    result = run_command("{singapore} --invent 20 --targets targets --out o")
    expect_named_or_warned(result)
    expect result.stderr != ""
  })
}

const walled_stars = """
  name,ra_deg,dec,mag
  Core,90,50,3
  W1,90.00,55.00,2.5
  W2,91.94,54.83,2.5
  W3,93.75,54.33,2.5
  W4,95.30,53.54,2.5
  W5,96.50,52.50,2.5
  W6,97.24,51.29,2.5
  W7,97.50,50.00,2.5
  W8,97.24,48.71,2.5
  W9,96.50,47.50,2.5
  W10,95.30,46.46,2.5
  W11,93.75,45.67,2.5
  W12,91.94,45.17,2.5
  W13,90.00,45.00,2.5
  W14,88.06,45.17,2.5
  W15,86.25,45.67,2.5
  W16,84.70,46.46,2.5
  W17,83.50,47.50,2.5
  W18,82.76,48.71,2.5
  W19,82.50,50.00,2.5
  W20,82.76,51.29,2.5
  W21,83.50,52.50,2.5
  W22,84.70,53.54,2.5
  W23,86.25,54.33,2.5
  W24,88.06,54.83,2.5
  """

const wall = List.filled_by(25, at => "W{at % 24 + 1}").join(", ")

test "a figure that's walled in by another's stars gets the warning" with scenarios {
  figure_lines = "Heart: Core\nWall: {wall}\n"
  with_tool(stars: walled_stars, figures: figure_lines, () => {
    result = run_command("{bristol} --stars stars --figures figures --out o")
    expect result == CommandResult {
      stdout: "Plotted 25 stars and 2 figures. Left out: 0 never rising, 0 thinned.\n",
      stderr: "star-wheel: warning: no room to name Heart\n",
    }

    expect_named_or_warned(result)
  })
}

test "a figure that shares the wall around it is named, with no warning" with scenarios {
  figure_lines = "Wall: {wall}\nCastle: {wall}\nCastle: Core\n"
  with_tool(stars: walled_stars, figures: figure_lines, () => {
    expect run_command("{bristol} --stars stars --figures figures --out o") == CommandResult {
      stdout: "Plotted 25 stars and 2 figures. Left out: 0 never rising, 0 thinned.\n",
    }

    names = printout.read(saved("o/stars.svg")).layer("figure-names").map(text => text.words)
    expect names.sorted() == ["Castle", "Wall"]
  })
}
