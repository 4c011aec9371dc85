// Tests of the command's options: which are refused, and which get a warning.
import server/scenarios { CommandResult, read_file, run_command }
import ./command {
  bristol, files_in, north_and_south_stars, oslo, refusal, saved, sydney, with_tool,
}

test "an option that's out of range is refused" with scenarios {
  (name, value, others) = each(
    ("--latitude", "90.1", "--longitude 10.75 --zone +1"),
    ("--latitude", "nan", "--longitude 10.75 --zone +1"),
    ("--longitude", "-181", "--latitude 59.9 --zone +1"),
    ("--zone", "Oslo", "--latitude 59.9 --longitude 10.75"),
    ("--per-patch", "0", oslo),
  )
  with_tool(() => {
    result = run_command("{others} --stars stars --out o {name} {value}")
    expect result.exit_code == 2 and result.stderr.contains(name)
    expect result.stderr.contains("has to be")
  })
}

test "--hour is a whole hour, and needs a list of targets that can be read" with scenarios {
  with_tool(() => {
    expect run_command("{oslo} --stars stars --hour 21 --out o")
      == refusal(2, "--hour needs --targets")
    expect run_command("{oslo} --stars stars --targets none --out o")
      == refusal(2, "none: no such file or folder")
    for hour in ["24", "-1", "20.5", "21:00", "nine"] {
      result = run_command("{oslo} --stars stars --targets targets --hour {hour} --out o")
      expect result.exit_code == 2 and result.stderr.contains("--hour")
    }

    expect read_file("o/stars.svg") is none
    expect run_command("{oslo} --stars stars --targets targets --hour 23 --out o").exit_code == 0
  })
}

test "--faintest is a number from -30 to 30" with scenarios {
  with_tool(() => {
    for value in ["30.5", "30.0004", "-30.0004", "1e400", "nan", "inf", "-inf", "4,5", "dim", ""] {
      result = run_command("{bristol} --stars stars --out o --faintest {value}")
      expect result.exit_code == 2 and result.stdout == "" and result.stderr.contains("--faintest")
    }

    expect read_file("o/stars.svg") is none
    expect run_command("--help").stdout.contains("--faintest MAG")
  })
}

test "the sky comes from a list or a seed, and not both" with scenarios {
  with_tool(() => {
    expect run_command("{oslo} --invent 7 --out o").exit_code == 0
    expect saved("o/stars.svg").contains("<title>Heron<")
    expect run_command("{oslo} --out o") == refusal(2, "give either --stars or --invent")
    expect run_command("{oslo} --invent 7 --stars stars --out o")
      == refusal(2, "give either --stars or --invent")
    expect run_command("{oslo} --invent 7 --figures figures --out o")
      == refusal(2, "--figures needs --stars")
  })
}

test "figures can't go with an invented sky, and nothing is saved" with scenarios {
  with_tool(figures: "Summer: Vega, Deneb\n", () => {
    expect run_command("{bristol} --invent 6 --figures figures --out o")
      == refusal(2, "--figures needs --stars")
    expect files_in("o").is_empty()
  })
}

test "an option that's given twice is refused, and nothing is saved or removed" with scenarios {
  listed = "{oslo} --stars stars --figures figures --targets targets --out o"
  (options, name, again) = each(
    (listed, "--targets", " more"),
    (listed, "--targets", " targets"),
    (listed, "--latitude", "=59.9"),
    (listed, "--longitude", " 11"),
    (listed, "--zone", " +1"),
    (listed, "--stars", " stars"),
    (listed, "--figures", " figures"),
    (listed, "--out", " o/inner"),
    ("{listed} --town Oslo", "--town", " Oslo"),
    ("{listed} --per-patch 6", "--per-patch", " 6"),
    ("{listed} --faintest 4", "--faintest", "=5"),
    ("{listed} --hour 21", "--hour", " 22"),
    ("{oslo} --invent 7 --out o", "--invent", " 7"),
  )
  with_tool(() => {
    scenarios.write_file("more", "name,kind,ra_deg,dec\nM57,nebula,283.4,33.03\n")
    expect run_command("{sydney} --stars stars --targets targets --out o").exit_code == 0
    before = files_in("o")
    result = run_command("{options} {name}{again}")
    expect result.exit_code == 2 and result.stdout == ""
    expect result.stderr.contains("{name} was given twice") and files_in("o") == before
  })
}

test "a longitude with the wrong sign gets a warning" with scenarios {
  with_tool(() => {
    result = run_command("--latitude 40 --longitude 105 --zone -7 --stars stars --out o")
    expect result.exit_code == 0 and result.stderr.contains("West is negative")
  })
}

test "a wheel with that warning is still made" with scenarios {
  denver = "--latitude 39.74 --longitude 104.99 --zone -7"
  with_tool(stars: north_and_south_stars, () => {
    expect run_command("{denver} --stars stars --out o") == CommandResult {
      stdout: "Plotted 2 stars and 0 figures. Left out: 1 never rising, 0 thinned.\n",
      stderr: "star-wheel: warning: --zone is far from --longitude. West is negative in both.\n",
    }

    expect files_in("o").keys().sorted() == ["cover.svg", "stars.svg"]
  })
}

test "the warning starts beyond 3.5 hours from the sun, either way" with scenarios {
  (longitude, is_warned) = each((52.5, false), (52.6, true), (-52.5, false), (-52.6, true))
  with_tool(() => {
    result = run_command("--latitude 40 --longitude {longitude} --zone 0 --stars stars --out o")
    expect result.exit_code == 0 and result.stderr.contains("warning") == is_warned
  })
}
