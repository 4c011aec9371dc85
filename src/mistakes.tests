// Tests of how the command reports a mistake in a list. Each list's own tests have more kinds.
import server/scenarios { read_file, run_command }
import ./command { bristol, files_in, north_and_south_stars, oslo, refusal, star_csv, with_tool }

test "a mistake in a list is reported, and nothing is saved" with scenarios {
  with_tool(() => {
    expect run_command("{oslo} --stars bad --out o")
      == refusal(1, "bad: line 2: dec has to be degrees from -90 to 90")
    expect run_command("{oslo} --stars stars --figures bad --out o")
      == refusal(1, "bad: line 1: expected FIGURE: STAR, STAR, ...")
    expect run_command("{oslo} --stars none --out o") == refusal(2, "none: no such file or folder")
    expect read_file("o/stars.svg") is none and read_file("o/cover.svg") is none
  })
}

// A spreadsheet that saves in Windows-1252 writes the ö of Boötes as this one byte.
test "a name that isn't UTF-8 is reported with its line" with scenarios {
  with_tool(() => {
    name = concat(["Bo", [u8(0xf6)], "tes"])
    scenarios.write_file("old", concat([star_csv, "\n", name, ",14,19,0\nVega,18,38,0\n"]))
    expect run_command("{oslo} --stars old --out o")
      == refusal(1, "old: line 5: it isn't UTF-8 text")

    scenarios.write_file("old", concat([name, ": Mizar\n"]))
    expect run_command("{oslo} --stars stars --figures old --out o")
      == refusal(1, "old: line 1: it isn't UTF-8 text")
  })
}

test "a mistake in a star's row is reported, even if it's too faint to plot" with scenarios {
  list = "name,ra_deg,dec,mag\nVega,279.23,38.78,0.0\nDim,10,95,6.2\n"
  with_tool(stars: list, () => {
    expect run_command("{bristol} --stars stars --faintest 4.5 --out o")
      == refusal(1, "stars: line 3: dec has to be degrees from -90 to 90")
  })
}

// An old Mac ends each line with a CR alone.
test "figures aren't lost behind a comment that ends in a CR" with scenarios {
  with_tool(() => {
    scenarios.write_file("mac", "# Ursa Major\rRider: Alcor\r")
    expect run_command("{oslo} --stars stars --figures mac --per-patch 1 --out o")
      == refusal(1, "mac: line 1: a CR isn't followed by an LF")
  })
}

test "a figure's star has to be just one of the list's, whatever its case" with scenarios {
  stars = "{north_and_south_stars}\nq Car,154.27,-61.33,3.4\nQ Car,113.92,-52.53,4.9\n"
  with_tool(stars, figures: "Summer: Vega, Deneb\n\nCarina: Canopus, q Car\n", () => {
    expect run_command("{bristol} --stars stars --figures figures --out o")
      == refusal(1, "figures: line 3: 2 stars are called q Car")
    expect files_in("o").is_empty()
  })
}

test "ditto marks in a target list are reported at the first of them" with scenarios {
  list = """
    name,kind,ra_deg,dec,note
    M42,nebula,83.82,-5.39,easy
    M57,nebula,283.4,33.03,"
    M27,nebula,299.9,22.72,"

    """
  with_tool(stars: north_and_south_stars, targets: list, () => {
    expect run_command("{bristol} --stars stars --targets targets --out o")
      == refusal(1, "targets: line 3: a quote runs on into another target's line")
    expect files_in("o").is_empty()
  })
}

test "a mistake in a target is reported, even if it never rises" with scenarios {
  list = "name,kind,ra,dec\nM42,nebula,5.59,-5.4\nFar south,comet,3,-80\n"
  with_tool(targets: list, () => {
    expect run_command("{oslo} --stars stars --targets targets --out o")
      == refusal(1, "targets: line 3: kind has to be galaxy, cluster, nebula, double or other")
  })
}

test "targets that never rise count toward the 120" with scenarios {
  rows = List.filled_by(121, at => "T{at + 1},other,{(at + 1) % 24},{at - 59}\n")
  list = "name,kind,ra,dec\n{rows.join("")}"
  with_tool(targets: list, () => {
    expect run_command("{oslo} --stars stars --targets targets --out o")
      == refusal(1, "targets: line 122: a wheel has 120 targets at most")
  })
}
