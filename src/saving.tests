// Tests of what the command saves, removes and leaves alone, even when things go wrong.
import file_details
import server/scenarios { CommandResult, check_concurrent, read_file, run_command }
import ./command {
  bristol, files_in, north_and_south_stars, oslo, refusal, saved, star_csv, summer_stars, sydney,
  target_csv, with_tool,
}
import ./printout

// A run has these options or not.
const with_or_without: List<Text> = ["--targets targets", ""]

// What's in a sheet's place

test "a folder that can't be made is reported" with scenarios {
  with_tool(() => {
    result = run_command("{oslo} --stars stars --out stars")
    expect result.exit_code == 3 and result.stdout == ""
  })
}

test "a folder in the key's place stops a run before it changes anything" with scenarios {
  second = "{sydney} --stars stars {each(with_or_without)} --out o"
  with_tool(() => {
    expect run_command("{oslo} --stars stars --out o").exit_code == 0
    scenarios.write_file("o/key.svg/notes", "mine")
    before = files_in("o")
    expect run_command(second).exit_code == 3 and files_in("o") == before
  })
}

// The reason is in the library's words, which are the same for all that isn't a plain file.
test "a folder in the key's place is reported, and no disc is saved beside it" with scenarios {
  reason = "it's a pipe, a socket or a device that can't be used here"
  with_tool(stars: north_and_south_stars, () => {
    scenarios.write_file("o/key.svg/notes.txt", "mine\n")
    expect run_command("{bristol} --stars stars --out o")
      == refusal(3, "the discs weren't saved: \"o/key.svg\": {reason}")
    expect files_in("o").keys() == ["key.svg/notes.txt"]
  })
}

test "a list in the key's place is refused, and no disc is saved beside it" with scenarios {
  with_tool(() => {
    scenarios.write_file("o/key.svg", north_and_south_stars)
    expect run_command("{bristol} --stars o/key.svg --out o")
      == refusal(2, "o/key.svg: it would be taken for an old key")
    expect files_in("o").keys() == ["key.svg"] and saved("o/key.svg") == north_and_south_stars
  })
}

test "a list is never replaced by a sheet, or removed as an old key" with scenarios {
  (option, contents) = each(
    ("--stars", star_csv),
    ("--stars stars --figures", "Rider: Alcor"),
    ("--stars stars --targets", target_csv),
  )
  (name, reason) = each(
    ("stars.svg", "a disc would be saved over it"),
    ("cover.svg", "a disc would be saved over it"),
    ("key.svg", "it would be taken for an old key"),
  )
  folder = each("o", "./o/")
  with_tool(() => {
    scenarios.write_file("o/{name}", contents)
    expect run_command("{oslo} {option} o/{name} --out {folder}")
      == refusal(2, "o/{name}: {reason}")
    expect saved("o/{name}") == contents
  })
}

// Old keys, and files of mine

test "the key is saved with targets, and removed without them" with scenarios {
  with_tool(() => {
    expect run_command(
      "{oslo} --stars stars --targets targets --town Oslo --hour 22 --out o"
    ).stdout.ends_with("\n1. M42 (nebula): 25° high on 18 January\n")
    printed = printout.read(saved("o/key.svg"))
    expect printed.layer("entries").map(text => text.words)
      == ["1", "M42", "nebula", "25°", "18 January"]
    expect printed.layer("title")[0].words == "Oslo"
    expect printed.layer("title")[1].words.contains(" 22:00 UTC+1,")

    // A run that's refused changes nothing.
    expect run_command("{oslo} --stars bad --out o").exit_code == 1 and files_in("o").has("key.svg")
    expect run_command("{oslo} --stars stars --out o").exit_code == 0
    expect files_in("o").keys().sorted() == ["cover.svg", "stars.svg"]
  })
}

// This is written out, so that a change to the sheets can't leave an earlier version's keys behind.
const earlier_key = """
  <svg xmlns="http://www.w3.org/2000/svg" width="194mm" height="224mm" viewBox="-97 -97 194 224"
    font-family="Georgia, 'Liberation Serif', serif" text-anchor="middle">
  <title>Key to the targets</title>
  <path id='paper' d='M-97,-97 97,-97 97,127 -97,127Z' fill='white'/>
  </svg>
  """

test "a key from an earlier version is removed, unless it may not be read" with scenarios {
  is_readable = each(true, false)
  with_tool(() => {
    scenarios.write_file("o/key.svg", earlier_key)
    if not is_readable {
      scenarios.main_host().edit_disk(disk => {
        with Fs, Disk, FileInfo, FileControl = edit disk { file_details.chmod("o/key.svg", 0) }
      })
    }

    expect run_command("{oslo} --stars stars --out o").exit_code == 0
    expect files_in("o").has("key.svg") != is_readable
  })
}

test "a run without targets leaves my own key.svg" with scenarios {
  mine = "name,ra_deg,dec,mag\nCapella,79.17,46.0,0.1\nCanopus,95.99,-52.7,-0.7\n"
  with_tool(stars: summer_stars, () => {
    scenarios.write_file("o/key.svg", mine)
    expect run_command("{bristol} --stars stars --out o") == CommandResult {
      stdout: "Plotted 3 stars and 0 figures. Left out: 0 never rising, 0 thinned.\n",
    }

    expect read_file("o/key.svg") == mine
    expect run_command("{bristol} --stars o/key.svg --out other") == CommandResult {
      stdout: "Plotted 1 star and 0 figures. Left out: 1 never rising, 0 thinned.\n",
    }
  })
}

// Files that a person might keep beside the sheets, some of them much like a key.
type Keepsake = bytes(List<u8>) | drawing | disc | start_of_key(u8) | altered_key(u8) | quoted_key

fn Keepsake.contents(self, key_sheet: Str, disc: Str) -> List<u8> {
  title_end = (key_sheet.find_bytes("</title>") else panic("it has a title")) + 8
  match self {
    :bytes(bytes) => bytes
    :drawing => concat([
      "<svg xmlns='http://www.w3.org/2000/svg'>\n<title>Key to the targets</title>\n",
      " ".repeat(500),
      "</svg>\n",
    ])
    :disc => concat([disc])
    :start_of_key(size) => concat([key_sheet.bytes[..Int(size) % title_end]])
    :altered_key(at) =>
      concat([key_sheet.bytes[..Int(at) % title_end], "#", key_sheet.bytes[Int(at) % title_end..]])
    :quoted_key => concat(["<!-- Mine -->\n", key_sheet])
  }
}

test "a run without targets changes no file but its two discs, unless it's a key that it made" (
  keepsake: Keepsake,
) with scenarios {
  with_tool(() => {
    expect run_command("{oslo} --stars stars --targets targets --out made").exit_code == 0
    mine = keepsake.contents(saved("made/key.svg"), saved("made/stars.svg"))
    for name in ["key.svg", "key.svg.bak", "notes.svg", "old/key.svg"] {
      scenarios.write_file("o/{name}", mine)
    }

    before = files_in("o")
    expect run_command("{oslo} --stars stars --out o").exit_code == 0
    var after = files_in("o")
    after.retain((name, _) => name != "stars.svg" and name != "cover.svg")
    expect after == before

    // With targets, the key's place is the program's.
    expect run_command("{oslo} --stars stars --targets targets --out o").exit_code == 0
    expect saved("o/key.svg") == saved("made/key.svg")
  })
}

// A full disk, a run that's cut short, and two runs at once

test "a full disk leaves the old wheel whole" with scenarios {
  with_tool(() => {
    expect run_command("{oslo} --stars stars --out o").exit_code == 0
    before = (saved("o/stars.svg"), saved("o/cover.svg"))
    scenarios.main_host().edit_disk(disk => { disk.free_bytes = 0 })
    expect run_command("{sydney} --invent 7 --out o").exit_code == 3
    expect read_file("o/cover.svg") is not none
    expect (saved("o/stars.svg"), saved("o/cover.svg")) == before
  })
}

test "with any amount of room, a run saves the new wheel or changes nothing" with scenarios {
  (first, second) = (each(with_or_without), each(with_or_without))
  with_tool(() => {
    expect run_command("{oslo} --stars stars {first} --out o").exit_code == 0
    expect run_command("{sydney} --stars stars {second} --out new").exit_code == 0
    (before, wanted) = (files_in("o"), files_in("new"))
    needed = wanted.values().sum(contents => contents.size)
    room = needed * each(0..=20) / 16
    scenarios.main_host().edit_disk(disk => { disk.free_bytes = room })

    exit_code = run_command("{sydney} --stars stars {second} --out o").exit_code
    expect exit_code == 0 or (exit_code == 3 and room < needed)
    expect files_in("o") == if exit_code == 0 { wanted } else { before }
  })
}

test "a run that's cut short never leaves sheets from two wheels, or a cover without the rest"
    with scenarios {
  first = "{oslo} --stars stars {each(with_or_without)}"
  second = "{sydney} --stars stars --town Sydney {each(with_or_without)}"
  with_tool(() => {
    expect run_command("{first} --out o").exit_code == 0
    expect run_command("{second} --out new").exit_code == 0
    (before, wanted) = (files_in("o"), files_in("new"))
    simulate(() => { _ = run_command("{second} --out o") })

    var left = files_in("o")
    left.retain((name, _) => not name.ends_with(".draft"))
    expect [before, wanted].any(wheel => {
      left.all((name, contents) => wheel.get(name) == contents)
        and (left == wheel or not left.has("cover.svg"))
    })

    // The next run isn't stopped by a draft that was left, and clears it away.
    expect run_command("{sydney} --stars stars --out o").exit_code == 0
    expect files_in("o").keys().sorted() == ["cover.svg", "stars.svg"]
  })
}

test "two runs at once leave one run's discs, and a key only if it's for them" with scenarios {
  first = "{oslo} --stars stars {each(with_or_without)} --out o"
  second = "{sydney} --stars stars {each(with_or_without)} --out o"
  with_tool(() => check_concurrent(first, second))
}
