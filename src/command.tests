// Runs the real main on a simulated machine, for the tests in main.tests, options.tests,
// mistakes.tests and saving.tests.
import server/scenarios { CommandResult, read_file }
import ./main

pub const oslo = "--latitude 59.9 --longitude 10.75 --zone Europe/Oslo"
pub const sydney = "--latitude -33.87 --longitude 151.21 --zone +10"
pub const bristol = "--latitude 51.45 --longitude -2.59 --zone +0"

pub const star_csv = """
  name,ra,dec,mag
  Mizar,13:23.9,+54:56,2.23
  Alcor,13:25.2,+54:59,3.99
  Canopus,6:24.0,-52:42,-0.74
  """

pub const summer_stars = """
  name,ra_deg,dec,mag
  Vega,279.23,38.78,0.0
  Deneb,310.36,45.28,1.3
  Altair,297.7,8.87,0.8
  """

pub const north_and_south_stars = """
  name,ra_deg,dec,mag
  Vega,279.23,38.78,0.0
  Deneb,310.36,45.28,1.3
  Canopus,95.99,-52.7,-0.7
  """

pub const target_csv = "name,kind,ra,dec\nM42,nebula,5:35.3,-5:23"

// Plays a scene on a machine that has these lists, each in a file of the same name. The file "bad"
// has a mistake.
pub fn with_tool(
  stars: Str = star_csv,
  figures: Str = "Rider: Alcor",
  targets: Str = target_csv,
  scene: fn(),
) {
  files: [(Str, [u8])] = [
    ("stars", stars),
    ("figures", figures),
    ("targets", targets),
    ("bad", "ra,dec,mag\n1,95,3"),
  ]
  scenarios.run(main.main, autostart: false, files: files, scene)
}

pub fn saved(path: Str) -> Text { read_file(path) else panic("{path} wasn't saved") }

// Returns every file in the folder, hidden ones too.
pub fn files_in(folder: Str) -> Map<Text, List<u8>> {
  scenarios.main_host().edit_disk(disk => {
    Map.of_pairs(disk.files.filter_map((path, contents) => {
      ("{try path.strip_prefix("{folder}/")}", contents)
    }))
  })
}

pub fn refusal(exit_code: u8, message: Str) -> CommandResult {
  CommandResult { exit_code, stderr: "star-wheel: {message}\n" }
}
