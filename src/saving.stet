// Saves a wheel's sheets in a folder, so that it never holds sheets from two different wheels.

import io
import ./key

// Each is saved as NAME.svg.
pub type Sheet = stars | cover | key

// Returns the sheet whose place in the folder this file has, if any.
pub fn sheet_at(file: Path, folder: Path) -> Sheet? {
  for sheet in Sheet.all {
    if io.is_same_file(file, sheet.path(folder)) { return sheet }
  }

  none
}

// The sheets are written as drafts first, so a full disk leaves the old wheel whole. Then the old
// cover and key go first and the new cover comes last, so a run that's cut short can't leave sheets
// from two different wheels. The lock does the same for two runs at once.
pub fn save_sheets(folder: Path, stars: Str, key_sheet: Text?, cover_disc: Str) {
  var sheets: List<(Sheet, Str)> = [(:stars, stars)]
  if key_sheet is some(contents) { sheets.push((:key, contents)) }
  sheets.push((:cover, cover_disc))

  io.make_folders(folder)
  _lock = io.lock("{folder}/")
  refuse_unless_file(Sheet.key.path(folder))
  takes_keys_place = key_sheet is not none or is_old_key(Sheet.key.path(folder))
  remove_drafts(folder)  // A run that was cut short may have left some.
  for (sheet, contents) in sheets {
    io.stage(sheet.path(folder), contents, at: sheet.draft(folder)) catch e {
      remove_drafts(folder)
      fail e
    }
  }

  io.remove(Sheet.cover.path(folder))
  if takes_keys_place { io.remove(Sheet.key.path(folder)) }
  for (sheet, _) in sheets { io.rename(sheet.draft(folder), sheet.path(folder)) }
}

// Drafting a sheet refuses a link or a folder in its place, but a key may be removed with no draft.
fn refuse_unless_file(path: Path) {
  found = io.stat_no_follow(path) else return
  if found.kind != :file { fail io.error(path, :not_file) }
}

// A file that we may not read is someone else's.
fn is_old_key(path: Path) -> Bool {
  file = io.open(path) catch io.Error { reason: :missing | :denied, .. } { return false }
  file.read_exact(0, key.opening.size) is some(start) and start == key.opening.bytes
}

fn remove_drafts(folder: Path) {
  for sheet in Sheet.all { io.remove(sheet.draft(folder)) }
}

fn Sheet.path(self, folder: Path) -> Path { "{folder}/{@name}.svg" }

fn Sheet.draft(self, folder: Path) -> Path { "{folder}/.{@name}.svg.draft" }
