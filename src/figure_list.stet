// Reads constellation figures. Each line is one stroke of the pen, as in
//
//     Orion: Mintaka, Alnilam, Alnitak
//
// Lines that start with the same name make one figure. Blank lines and # comments are skipped.

import unicode
import ./lists { Mistake }
import ./sky { Figure, Star }

pub fn parse(text: Str, stars: [Star]) -> List<Figure> {
  var stars_by_name = Map<Text, List<Int>>()
  for index, star in stars {
    if not star.name.is_empty() {
      stars_by_name.get_or_insert(unicode.name_key(star.name), []).push(index)
    }
  }

  var figures = Map<Text, Figure>()
  for at, row in text.trim_prefix("\u{feff}").lines() {
    line = at + 1

    // An editor shows what follows a CR as a new line, so it mustn't pass as part of a comment.
    if row.trim().has('\r') {
      fail Mistake { line, message: "a CR isn't followed by an LF" }
    }

    if row.is_blank() or row.trim().starts_with("#") { continue }
    (before, after) = row.cut(':')
    name = unicode.trim(before)
    members = after else fail Mistake { line, message: "expected FIGURE: STAR, STAR, ..." }
    if name.is_empty() { fail Mistake { line, message: "the figure has no name" } }

    stroke = members.split(',').map(member => find_star(unicode.trim(member), stars_by_name, line))
    figures.get_or_insert(unicode.name_key(name), Figure { name, strokes: [] }).strokes.push(stroke)
  }

  figures.values()
}

fn find_star(name: Str, stars_by_name: Map<Text, List<Int>>, line: Int) -> Int {
  if name.is_empty() { fail Mistake { line, message: "a star's name is missing" } }
  matches = stars_by_name.get(unicode.name_key(name))
    else fail Mistake { line, message: "no star in the list is called {name}" }
  [index] = matches else fail Mistake { line, message: "{matches.size} stars are called {name}" }
  index
}
