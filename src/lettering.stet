// Says how much room writing takes. The printer chooses the font, so these are upper bounds for the
// ones that the sheets ask for.

import unicode

const narrow = ascii_set("fijlrt .,:;'!()-/")
const widest = ascii_set("mwMW@%")

// Returns the width of some words, in the units of the font's size.
pub fn width(words: Str, size: F64) -> F64 {
  size * unicode.nfd(words).char_list().map(letter => letter_width(letter)).sum()
}

// Returns the height from the top of an accent to the bottom of a tail.
pub fn height(size: F64) -> F64 { 1.2 * size }

fn letter_width(letter: Char) -> F64 {
  if u8.of(Int(letter)) is some(byte) and byte < 128 {
    if narrow.has(byte) { return 0.45 }
    if widest.has(byte) { return 1.0 }
    return if byte.is_digit() or byte is 'a'..='z' { 0.62 } else { 0.82 }
  }

  // An accent takes no room of its own.
  if unicode.char_width(letter) == 0 { 0.0 } else if unicode.is_lower(letter) { 0.9 } else { 1.3 }
}

// Returns the words and a size at which they fit the room. They're set smaller if they have to be,
// and if `smallest` is still too large, they're cut short.
pub fn fit(words: Str, room: F64, largest: F64, smallest: F64) -> (Text, F64) {
  size = min(largest, room / width(words, 1.0))
  if size >= smallest { return (words, size) }

  var kept = "", used = width("…", smallest)
  for letter in unicode.graphemes(words) {
    used += width(letter, smallest)
    if used > room { break }
    kept.add(letter)
  }

  ("{kept}…", smallest)
}
