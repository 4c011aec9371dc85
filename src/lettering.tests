test "wide letters get more room, and accents get none" {
  expect width("WOMMELGEM", 2.0) > width("Wommelgem", 2.0)
  expect width("Boötes", 2.0) == width("Bootes", 2.0)
  expect width("北極星", 2.0) >= 6.0
}

test "words are shrunk before they're cut short" {
  expect fit("M42", 20.0, 3.0, 2.0) == ("M42", 3.0)
  expect fit("", 20.0, 3.0, 2.0) == ("", 3.0)
  expect fit("WWWWWWWW", 20.0, 3.0, 2.0) == ("WWWWWWWW", 2.5)
  expect fit("W".repeat(100_000), 20.0, 3.0, 2.0) == ("WWWWWWWW…", 2.0)
}

test "any words are made to fit, at a size that can be read" (words: Text) {
  (kept, size) = fit(words, 10.0, 3.0, 2.0)
  expect width(kept, size) <= 10.0 + 1e-9 and 2.0 <= size <= 3.0
  expect kept == words or (kept.ends_with("…") and words.starts_with(kept.trim_suffix("…")))
}
