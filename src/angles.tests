expect parse("12.25") == 12.25
expect parse("+5:30") == 5.5
expect parse("5 07 30") == 5.125
expect parse("5:7.5") == 5.125
expect parse("−16:45") == -16.75

test "the sign of a zero degree applies to its minutes" { expect parse("-00:30") == -0.5 }

test "what isn't an angle is refused" {
  text = each("", "-", ".", "nan", "inf", "--5", "+-5", "5:", "5:60", "5:-1", "5.5:30", "1:2:3:4")
  expect parse(text) is none
}

test "a range includes its ends" {
  expect parse_between("-90", -90.0, 90.0) == -90.0
  expect parse_between("90", -90.0, 90.0) == 90.0
  expect parse_between("90:00:01", -90.0, 90.0) is none
}
