expect parse("12.25") == 12.25
expect parse("+5:30") == 5.5
expect parse("5 07 30") == 5.125
expect parse("5:7.5") == 5.125
expect parse("−16:45") == -16.75

test "the sign of a zero degree applies to its minutes" { expect parse("-00:30") == -0.5 }

test "a decimal has the value that it has as a plain number" (whole: u8, part: u8, power: i8) {
  exponent = each("", "e{power}", "E+{Int(power).abs().zero_pad(2)}")
  text = "{each("", "+", "-")}{whole}{each("", ".{part}")}{exponent}"
  expect parse(text) is not none and parse(text) == text.to_float()
}

test "what isn't an angle is refused" {
  text = each("", "-", ".", "nan", "inf", "--5", "+-5", "5:", "5:60", "5:-1", "5.5:30", "1:2:3:4")
  expect parse(text) is none
}

test "a range includes its ends" {
  expect parse_between("-90", -90.0, 90.0) == -90.0
  expect parse_between("90", -90.0, 90.0) == 90.0
  expect parse_between("90:00:01", -90.0, 90.0) is none
}

test "an exponent has to be whole, and can't go with minutes" {
  expect parse(each("1e", "e1", "1e1.5", "1e999", "5:1e1", "1e1:30", "1e1 30")) is none
}
