// Reads angles and hours as catalogs and atlases write them.

// Reads a decimal, such as -16.716 or 6e-05, or whole units with minutes and perhaps seconds, such
// as -16:42:58 or -16 43.0. Returns none for anything else.
pub fn parse(text: Str) -> F64? {
  // The sign is taken off first, since in -0:30 it belongs to the minutes too.
  after_minus = text.strip_prefix("-") else text.strip_prefix("−")
  unsigned = after_minus else text.trim_prefix("+")
  fields = if unsigned.has(':') { unsigned.split(':').list() } else { unsigned.words().list() }
  if not (1 <= fields.size <= 3) { return none }

  var total = 0.0
  for at, field in fields {
    is_last = at == fields.size - 1
    digits = if fields.size == 1 { field.lower_ascii().cut('e').0 } else { field }
    if not digits.bytes.all(byte => byte.is_digit() or (is_last and byte == '.')) { return none }
    value = try field.to_float()
    if not value.is_finite() or (at > 0 and value >= 60.0) { return none }
    total += value / (60.0).powi(at)
  }

  if after_minus is none { total } else { -total }
}

// Like `parse`, but also returns none if the value is outside `low` to `high`.
pub fn parse_between(text: Str, low: F64, high: F64) -> F64? {
  value = try parse(text)
  if low <= value <= high { value } else { none }
}
