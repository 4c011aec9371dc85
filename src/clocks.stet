// Finds what a town's clocks are set to, from the name of its time zone.

import tzdata
import zone
import ./angles
import ./calendar

// Minutes ahead of UTC.
pub data Offset { minutes: Int }

// `summer` is the later setting, where the clocks change.
pub data Clocks { standard: Offset, summer: Offset? = none }

pub fn Offset.hours(self) -> F64 { F64(@minutes) / 60.0 }

pub fn Offset.label(self) -> Text {
  if @minutes == 0 { return "UTC" }
  sign = if @minutes < 0 { "−" } else { "+" }
  (hours, minutes) = (@minutes.abs() / 60, @minutes.abs() % 60)
  if minutes == 0 { "UTC{sign}{hours}" } else { "UTC{sign}{hours}:{minutes.zero_pad(2)}" }
}

// Takes an offset such as +5:30 or UTC-3, or a name such as Europe/Oslo, whose settings in the year
// from `now` are used. Returns none if it's neither.
pub fn find(name: Str, now: Moment) -> Clocks? {
  if parse_offset(name) is some(standard) { return Clocks { standard } }
  clocks_in(try tzdata.load(name), now)
}

fn parse_offset(text: Str) -> Offset? {
  hours = try angles.parse_between(text.trim_prefix("UTC"), -12.0, 14.0)
  minutes = try (hours * 60.0).round().to_int()

  // Every zone is on a quarter hour, so this catches 5.30 written for 5:30.
  if minutes % 15 == 0 { Offset { minutes } } else { none }
}

// The hour ring has two rows, so a zone that passes through more settings gets its commonest two.
fn clocks_in(time_zone: zone.Zone, now: Moment) -> Clocks {
  var days_by_minutes = Map<Int, Int>()
  for day in 0..calendar.days_in_year {
    days_by_minutes.increment(time_zone.offset_at(now + 24h * day).seconds / 60)
  }

  commonest = days_by_minutes.entry_list().sorted_by(entry => -entry.value)
  offsets = commonest.first_items(2)
    .map(entry => Offset { minutes: entry.key })
    .sorted_by(offset => offset.minutes)
  Clocks { standard: offsets[0], summer: offsets.get(1) }
}
