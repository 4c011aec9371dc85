// The days on the date rim. A wheel serves for every year, so it has no 29 February.

pub const days_in_year = 365

pub table Month | days: Int {
  january       | 31
  february      | 28
  march         | 31
  april         | 30
  may           | 31
  june          | 30
  july          | 31
  august        | 31
  september     | 30
  october       | 31
  november      | 30
  december      | 31
}

pub data Day { month: Month, number: Int }

// Returns a date such as 31 January.
pub fn Day.label(self) -> Text {
  "{@number} {@month.name[..1].upper_ascii()}{@month.name[1..]}"
}

// "Thirty days hath September", kept apart from the table so that each checks the other.
spec fn length_by_rhyme(month: Month) -> Int {
  match month {
    :september | :april | :june | :november => 30
    :february => 28
    else => 31
  }
}

spec fn is_day_after(day: Day, before: Day) -> Bool {
  if before.number < length_by_rhyme(before.month) {
    day.month == before.month and day.number == before.number + 1
  } else {
    Int(day.month) == Int(before.month) + 1 and day.number == 1
  }
}

// Returns the day of each of the rim's divisions, from 1 January on.
pub fn rim_days() -> List<Day> {
  claim result.size == 365
  claim every month: Month {
    result.count(day => day.month == month) == length_by_rhyme(month)
  }

  claim result[0] == Day { month: :january, number: 1 }
  claim every at in 1..result.size { is_day_after(result[at], result[at - 1]) }

  var days = List<Day>()
  for month in Month.all {
    for number in 1..=month.days { days.push(Day { month, number }) }
  }

  days
}
