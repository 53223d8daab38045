// Calendar days as the customers write them, and the period that a trial balance covers.
import time { Date }

// A period includes both of its days.
pub data Period { from: Date, to: Date } where from <= to

// What to tell someone whose date was refused.
pub const requirement = "must be a real day, written as 2027-01-31 or 31/01/2027"

// Reads 2027-01-05, 05/01/2027 or 5/1/2027. With slashes, the day always comes first.
pub fn read(text: Str) -> Date? {
  date = try if text.has('/') { read_day_first(text) } else { Date.parse(text) }

  // A Date allows a year 0, which the calendar doesn't have.
  if date.year == 0 { none } else { date }
}

fn read_day_first(text: Str) -> Date? {
  [day, month, year] = text.split('/').list() else return none
  if day.size > 2 or month.size > 2 or year.size != 4 { return none }
  Date.of(try year.parse_digits(10), try month.parse_digits(10), try day.parse_digits(10))
}
