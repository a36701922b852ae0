// Dates that come round every year. 29 February counts as the 28th, so a date has the same place
// in every year, and a season that ends on 28 February leaves no gap in a leap year.
import time { Date }
import ./lookup { Point, Table }
import ./number { Number }
import ./tokens { Mistake, Tokens }

const days_in_year = 365
const common_year = 2001

// Returns a date's place in the year, from 1 to 365.
pub fn day_of(date: Date) -> Number {
  day = min(date.day, time.days_in_month(common_year, date.month))
  Number(Date { year: common_year, month: date.month, day }.day_of_year())
}

// A season includes both of its ends, and may run over the new year.
pub fn includes(first: Number, last: Number, day: Number) -> Bool {
  if first <= last { first <= day <= last } else { day >= first or day <= last }
}

// Parses a date such as `apr 15` or `April 15`, and returns its place in the year.
pub fn parse_day(edit input: Tokens) -> Number {
  word = input.peek().text
  at = input.peek().at
  index = time.month_names.find_where(name => {
    word.equals_no_case_ascii(name) or word.equals_no_case_ascii(name[..3])
  }) else fail input.expected("a date such as 'apr 15'")

  input.advance()

  day = input.need_count()
  if index == 1 and day == 29 {
    fail Mistake { at, message: "write 'feb 28', which covers feb 29 too" }
  }

  date = Date.of(common_year, index + 1, day)
    else fail Mistake { at, message: "{time.month_names[index]} has no day {day}" }
  day_of(date)
}

// Extends a table of dates past both ends of the year, so that its last point leads on to its
// first.
pub fn year_round(dates: Table) -> Table {
  require 1 <= dates.first_key() and dates.last_key() <= days_in_year
  claim every day: Number {
    if 1 <= day <= days_in_year { result.at(day) is not none }
  }

  first = dates.points[0]
  last = dates.points[dates.points.size - 1]
  var points: List<Point> = [Point { key: last.key - days_in_year, value: last.value }]
  points.extend(dates.points)
  points.push(Point { key: first.key + days_in_year, value: first.value })
  Table { style: dates.style, points }
}
