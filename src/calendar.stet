// Counting whole months, for ages and for how long ago something happened. A month is complete on
// the same day of a later month, or on the next 1st if that month has no such day. So someone born
// on February 29 is a year older on March 1.
import time { Date }

// Whether `day` comes before `limit`, where none stands for never.
pub spec fn is_before(day: Date, limit: Date?) -> Bool { limit is not some(on) or day < on }

// Unlike `Date.months_until`, this rounds down even if `day` is the earlier one, as it can be after
// the clock is set back. So it steps up once a month, on the days that `months_after` gives.
pub fn whole_months(start: Date, day: Date) -> Int {
  months = (day.year - start.year) * 12 + day.month - start.month
  if day.day < start.day { months - 1 } else { months }
}

// The first day on which that many months are complete, or none if that's outside the calendar.
pub fn months_after(start: Date, months: Int) -> Date? {
  require -1_000_000 <= months <= 1_000_000
  claim if result is some(first) {
    every day: Date { (first <= day) == (whole_months(start, day) >= months) }
  }

  claim (result is none) == not (1 <= start.year * 12 + start.month + months <= 120_000)

  same_day = try start.plus_months(months)
  if same_day.day == start.day { return same_day }
  Date { year: same_day.year, month: same_day.month + 1, day: 1 }  // December is never short.
}
