import time { Date }

// One date is within a year of another if it's at most this many days from it, leap year or not.
pub const longest_year = 366

pub fn day_after(date: Date) -> Date { shifted(date, 1) }

pub fn shifted(date: Date, days: Int) -> Date {
  date.plus_days(days) else panic("a warm-up's dates are near today's")
}

pub fn year_after(date: Date) -> Date {
  date.plus_months(12) else panic("a warm-up's dates are near today's")
}
