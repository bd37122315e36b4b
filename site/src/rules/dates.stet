import time { Date }

pub fn day_after(date: Date) -> Date { shifted(date, 1) }

pub fn shifted(date: Date, days: Int) -> Date {
  date.plus_days(days) else panic("a warm-up's dates are near today's")
}

pub fn year_after(date: Date) -> Date {
  date.plus_months(12) else panic("a warm-up's dates are near today's")
}
