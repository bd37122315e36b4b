// The days on which a customer's mail usually goes.
import json { Json }
import time { Date }

pub table Weekday | label: Str {
  monday          | "Monday"
  tuesday         | "Tuesday"
  wednesday       | "Wednesday"
  thursday        | "Thursday"
  friday          | "Friday"
  saturday        | "Saturday"
  sunday          | "Sunday"
}

pub Weekday is Json

pub fn weekday_of(date: Date) -> Weekday { Weekday.all[date.weekday() - 1] }

pub type Weekdays = List<Weekday> where not it.is_empty()

pub const every_weekday: Weekdays = [
  :monday, :tuesday, :wednesday, :thursday, :friday, :saturday, :sunday,
]

pub const longest_break = 366

// Both dates are part of the break.
pub data Break { first: Date, last: Date } where 0 <= time.days_between(first, last) < longest_break

pub Break is Json

pub fn Break.has(self, date: Date) -> Bool { @first <= date <= @last }
