// When a customer's mail goes. A *sending day* is a special mailing's date, or one of the weekdays
// that isn't in a break, whether or not any mail was logged for it.
part of warmup

pub table Weekday | label: Str {
  monday          | "Monday"
  tuesday         | "Tuesday"
  wednesday       | "Wednesday"
  thursday        | "Thursday"
  friday          | "Friday"
  saturday        | "Saturday"
  sunday          | "Sunday"
}

pub Weekday is Json

pub fn weekday_of(date: Date) -> Weekday { Weekday.all[date.weekday() - 1] }

pub type Weekdays = List<Weekday> where not it.is_empty()

pub const every_weekday: Weekdays = [
  :monday, :tuesday, :wednesday, :thursday, :friday, :saturday, :sunday,
]

pub const longest_break = 366

// Both dates are part of the break.
pub data Break { first: Date, last: Date } where 0 <= time.days_between(first, last) < longest_break

pub Break is Json

pub fn Break.has(self, date: Date) -> Bool { @first <= date <= @last }

// A special mailing has its own total, and goes whatever the weekdays and breaks say.
pub data Mailing { date: Date, total: Volume }

pub fn Warmup.mailing_on(self, date: Date) -> Mailing? {
  @mailings.first_where(it => it.date == date)
}

// The page gives a date one special mailing at most, but a backup that was edited can have more.
pub fn Warmup.has_same_mailings_on(self, date: Date, other: Warmup) -> Bool {
  @mailings.filter(it => it.date == date) == other.mailings.filter(it => it.date == date)
}

pub fn Warmup.total_on(self, date: Date) -> Int {
  claim if every mailing in @mailings { mailing.date != date } {
    result == @providers.sum(it => Int(it.daily_total))
  } else {
    any mailing in @mailings { mailing.date == date and mailing.total == result }
  }

  mailing = @mailing_on(date) else return @usual_total()
  mailing.total
}

// Whether mail would go on a day that had no special mailing.
pub fn Warmup.usually_sends_on(self, date: Date) -> Bool {
  @weekdays.has(weekday_of(date)) and not @breaks.any(it => it.has(date))
}

// This ends because there's always a weekday, and every break has an end.
pub fn Warmup.first_sending_day(self, from: Date) -> Date {
  claim is_first_sending_day(self, from, 0, result)

  var date = from
  while not @usually_sends_on(date) and @mailing_on(date) is none {
    invariant date >= from and every other: Date {
      if from <= other < date { not is_sending_day(self, other) }
    }

    date = day_after(date)
  }

  date
}

pub fn Warmup.set_weekdays(edit self, weekdays: Weekdays) {
  claim identical(self, Warmup { ..old self, weekdays })

  @weekdays = weekdays
}

pub fn Warmup.add_break(edit self, added: Break) {
  claim identical(self, Warmup { ..old self, breaks: @breaks })
  claim @breaks == old @breaks + [added]

  @breaks.push(added)
}

// A break that was added twice goes altogether.
pub fn Warmup.remove_break(edit self, removed: Break) {
  claim identical(self, Warmup { ..old self, breaks: @breaks })
  claim @breaks == (old @breaks).filter(it => it != removed)

  @breaks.retain(it => it != removed)
}

// With a total of none, the day goes back to what the weekdays and breaks say.
pub fn Warmup.set_mailing(edit self, date: Date, total: Volume?) {
  claim identical(self, Warmup { ..old self, mailings: @mailings })
  claim @total_on(date) == if total is some(size) { Int(size) } else { @usual_total() }
  claim @mailings.filter(it => it.date != date) == (old @mailings).filter(it => it.date != date)

  @mailings.retain(it => it.date != date)
  if total is some(size) { @mailings.push(Mailing { date, total: size }) }
}

// If the day has since been given another total, that one stays.
pub fn Warmup.remove_mailing(edit self, removed: Mailing) {
  claim identical(self, Warmup { ..old self, mailings: @mailings })
  claim @mailings == (old @mailings).filter(it => it != removed)

  @mailings.retain(it => it != removed)
}
