// Everything that's known about one move from an old address to a new one.
import json { Json }
import time { Date }
import unicode
import ./bookkeeping
import ./calendar { Break, Weekdays, every_weekday, weekday_of }
import ./dates { day_after }
import ./entry { Figures, LateReport, Volume }
import ./history { History }
import ./policy { Policy }
import ./provider { Provider }

// A special mailing has its own total, and goes whatever the weekdays and breaks say.
pub data Mailing { date: Date, total: Volume }

pub data Warmup {
  new_address: Text,
  old_address: Text,
  started: Date,
  providers: List<Provider>,
  policy: Policy = Policy {},
  weekdays: Weekdays = every_weekday,
  breaks: List<Break> = [],
  mailings: List<Mailing> = [],
  is_example: Bool = false,
} where not providers.is_empty() and have_own_names(providers)

pub Warmup is Json

// A provider is known by its name.
fn have_own_names(providers: [Provider]) -> Bool {
  Set.of(providers.map(it => it.name)).size == providers.size
}

// The settings are the same, and so are the providers, apart from what's logged for them.
pub spec fn differ_only_in_histories(before: Warmup, after: Warmup) -> Bool {
  identical(after, Warmup { ..before, providers: after.providers })
    and after.providers.size == before.providers.size
    and every i, was in before.providers {
      identical(after.providers[i], Provider { ..was, history: after.providers[i].history })
    }
}

// One provider's part of a day's log. `figures` is none if nothing was sent to it.
pub data Line { provider: Text, figures: Figures? }

pub type Refusal = no_such_provider | name_taken | last_provider

pub fn Warmup.provider(self, name: Str) -> Provider? {
  @providers.first_where(it => it.name == name)
}

fn Warmup.position_of(self, name: Str) -> Size {
  @providers.find_where(it => it.name == name) else fail Refusal.no_such_provider
}

pub fn Warmup.usual_total(self) -> Int { @providers.sum(it => Int(it.daily_total)) }

pub fn Warmup.total_on(self, date: Date) -> Int {
  claim if every mailing in @mailings { mailing.date != date } {
    result == @providers.sum(it => Int(it.daily_total))
  } else {
    any mailing in @mailings { mailing.date == date and mailing.total == result }
  }

  mailing = @mailings.first_where(it => it.date == date) else return @usual_total()
  mailing.total
}

// This restates the code on purpose.
pub spec fn is_sending_day(warmup: Warmup, date: Date) -> Bool {
  is_usual = any weekday in warmup.weekdays { Int(weekday) + 1 == date.weekday() }
  is_outside_breaks = every it in warmup.breaks { date < it.first or it.last < date }
  (is_usual and is_outside_breaks) or any mailing in warmup.mailings { mailing.date == date }
}

// Whether `date` is the first sending day that's at least `wait` days after `from`.
pub spec fn is_first_sending_day(warmup: Warmup, from: Date, wait: Int, date: Date) -> Bool {
  time.days_between(from, date) >= wait and is_sending_day(warmup, date) and every other: Date {
    if time.days_between(from, other) >= wait and other < date { not is_sending_day(warmup, other) }
  }
}

// Whether mail would go on a day that had no special mailing.
pub fn Warmup.usually_sends_on(self, date: Date) -> Bool {
  @weekdays.has(weekday_of(date)) and not @breaks.any(it => it.has(date))
}

// This ends because there's always a weekday, and every break has an end.
pub fn Warmup.first_sending_day(self, from: Date) -> Date {
  claim is_first_sending_day(self, from, 0, result)

  var date = from
  while not (@usually_sends_on(date) or @mailings.any(it => it.date == date)) {
    invariant date >= from and every other: Date {
      if from <= other < date { not is_sending_day(self, other) }
    }

    date = day_after(date)
  }

  date
}

pub spec fn is_logged(warmup: Warmup, date: Date) -> Bool {
  any provider in warmup.providers {
    any entry in provider.history.entries { entry.date == date }
  }
}

pub spec fn is_after_the_log(warmup: Warmup, date: Date) -> Bool {
  every provider in warmup.providers {
    every entry in provider.history.entries { entry.date < date }
  }
}

spec fn has_a_future_day(warmup: Warmup, today: Date) -> Bool {
  any provider in warmup.providers {
    any entry in provider.history.entries { time.days_between(today, entry.date) > 1 }
  }
}

// Every day on which something was sent, oldest first.
pub fn Warmup.logged_dates(self) -> List<Date> {
  claim every date: Date { result.has(date) == is_logged(self, date) }
  claim every later in 0..result.size {
    every earlier in 0..later { result[earlier] < result[later] }
  }

  dates = @providers.flat_map(it => it.history.entries.map(entry => entry.date))
  prove every date in dates { is_logged(self, date) }
  Set.of(dates).keys().sorted()
}

// The logged days that are later than tomorrow, oldest first. A teammate's time zone may be a day
// ahead, but these can only come of a wrong clock.
pub fn Warmup.future_dates(self, today: Date) -> List<Date> {
  claim every date: Date {
    result.has(date) == (is_logged(self, date) and time.days_between(today, date) > 1)
  }

  claim every later in 0..result.size {
    every earlier in 0..later { result[earlier] < result[later] }
  }

  @logged_dates().filter(date => date > day_after(today))
}

// The day after the log, whether or not mail goes then.
pub fn Warmup.first_unlogged(self) -> Date {
  claim is_after_the_log(self, result)
  claim if every provider in @providers { provider.history.entries.is_empty() } {
    result == @started
  } else {
    any date: Date {
      is_logged(self, date) and time.days_between(date, result) == 1
    }
  }

  day_after(@logged_dates().last() else return @started)
}

// The day that the log is waiting for.
pub fn Warmup.first_awaited(self) -> Date {
  claim is_first_sending_day(self, @first_unlogged(), 0, result)

  @first_sending_day(@first_unlogged())
}

// The warm-up as the team knew it when it sent the mail of `date`.
pub fn Warmup.before(self, date: Date) -> Warmup {
  claim differ_only_in_histories(self, result)
  claim every i, provider in @providers {
    bookkeeping.looks_back(provider.history, result.providers[i].history, date)
  }

  Warmup { ..self, providers: @providers.map(it => it.before(date)) }
}

// Complaints that are dated after tomorrow come of a clock that was ahead, and would hold the
// volume until then. But if a logged day is in the future too, it may be this clock that's wrong,
// and a date that's been changed can't be got back.
pub fn Warmup.redated_for_wrong_clock(self, today: Date) -> Warmup {
  claim if has_a_future_day(self, today) { identical(result, self) }
  claim differ_only_in_histories(self, result)
  claim has_a_future_day(self, today) or every i, provider in @providers {
    today.plus_days(1) is some(tomorrow)
      and bookkeeping.is_redated(provider.history, result.providers[i].history, tomorrow, today)
  }

  future = @future_dates(today)
  prove future.is_empty() or future.has(future[0])
  if not future.is_empty() { return self }
  @redated(day_after(today), today)
}

// A restore also redates the complaints that are dated tomorrow, as a backup from a time zone
// that's ahead can have. Today's plan would count them, but logging today wouldn't.
pub fn Warmup.redated_for_restore(self, today: Date) -> Warmup { @redated(today, today) }

// Takes the complaints that are dated after `limit` to have just come.
fn Warmup.redated(self, limit: Date, today: Date) -> Warmup {
  claim differ_only_in_histories(self, result)
  claim every i, provider in @providers {
    bookkeeping.is_redated(provider.history, result.providers[i].history, limit, today)
  }

  providers = @providers.map(it => Provider { ..it, history: it.history.redated(limit, today) })
  Warmup { ..self, providers }
}

// What a provider was allowed on a day, going by what was known then.
pub fn Warmup.allowed_on(self, provider: Provider, date: Date) -> Volume {
  claim every entry in provider.history.entries {
    if entry.date == date { result == entry.allowed }
  }

  claim if every entry in provider.history.entries { entry.date != date } {
    result == provider.before(date).allowance(date, @policy).volume
  }

  // If nothing has happened since, it's the allowance that the plan shows.
  claim if bookkeeping.is_all_before(provider.history, date) {
    result == provider.allowance(date, @policy).volume
  }

  if provider.history.on(date) is some(entry) { return entry.allowed }
  provider.before(date).allowance(date, @policy).volume
}

pub spec fn are_for_different_providers(lines: [Line]) -> Bool {
  every later in 0..lines.size {
    every earlier in 0..later { lines[earlier].provider != lines[later].provider }
  }
}

pub spec fn can_log(warmup: Warmup, date: Date, line: Line) -> Bool {
  any provider in warmup.providers {
    provider.name == line.provider and bookkeeping.can_record(provider.history, date, line.figures)
  }
}

// A provider's day is what its own line says. A provider that has no line is left alone.
pub spec fn logs(
  warmup: Warmup,
  before: Provider,
  after: Provider,
  date: Date,
  lines: [Line],
) -> Bool {
  if every line in lines { line.provider != before.name } { return identical(after, before) }
  every line in lines {
    if line.provider == before.name {
      if line.figures is some(figures) {
        allowed = warmup.allowed_on(before, date)
        bookkeeping.records(before.history, after.history, date, allowed, figures)
      } else {
        bookkeeping.removes_day(before.history, after.history, date)
      }
    }
  }
}

// Logs a day, or corrects it. If any line is refused, none is kept.
pub fn Warmup.log_day(edit self, date: Date, lines: [Line]) {
  claim if fails { identical(self, old self) }
  claim differ_only_in_histories(old self, self)
  claim if are_for_different_providers(lines) {
    succeeds == every line in lines { can_log(old self, date, line) }
  }

  claim if succeeds and are_for_different_providers(lines) {
    every i, before in old @providers { logs(old self, before, @providers[i], date, lines) }
  }

  var providers = @providers
  for at, line in lines {
    invariant if are_for_different_providers(lines) {
      every i, before in @providers { logs(self, before, providers[i], date, lines[..at]) }
    }

    edit provider = providers[@position_of(line.provider)]
    if line.figures is some(figures) {
      provider.history.record(date, @allowed_on(provider, date), figures)
    } else {
      provider.history.record_nothing(date)
    }
  }

  @providers = providers
}

pub fn Warmup.remove_day(edit self, date: Date) {
  claim differ_only_in_histories(old self, self)
  claim every i, before in old @providers {
    bookkeeping.removes_day(before.history, @providers[i].history, date)
  }

  for edit provider in @providers { provider.history.remove(date) }
}

pub fn Warmup.add_late(edit self, name: Str, sent_on: Date, report: LateReport) {
  claim succeeds == any provider in old @providers {
    provider.name == name and bookkeeping.has_room_for(provider.history, sent_on, report)
  }

  claim differ_only_in_histories(old self, self)
  claim every i, before in old @providers {
    if succeeds and before.name == name {
      bookkeeping.adds_late(before.history, @providers[i].history, sent_on, report)
    } else {
      identical(@providers[i], before)
    }
  }

  @providers[@position_of(name)].history.add_late(sent_on, report)
}

pub fn Warmup.remove_late(edit self, name: Str, sent_on: Date, report: LateReport) {
  claim differ_only_in_histories(old self, self)
  claim every i, before in old @providers {
    if before.name == name {
      bookkeeping.removes_late(before.history, @providers[i].history, sent_on, report)
    } else {
      identical(@providers[i], before)
    }
  }

  position = @providers.find_where(it => it.name == name) else return
  @providers[position].history.remove_late(sent_on, report)
}

pub fn Warmup.set_weekdays(edit self, weekdays: Weekdays) {
  claim identical(self, Warmup { ..old self, weekdays })

  @weekdays = weekdays
}

pub fn Warmup.add_break(edit self, added: Break) {
  claim identical(self, Warmup { ..old self, breaks: @breaks })
  claim @breaks == old @breaks + [added]

  @breaks.push(added)
}

// A break that was added twice goes altogether.
pub fn Warmup.remove_break(edit self, removed: Break) {
  claim identical(self, Warmup { ..old self, breaks: @breaks })
  claim @breaks == (old @breaks).filter(it => it != removed)

  @breaks.retain(it => it != removed)
}

// With a total of none, the day goes back to what the weekdays and breaks say.
pub fn Warmup.set_mailing(edit self, date: Date, total: Volume?) {
  claim identical(self, Warmup { ..old self, mailings: @mailings })
  claim @total_on(date) == if total is some(size) { Int(size) } else { @usual_total() }
  claim @mailings.filter(it => it.date != date) == (old @mailings).filter(it => it.date != date)

  @mailings.retain(it => it.date != date)
  if total is some(size) { @mailings.push(Mailing { date, total: size }) }
}

// If the day has since been given another total, that one stays.
pub fn Warmup.remove_mailing(edit self, removed: Mailing) {
  claim identical(self, Warmup { ..old self, mailings: @mailings })
  claim @mailings == (old @mailings).filter(it => it != removed)

  @mailings.retain(it => it != removed)
}

// The example becomes the team's own when it's given their new address, and then begins today.
pub fn Warmup.set_addresses(edit self, new_address: Str, old_address: Str, today: Date) {
  claim @new_address == new_address and @old_address == old_address
  claim @is_example == (old @is_example and new_address == old @new_address)

  // Made-up days never pass for real ones, and real ones are never lost.
  claim if @is_example == old @is_example {
    identical(self, Warmup { ..old self, new_address: @new_address, old_address: @old_address })
  } else {
    @started == today and every provider in @providers { provider.history.entries.is_empty() }
  }

  if @is_example and new_address != @new_address {
    for edit provider in @providers { provider.history = History() }
    @started = today
    @is_example = false
  }

  (@new_address, @old_address) = (new_address, old_address)
}

// Adds a provider, or changes the one that's called `former_name`, which keeps its history.
pub fn Warmup.put_provider(
  edit self,
  former_name: Str?,
  name: Str,
  daily_total: Volume,
  first_volume: Volume,
) {
  spec is_free = every other in old @providers {
    other.name == former_name or unicode.name_key(other.name) != unicode.name_key(name)
  }

  spec is_known = former_name is none or any it in old @providers { it.name == former_name }
  claim succeeds == (is_free and is_known)
  claim if fails { identical(self, old self) }
  claim identical(self, Warmup { ..old self, providers: @providers })
  claim if succeeds and former_name is none {
    @providers
      == old @providers + [Provider { name, daily_total, first_volume, history: History() }]
  }

  // A new name or size doesn't wipe out a provider's bad days.
  claim if succeeds and former_name is some(former) {
    @providers.size == old @providers.size and every i, before in old @providers {
      changed = Provider { name, daily_total, first_volume, history: before.history }
      @providers[i] == if before.name == former { changed } else { before }
    }
  }

  key = unicode.name_key(name)
  if @providers.any(it => it.name != former_name and unicode.name_key(it.name) == key) {
    fail Refusal.name_taken
  }

  if former_name is some(former) {
    edit provider = @providers[@position_of(former)]
    provider = Provider { name, daily_total, first_volume, history: provider.history }
  } else {
    @providers.push(Provider { name, daily_total, first_volume, history: History() })
  }
}

pub fn Warmup.remove_provider(edit self, name: Str) {
  claim succeeds == (old @providers.size > 1 and any it in old @providers { it.name == name })
  claim if fails { identical(self, old self) }
  claim identical(self, Warmup { ..old self, providers: @providers })
  claim if succeeds { @providers == (old @providers).filter(it => it.name != name) }

  position = @position_of(name)
  if @providers.size == 1 { fail Refusal.last_provider }
  _ = @providers.remove(position)
}
