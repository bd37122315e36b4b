// The tables in README.md, "How it decides", which fix each allowance from below as well as from
// above. They're written from the logged numbers, and share no helper with the code that they
// judge.
import time { Date }
import ./entry { Entry, Signal }
import ./history { History }
import ./policy { Policy }
import ./provider { Verdict }

pub spec fn count_of(entry: Entry, signal: Signal) -> Int {
  match signal {
    :complaints => entry.figures.complaints + entry.late.sum(report => report.count)
    :bounced => entry.figures.bounced
    :delayed => entry.figures.delayed
  }
}

// A limit here is a number of messages in every 10,000.
pub spec fn limit_of(policy: Policy, signal: Signal) -> Int {
  match signal {
    :complaints => policy.complaint_limit.units
    :bounced => policy.bounce_limit.units
    :delayed => policy.delay_limit.units
  }
}

pub spec fn is_over(entry: Entry, signal: Signal, policy: Policy) -> Bool {
  count_of(entry, signal) * 10_000 > entry.figures.sent * limit_of(policy, signal)
}

// Whether count > e + 2√e + 1, where e is the count that's expected right at the limit.
pub spec fn is_beyond_chance(count: Int, sent: Int, limit: Int) -> Bool {
  excess = (count - 1) * 10_000 - sent * limit
  excess > 0 and excess * excess > 4 * (sent * limit) * 10_000
}

pub spec fn is_clearly_over(entry: Entry, signal: Signal, policy: Policy) -> Bool {
  is_beyond_chance(count_of(entry, signal), entry.figures.sent, limit_of(policy, signal))
}

// The percentage of a day's complaints that are still to come, `age` days after it.
pub spec fn still_to_come(late_percent: Int, age: Int) -> Int {
  require 0 <= late_percent <= 100
  claim 0 <= result <= late_percent

  if age <= 0 { late_percent } else { still_to_come(late_percent, age - 1) * late_percent / 100 }
}

// The share that's still to come shrinks up to the day before `date`.
pub spec fn is_heading_over(entry: Entry, date: Date, policy: Policy) -> Bool {
  arrived = 100 - still_to_come(policy.late_percent, time.days_between(entry.date, date) - 1)
  count_of(entry, :complaints) * 10_000 * 100
    > entry.figures.sent * limit_of(policy, :complaints) * arrived
}

pub spec fn judged_days(history: History, policy: Policy) -> [Entry] {
  history.entries[max(0, history.entries.size - policy.judged_days)..]
}

// A day's volume is what was both sent and allowed.
pub spec fn volume_of(entry: Entry) -> Int { min(entry.figures.sent, entry.allowed) }

// The level reached is the last allowance, or the largest volume of a judged day if that's less.
pub spec fn level_of(judged: [Entry], last: Entry) -> Int {
  min(last.allowed, judged.map(entry => volume_of(entry)).max() else 0)
}

pub spec fn after_a_cut(volume: Int, policy: Policy) -> Int {
  max(1, volume * (100 - policy.cut_percent) / 100)
}

pub spec fn cut_of(entry: Entry, policy: Policy) -> Int { after_a_cut(volume_of(entry), policy) }

pub spec fn is_a_clear_day(entry: Entry, policy: Policy) -> Bool {
  any signal: Signal { is_clearly_over(entry, signal, policy) }
}

pub spec fn are_clearly_over_together(judged: [Entry], signal: Signal, policy: Policy) -> Bool {
  count = judged.sum(entry => count_of(entry, signal))
  is_beyond_chance(count, judged.sum(entry => Int(entry.figures.sent)), limit_of(policy, signal))
}

// Days that are each within a limit are within it together.
pub proof fn within_together(judged: [Entry], signal: Signal, policy: Policy) {
  claim if every entry in judged { not is_over(entry, signal, policy) } {
    judged.sum(entry => count_of(entry, signal)) * 10_000
      <= judged.sum(entry => Int(entry.figures.sent)) * limit_of(policy, signal)
  }

  if judged.size > 0 { within_together(judged[..judged.size - 1], signal, policy) }
}

pub spec fn up_to(volume: Int, judged: [Entry]) -> [Entry] {
  judged.filter(entry => volume_of(entry) <= volume)
}

// Whether a rate is clearly over when the days are added up, and still is without those that are
// larger than `volume`.
pub spec fn is_over_together_at(
  volume: Int,
  judged: [Entry],
  signal: Signal,
  policy: Policy,
) -> Bool {
  are_clearly_over_together(judged, signal, policy)
    and are_clearly_over_together(up_to(volume, judged), signal, policy)
}

// Whether one of the table's first two rows fits.
pub spec fn calls_for_a_cut(judged: [Entry], policy: Policy) -> Bool {
  (any entry in judged { is_a_clear_day(entry, policy) })
    or (any signal: Signal { are_clearly_over_together(judged, signal, policy) })
}

// Whether one of those rows asks for a cut from this day's volume.
pub spec fn is_day_to_cut_from(day: Entry, judged: [Entry], policy: Policy) -> Bool {
  is_a_clear_day(day, policy)
    or any signal: Signal { is_over_together_at(volume_of(day), judged, signal, policy) }
}

// Of all the cuts that they ask for, this is the deepest.
pub spec fn is_deepest_cut(volume: Int, judged: [Entry], policy: Policy) -> Bool {
  (any day in judged {
    is_day_to_cut_from(day, judged, policy) and volume == cut_of(day, policy)
  })
    and every day in judged {
      if is_day_to_cut_from(day, judged, policy) { volume <= cut_of(day, policy) }
    }
}

// The late complaints about this day that came on that date.
pub spec fn came_on(entry: Entry, date: Date) -> Int {
  entry.late.filter(report => report.arrived == date).sum(report => report.count)
}

pub spec fn allowed_before(history: History, date: Date) -> Int {
  history.entries.last_where(day => day.date < date)?.allowed else 0
}

// Whether a day was still judged on that date, whose allowance then fell by that day's cut or more.
spec fn has_had_its_cut(history: History, index: Int, date: Date, policy: Policy) -> Bool {
  require 0 <= index < history.entries.size

  any i, day in history.entries {
    day.date == date
      and index >= i - policy.judged_days
      and day.allowed < allowed_before(history, date)
      and day.allowed <= cut_of(history.entries[index], policy)
  }
}

// Whether the table's third row fits the complaints about one day that came on one date.
pub spec fn is_flood(history: History, index: Int, arrived: Date, policy: Policy) -> Bool {
  if not (0 <= index < history.entries.size - policy.judged_days) { return false }
  entry = history.entries[index]
  (every day in history.entries { day.date <= arrived })
    and is_beyond_chance(came_on(entry, arrived), entry.figures.sent, limit_of(policy, :complaints))
    and not has_had_its_cut(history, index, arrived, policy)
}

pub spec fn has_a_flood(history: History, policy: Policy) -> Bool {
  opaque

  any i, entry in history.entries {
    any report in entry.late { is_flood(history, i, report.arrived, policy) }
  }
}

// Whether one of the first three rows asks for just this volume.
pub spec fn is_a_cut(volume: Int, history: History, policy: Policy) -> Bool {
  opaque

  is_deepest_cut(volume, judged_days(history, policy), policy) or any i, entry in history.entries {
    any report in entry.late {
      is_flood(history, i, report.arrived, policy)
        and volume == after_a_cut(allowed_before(history, report.arrived), policy)
    }
  }
}

// Whether none of them asks for less.
pub spec fn heeds_every_cut(volume: Int, history: History, policy: Policy) -> Bool {
  opaque

  judged = judged_days(history, policy)
  (every day in judged {
    if is_day_to_cut_from(day, judged, policy) { volume <= cut_of(day, policy) }
  })
    and every i, entry in history.entries {
      every report in entry.late {
        if is_flood(history, i, report.arrived, policy) {
          volume <= after_a_cut(allowed_before(history, report.arrived), policy)
        }
      }
    }
}

// Whether one of the table's next three rows fits. `latest` is the last day logged.
pub spec fn calls_for_a_hold(history: History, latest: Date, date: Date, policy: Policy) -> Bool {
  judged = judged_days(history, policy)
  (any entry in judged {
    any signal: Signal { is_over(entry, signal, policy) }
  })
    or (any entry in history.entries {
      is_over(entry, :complaints, policy) and any report in entry.late { report.arrived >= latest }
    })
    or (any entry in judged { is_heading_over(entry, date, policy) })
}

// The step that the table's last two rows give. A sample is too small if one bad message in it
// would be over some limit.
pub spec fn step_percent(judged: [Entry], policy: Policy) -> Int {
  sent = judged.sum(entry => Int(entry.figures.sent))
  is_small = any signal: Signal { 10_000 > sent * limit_of(policy, signal) }
  if is_small { policy.rise_percent / 2 } else { policy.rise_percent }
}

pub spec fn risen(judged: [Entry], level: Int, policy: Policy) -> Int {
  (level * (100 + step_percent(judged, policy))).ceil_div(100)
}

// A start or a step that comes to 95% of the list or more takes all of it.
pub spec fn finished(volume: Int, daily_total: Int) -> Int {
  if volume * 20 >= daily_total * 19 { daily_total } else { volume }
}

// How far finishing the list takes the allowance past the starting volume or the step.
pub spec fn added_to(
  history: History,
  first_volume: Int,
  daily_total: Int,
  date: Date,
  policy: Policy,
) -> Int {
  last =
    history.entries.last() else return max(0, finished(first_volume, daily_total) - first_volume)
  if not is_untroubled(history, date, policy) { return 0 }
  judged = judged_days(history, policy)
  step = risen(judged, level_of(judged, last), policy)
  max(0, finished(step, daily_total) - step)
}

// The first row that fits decides.
pub spec fn is_before_silence(
  history: History,
  first_volume: Int,
  daily_total: Int,
  date: Date,
  policy: Policy,
  volume: Int,
) -> Bool {
  last = history.entries.last() else return volume == finished(first_volume, daily_total)
  judged = judged_days(history, policy)
  held = min(level_of(judged, last), daily_total)
  if calls_for_a_cut(judged, policy) or has_a_flood(history, policy) {
    return volume <= held
      and heeds_every_cut(volume, history, policy)
      and (volume == held or is_a_cut(volume, history, policy))
  }

  if calls_for_a_hold(history, last.date, date, policy) { return volume == held }
  volume == finished(risen(judged, level_of(judged, last), policy), daily_total)
}

// With nothing logged, there's no gap.
pub spec fn gap_of(history: History, date: Date) -> Int {
  last = history.entries.last() else return 0
  time.days_between(last.date, date)
}

pub spec fn is_silent(history: History, date: Date, policy: Policy) -> Bool {
  gap_of(history, date) > policy.longest_gap
}

// There's one cut beyond twice the longest gap, another beyond three times, and so on.
pub spec fn cut_for_gap(volume: Int, gap: Int, policy: Policy) -> Int {
  require volume >= 1
  claim 1 <= result <= volume

  if gap <= 2 * policy.longest_gap { return volume }
  cut_for_gap(after_a_cut(volume, policy), gap - policy.longest_gap, policy)
}

// The most that a silent provider may have.
pub spec fn ceiling_of(history: History, first_volume: Int, date: Date, policy: Policy) -> Int {
  last = history.entries.last() else return first_volume
  level = level_of(judged_days(history, policy), last)
  max(cut_for_gap(level, gap_of(history, date), policy), min(first_volume, level))
}

// A silent provider has the lower of its ceiling and its allowance before silence, which is never
// below the level reached unless it's cut.
pub spec fn is_followed(
  history: History,
  first_volume: Int,
  daily_total: Int,
  date: Date,
  policy: Policy,
  volume: Int,
) -> Bool {
  if not is_silent(history, date, policy) {
    return is_before_silence(history, first_volume, daily_total, date, policy, volume)
  }

  most = min(ceiling_of(history, first_volume, date, policy), daily_total)
  if calls_for_a_cut(judged_days(history, policy), policy) or has_a_flood(history, policy) {
    return volume <= most
      and heeds_every_cut(volume, history, policy)
      and (volume == most or is_a_cut(volume, history, policy))
  }

  volume == most
}

pub spec fn is_all_well(history: History, date: Date, policy: Policy) -> Bool {
  is_untroubled(history, date, policy) and not is_silent(history, date, policy)
}

// Whether one of the first table's last two rows fits.
pub spec fn is_untroubled(history: History, date: Date, policy: Policy) -> Bool {
  last = history.entries.last() else return false
  not calls_for_a_cut(judged_days(history, policy), policy)
    and not has_a_flood(history, policy)
    and not calls_for_a_hold(history, last.date, date, policy)
}

// Rise is measured from the last allowance, and Fall from the level reached. A provider has only
// moved if all is well.
pub spec fn label_for(
  history: History,
  daily_total: Int,
  date: Date,
  policy: Policy,
  volume: Int,
) -> Verdict {
  last = history.entries.last() else return :start
  if volume > last.allowed { return :rise }
  if volume < min(level_of(judged_days(history, policy), last), daily_total) { return :fall }
  if volume == daily_total and is_all_well(history, date, policy) { :moved } else { :hold }
}
