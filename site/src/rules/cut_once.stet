// Late complaints cut the volume once, and so does a silence. This compares one morning's log with
// the next, which no claim about one allowance can do.
import time { Date }
import ./allowance { decide }
import ./bad_news { stays_beyond_chance }
import ./decision_table {
  after_a_cut, allowed_before, calls_for_a_cut, came_on, count_of, cut_of, heeds_every_cut,
  is_a_clear_day, is_a_cut, is_flood, judged_days, limit_of,
}
import ./entry { Entry, LateReport, Volume }
import ./history { History }
import ./policy { Policy }

// `after` has one more day, which used an allowance that had fallen, and no complaint has come
// since that day's date.
spec fn follows_a_cut(before: History, after: History, day: Entry) -> Bool {
  last = before.entries.last() else return false
  after.entries == before.entries + [day]
    and day.allowed < last.allowed
    and day.figures.sent >= day.allowed
    and every entry in after.entries {
      every report in entry.late { report.arrived <= day.date }
    }
}

// Once a cut has been made, for whatever reason, only the judged days, newer complaints or a new
// silence that's long enough for a cut of its own can bring another.
pub proof fn nothing_cuts_twice(
  before: History,
  after: History,
  day: Entry,
  next: Date,
  first_volume: Volume,
  daily_total: Volume,
  policy: Policy,
) {
  require follows_a_cut(before, after, day)
  require time.days_between(day.date, next) <= 2 * policy.longest_gap
  require not calls_for_a_cut(judged_days(after, policy), policy)
  claim if decide(before, first_volume, daily_total, day.date, policy) returns was {
    if decide(after, first_volume, daily_total, next, policy) returns now {
      was.volume != day.allowed or now.volume >= was.volume
    }
  }

  earlier = decide(before, first_volume, daily_total, day.date, policy).volume
  later = decide(after, first_volume, daily_total, next, policy).volume
  if earlier != day.allowed { return }
  prove heeds_every_cut(earlier, before, policy)
  prove every i, entry in after.entries {
    every report in entry.late {
      if is_flood(after, i, report.arrived, policy) {
        after_a_cut(allowed_before(after, report.arrived), policy) >= day.allowed
      }
    }
  } by {
    flood_was_heeded(before, after, day, i, report, policy)
  }

  prove if is_a_cut(later, after, policy) { later >= day.allowed }
}

proof fn flood_was_heeded(
  before: History,
  after: History,
  day: Entry,
  index: Int,
  report: LateReport,
  policy: Policy,
) {
  require follows_a_cut(before, after, day) and heeds_every_cut(day.allowed, before, policy)
  require 0 <= index < after.entries.size and after.entries[index].late.has(report)
  claim if is_flood(after, index, report.arrived, policy) {
    after_a_cut(allowed_before(after, report.arrived), policy) >= day.allowed
  }

  if not is_flood(after, index, report.arrived, policy) { return }
  (entry, size) = (after.entries[index], before.entries.size)
  prove after.entries[size] == day and report.arrived == day.date and entry == before.entries[index]
  prove allowed_before(before, day.date) == before.entries[size - 1].allowed
  if index < size - policy.judged_days {
    prove is_flood(before, index, day.date, policy)
  } else {
    // The day was still judged that morning, and so was cut from its own volume.
    prove came_on(entry, day.date) <= count_of(entry, :complaints)

    // If one date's complaints are clearly over, so are all of the day's.
    stays_beyond_chance(
      came_on(entry, day.date),
      count_of(entry, :complaints),
      entry.figures.sent,
      limit_of(policy, :complaints),
    )

    // This step isn't needed, but it's the heart of the argument.
    prove is_a_clear_day(entry, policy) and judged_days(before, policy).has(entry)
    prove day.allowed <= cut_of(entry, policy)
  }
}
