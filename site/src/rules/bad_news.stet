// Bad news never earns a provider more mail. This compares two logs, which no claim about one
// allowance can do.
import time { Date }
import ./allowance { decide }
import ./decision_table {
  allowed_before, are_clearly_over_together, calls_for_a_cut, calls_for_a_hold, came_on, count_of,
  cut_of, has_a_flood, heeds_every_cut, is_a_clear_day, is_beyond_chance, is_day_to_cut_from,
  is_flood, is_followed, is_over_together_at, judged_days, level_of, limit_of, risen, up_to,
  volume_of,
}
import ./entry { Entry, LateReport, Signal, Volume }
import ./history { History }
import ./policy { Policy }

// It's the same day's mail, with as much trouble of every kind, or more. No late complaint has
// moved to another date.
spec fn is_as_bad(before: Entry, after: Entry) -> Bool {
  after.date == before.date
    and after.allowed == before.allowed
    and after.figures.sent == before.figures.sent
    and after.figures.delayed >= before.figures.delayed
    and after.figures.bounced >= before.figures.bounced
    and after.figures.complaints >= before.figures.complaints
    and after.late.sum(it => it.count) >= before.late.sum(it => it.count)
    and every report in before.late {
      after.late.has(report) and came_on(after, report.arrived) >= came_on(before, report.arrived)
    }
}

spec fn are_as_bad(before: [Entry], after: [Entry]) -> Bool {
  after.size == before.size and every i, was in before { is_as_bad(was, after[i]) }
}

pub proof fn more_trouble_never_earns_more(
  before: History,
  after: History,
  first_volume: Volume,
  daily_total: Volume,
  date: Date,
  policy: Policy,
) {
  require are_as_bad(before.entries, after.entries)
  claim if decide(before, first_volume, daily_total, date, policy) returns was {
    if decide(after, first_volume, daily_total, date, policy) returns now {
      now.volume <= was.volume
    }
  }

  earlier = decide(before, first_volume, daily_total, date, policy).volume
  later = decide(after, first_volume, daily_total, date, policy).volume
  table_gives_no_more(before, after, first_volume, daily_total, date, policy, earlier, later)
}

// Every cut and hold that was called for still is, and a rise doesn't depend on the trouble.
proof fn table_gives_no_more(
  before: History,
  after: History,
  first_volume: Int,
  daily_total: Int,
  date: Date,
  policy: Policy,
  was: Int,
  now: Int,
) {
  require are_as_bad(before.entries, after.entries)
  require is_followed(before, first_volume, daily_total, date, policy, was)
  require is_followed(after, first_volume, daily_total, date, policy, now)
  claim now <= was

  last = before.entries.last() else return
  (judged, worse) = (judged_days(before, policy), judged_days(after, policy))
  prove is_as_bad(last, after.entries[after.entries.size - 1])
  cuts_stay(judged, worse, policy)
  floods_stay(before, after, policy)
  holds_stay(before, after, last.date, date, policy)
  rises_match(judged, worse, last, policy)
}

proof fn cuts_stay(before: [Entry], after: [Entry], policy: Policy) {
  require are_as_bad(before, after)
  claim if calls_for_a_cut(before, policy) { calls_for_a_cut(after, policy) }
  claim every i, day in before {
    cut_of(after[i], policy) == cut_of(day, policy)
      and if is_day_to_cut_from(day, before, policy) {
        is_day_to_cut_from(after[i], after, policy)
      } else {
        true
      }
  }

  prove every i, day in before {
    if is_a_clear_day(day, policy) { is_a_clear_day(after[i], policy) }
  } by {
    stays_clear(day, after[i], policy)
  }

  prove every signal: Signal {
    if are_clearly_over_together(before, signal, policy) {
      are_clearly_over_together(after, signal, policy)
    }
  } by {
    stays_over_together(before, after, signal, policy)
  }

  prove every day in before {
    every signal: Signal {
      if is_over_together_at(volume_of(day), before, signal, policy) {
        is_over_together_at(volume_of(day), after, signal, policy)
      }
    }
  } by {
    // The same lemma serves for each of the three signals.
    stays_over_together_at(volume_of(day), before, after, :complaints, policy)
    stays_over_together_at(volume_of(day), before, after, :bounced, policy)
    stays_over_together_at(volume_of(day), before, after, :delayed, policy)
  }
}

proof fn stays_clear(before: Entry, after: Entry, policy: Policy) {
  require is_as_bad(before, after)
  claim if is_a_clear_day(before, policy) { is_a_clear_day(after, policy) }
}

proof fn stays_over_together(before: [Entry], after: [Entry], signal: Signal, policy: Policy) {
  require are_as_bad(before, after)
  claim if are_clearly_over_together(before, signal, policy) {
    are_clearly_over_together(after, signal, policy)
  }

  totals_grow(before, after, signal)
}

proof fn stays_over_together_at(
  volume: Int,
  before: [Entry],
  after: [Entry],
  signal: Signal,
  policy: Policy,
) {
  require are_as_bad(before, after)
  claim if is_over_together_at(volume, before, signal, policy) {
    is_over_together_at(volume, after, signal, policy)
  }

  stays_over_together(before, after, signal, policy)
  totals_grow_up_to(volume, before, after, signal)
}

spec fn add_up_as_badly(before: [Entry], after: [Entry], signal: Signal) -> Bool {
  after.sum(day => count_of(day, signal)) >= before.sum(day => count_of(day, signal))
    and after.sum(day => Int(day.figures.sent)) == before.sum(day => Int(day.figures.sent))
}

proof fn totals_grow(before: [Entry], after: [Entry], signal: Signal) {
  require are_as_bad(before, after)
  claim add_up_as_badly(before, after, signal)

  if before.size > 0 {
    totals_grow(before[..before.size - 1], after[..after.size - 1], signal)
  }
}

proof fn totals_grow_up_to(volume: Int, before: [Entry], after: [Entry], signal: Signal) {
  require are_as_bad(before, after)
  claim add_up_as_badly(up_to(volume, before), up_to(volume, after), signal)

  if before.size > 0 {
    totals_grow_up_to(volume, before[..before.size - 1], after[..after.size - 1], signal)
  }
}

proof fn floods_stay(before: History, after: History, policy: Policy) {
  require are_as_bad(before.entries, after.entries)
  claim if has_a_flood(before, policy) { has_a_flood(after, policy) }
  claim every volume: Int {
    if heeds_every_cut(volume, after, policy) { heeds_every_cut(volume, before, policy) }
  }

  cuts_stay(judged_days(before, policy), judged_days(after, policy), policy)
  prove every i, entry in before.entries {
    every report in entry.late {
      if is_flood(before, i, report.arrived, policy) {
        after.entries[i].late.has(report)
          and is_flood(after, i, report.arrived, policy)
          and allowed_before(after, report.arrived) == allowed_before(before, report.arrived)
      }
    }
  } by {
    flood_stays(before, after, i, report, policy)
  }
}

proof fn flood_stays(
  before: History,
  after: History,
  index: Int,
  report: LateReport,
  policy: Policy,
) {
  require are_as_bad(before.entries, after.entries)
  require 0 <= index < before.entries.size and before.entries[index].late.has(report)
  claim allowed_before(after, report.arrived) == allowed_before(before, report.arrived)
  claim if is_flood(before, index, report.arrived, policy) {
    is_flood(after, index, report.arrived, policy)
  }

  (was, now) = (before.entries[index], after.entries[index])
  prove is_as_bad(was, now)
  prove cut_of(now, policy) == cut_of(was, policy)
  stays_beyond_chance(
    came_on(was, report.arrived),
    came_on(now, report.arrived),
    was.figures.sent,
    limit_of(policy, :complaints),
  )
}

pub proof fn stays_beyond_chance(count: Int, more: Int, sent: Int, limit: Int) {
  require more >= count
  claim if is_beyond_chance(count, sent, limit) { is_beyond_chance(more, sent, limit) }
}

proof fn holds_stay(before: History, after: History, latest: Date, date: Date, policy: Policy) {
  require are_as_bad(before.entries, after.entries)
  claim if calls_for_a_hold(before, latest, date, policy) {
    calls_for_a_hold(after, latest, date, policy)
  }
}

proof fn rises_match(before: [Entry], after: [Entry], last: Entry, policy: Policy) {
  require are_as_bad(before, after) and before.has(last)

  spec level = level_of(before, last)
  claim level_of(after, last) == level
  claim risen(after, level, policy) == risen(before, level, policy)
  claim risen(before, level, policy) >= level

  totals_grow(before, after, :complaints)
}
