// What every allowance is proved to keep to. These are written from the logged numbers, and share
// no helper with the code that they judge, so that one slip can't change both.
import time { Date }
import ./entry { Entry }
import ./history { History }
import ./policy { Policy }

spec fn is_judged(history: History, policy: Policy, index: Int) -> Bool {
  index >= history.entries.size - policy.judged_days
}

spec fn all_complaints(entry: Entry) -> Int {
  entry.figures.complaints + entry.late.sum(report => report.count)
}

// Whether some rate is over `times` its limit, even with `excused` messages left out of its count.
pub spec fn exceeds(entry: Entry, policy: Policy, times: Int, excused: Int) -> Bool {
  scale = entry.figures.sent * times
  (all_complaints(entry) - excused) * 10_000 > scale * policy.complaint_limit.units
    or (entry.figures.bounced - excused) * 10_000 > scale * policy.bounce_limit.units
    or (entry.figures.delayed - excused) * 10_000 > scale * policy.delay_limit.units
}

// The volume is no more than was last allowed, and no more than was both sent and allowed on one of
// the judged days.
spec fn is_no_rise(history: History, policy: Policy, volume: Int) -> Bool {
  last = history.entries.last() else return true
  volume <= last.allowed and any i, entry in history.entries {
    is_judged(history, policy, i) and volume <= entry.figures.sent and volume <= entry.allowed
  }
}

// The volume doesn't rise if any rate of any judged day is over its limit, by however little.
pub spec fn never_rises_when_over(history: History, policy: Policy, volume: Int) -> Bool {
  every i, entry in history.entries {
    if is_judged(history, policy, i) and exceeds(entry, policy, 1, 0) {
      is_no_rise(history, policy, volume)
    }
  }
}

// The same goes for a day of any age, when a late complaint has just come and leaves it over the
// limit.
pub spec fn heeds_every_late_complaint(history: History, policy: Policy, volume: Int) -> Bool {
  last = history.entries.last() else return true
  every entry in history.entries {
    if is_bad_news(entry, last, policy) { is_no_rise(history, policy, volume) }
  }
}

pub spec fn is_bad_news(entry: Entry, last: Entry, policy: Policy) -> Bool {
  (any report in entry.late { report.arrived >= last.date })
    and all_complaints(entry) * 10_000 > entry.figures.sent * policy.complaint_limit.units
}

pub spec fn is_within_a_step(volume: Int, from: Int, policy: Policy) -> Bool {
  (volume - 1) * 100 < from * (100 + policy.rise_percent)
}

// The part of a volume that has to be earned. That's all of it, but for the last 5% of a whole
// list.
pub spec fn to_earn(volume: Int, daily_total: Int) -> Int {
  if volume == daily_total { volume - daily_total / 20 } else { volume }
}

// That part is at most one step above the last allowance, and at most one step above something that
// was both sent and allowed on a judged day.
pub spec fn never_leaps(history: History, policy: Policy, daily_total: Int, volume: Int) -> Bool {
  last = history.entries.last() else return true
  earned = to_earn(volume, daily_total)
  is_within_a_step(earned, last.allowed, policy) and any i, entry in history.entries {
    is_judged(history, policy, i)
      and is_within_a_step(earned, min(entry.figures.sent, entry.allowed), policy)
  }
}

// On the first day, it's at most the starting volume.
pub spec fn starts_gently(
  history: History,
  first_volume: Int,
  daily_total: Int,
  volume: Int,
) -> Bool {
  not history.entries.is_empty() or to_earn(volume, daily_total) <= first_volume
}

// Nobody who starts or rises has to set up a second campaign for 5% of a list or less.
pub spec fn leaves_no_sliver(history: History, daily_total: Int, volume: Int) -> Bool {
  left = daily_total - volume
  left == 0 or left * 20 > daily_total or volume <= (history.entries.last()?.allowed else 0)
}

// The allowance for small samples never excuses a day that's two messages past twice its limit.
pub spec fn falls_when_far_over(history: History, policy: Policy, volume: Int) -> Bool {
  every i, entry in history.entries {
    if is_judged(history, policy, i) and exceeds(entry, policy, 2, 2) {
      volume == 1 or volume * 100 <= entry.figures.sent * (100 - policy.cut_percent)
    }
  }
}

// Nor does a day's age excuse that many complaints, if they came after the last day was sent. The
// cut is from the day's own volume while it's judged, and from the last allowance after that.
pub spec fn falls_when_flooded(history: History, policy: Policy, volume: Int) -> Bool {
  last = history.entries.last() else return true
  every i, entry in history.entries {
    from = if is_judged(history, policy, i) { entry.figures.sent } else { last.allowed }
    every report in entry.late {
      if report.arrived > last.date
          and (report.count - 2) * 10_000 > 2 * entry.figures.sent * policy.complaint_limit.units {
        volume == 1 or volume * 100 <= from * (100 - policy.cut_percent)
      }
    }
  }
}

// What was both sent and allowed on any judged day can go again, however little was sent since, as
// far as the last allowance and the whole list.
pub spec fn keeps_what_was_earned(
  history: History,
  policy: Policy,
  daily_total: Int,
  volume: Int,
) -> Bool {
  last = history.entries.last() else return true
  every i, entry in history.entries {
    if is_judged(history, policy, i) {
      volume >= min(min(daily_total, last.allowed), min(entry.figures.sent, entry.allowed))
    }
  }
}

// Whether the complaints that have just come on one date are over a day's limit by themselves, with
// one to spare.
pub spec fn is_flooded(entry: Entry, last: Entry, policy: Policy) -> Bool {
  any report in entry.late {
    batch = entry.late.filter(it => it.arrived == report.arrived).sum(it => it.count)
    report.arrived >= last.date
      and (batch - 1) * 10_000 > entry.figures.sent * policy.complaint_limit.units
  }
}

// While every judged rate is within its limit, and no older day is flooded, none of that is taken
// away.
pub spec fn never_falls_when_within(
  history: History,
  policy: Policy,
  daily_total: Int,
  volume: Int,
) -> Bool {
  last = history.entries.last() else return true
  (any i, entry in history.entries {
    if is_judged(history, policy, i) {
      exceeds(entry, policy, 1, 0)
    } else {
      is_flooded(entry, last, policy)
    }
  }) or keeps_what_was_earned(history, policy, daily_total, volume)
}

// However bad the days were, and however many, the volume is within one cut of one of them.
pub spec fn never_collapses(
  history: History,
  policy: Policy,
  daily_total: Int,
  volume: Int,
) -> Bool {
  history.entries.is_empty() or volume == daily_total or is_within_one_cut(history, policy, volume)
}

pub spec fn is_within_one_cut(history: History, policy: Policy, volume: Int) -> Bool {
  any i, entry in history.entries {
    is_judged(history, policy, i)
      and (volume + 1) * 100 > min(entry.figures.sent, entry.allowed) * (100 - policy.cut_percent)
  }
}

// A team that uses its allowance isn't held back by trouble that's within the limits. Complaints
// have to leave room for the share that comes late.
pub spec fn rises_when_within(
  history: History,
  policy: Policy,
  daily_total: Int,
  volume: Int,
) -> Bool {
  last = history.entries.last() else return true
  is_within = every i, entry in history.entries {
    room = entry.figures.sent * policy.complaint_limit.units * (100 - policy.late_percent)
    if is_judged(history, policy, i) {
      not exceeds(entry, policy, 1, 0) and all_complaints(entry) * 10_000 * 100 <= room
    } else {
      not is_bad_news(entry, last, policy)
    }
  }

  if is_within and last.figures.sent >= last.allowed {
    volume > last.allowed or volume == daily_total
  } else {
    true
  }
}

// Whether every logged day is more than `times` the longest gap before `date`.
pub spec fn is_long_ago(history: History, date: Date, policy: Policy, times: Int) -> Bool {
  last = history.entries.last() else return false
  time.days_between(last.date, date) > times * policy.longest_gap
}

pub spec fn never_rises_when_silent(
  history: History,
  date: Date,
  policy: Policy,
  volume: Int,
) -> Bool {
  not is_long_ago(history, date, policy, 1) or is_no_rise(history, policy, volume)
}

// Silence takes nothing away until it's beyond twice the longest gap, and even then it leaves the
// first day's volume.
pub spec fn is_left_by_silence(
  history: History,
  first_volume: Int,
  date: Date,
  policy: Policy,
  volume: Int,
) -> Bool {
  is_long_ago(history, date, policy, 2) and volume >= first_volume
}

// No silence excuses any of these.
pub spec fn is_never_too_high(
  history: History,
  policy: Policy,
  daily_total: Int,
  volume: Int,
) -> Bool {
  never_rises_when_over(history, policy, volume)
    and heeds_every_late_complaint(history, policy, volume)
    and never_leaps(history, policy, daily_total, volume)
    and falls_when_far_over(history, policy, volume)
    and falls_when_flooded(history, policy, volume)
}

// The allowance that the rates call for keeps every promise, with none of a silence's exceptions.
pub spec fn keeps_all_before_silence(
  history: History,
  first_volume: Int,
  daily_total: Int,
  policy: Policy,
  volume: Int,
) -> Bool {
  volume <= daily_total
    and is_never_too_high(history, policy, daily_total, volume)
    and starts_gently(history, first_volume, daily_total, volume)
    and leaves_no_sliver(history, daily_total, volume)
    and never_falls_when_within(history, policy, daily_total, volume)
    and never_collapses(history, policy, daily_total, volume)
    and rises_when_within(history, policy, daily_total, volume)
}

pub spec fn keeps_all(
  history: History,
  first_volume: Int,
  daily_total: Int,
  date: Date,
  policy: Policy,
  volume: Int,
) -> Bool {
  volume <= daily_total
    and is_never_too_high(history, policy, daily_total, volume)
    and starts_gently(history, first_volume, daily_total, volume)
    and leaves_no_sliver(history, daily_total, volume)
    and never_rises_when_silent(history, date, policy, volume)
    and (is_left_by_silence(history, first_volume, date, policy, volume)
      or (never_falls_when_within(history, policy, daily_total, volume)
        and never_collapses(history, policy, daily_total, volume)))
    and (is_long_ago(history, date, policy, 1)
      or rises_when_within(history, policy, daily_total, volume))
}
