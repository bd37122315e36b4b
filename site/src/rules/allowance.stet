// Decides how much the new address may send to one provider next. It's given that provider's
// history and no other, so one provider's good days can't excuse another's bad ones.
import time { Date }
import ./cuts { deepest_cut_of_all }
import ./decision_table { is_a_cut, is_all_well, is_untroubled, risen }
import ./entry { Count, Entry, Signal, Volume }
import ./flood { Flood }
import ./history { History }
import ./policy { Policy }
import ./promises
import ./rates { Sample }
import ./silence { Silence, silence_on }
import ./standing { Standing, sample_of, standing }

// The day and the rate that a decision rests on.
pub data Finding { entry: Entry, signal: Signal }

pub type Reason =
  | first_day
  | clean
  | small_sample(sent: Int, needed: Int)
  | unused(most_used: Int)
  | whole_list
  | heading_over(Finding)
  | maybe_chance(Finding)
  // The day is too old to be judged, but it has just had late complaints.
  | old_day_over(Finding)
  | clearly_over(Finding)
  // The judged days are clearly over when they're added up.
  | over_together(Finding, Sample)
  | flooded(Flood)
  | silent(Silence)

// The page words these as "Every rate is within its limit", or the like.
pub spec fn Reason.says_all_is_well(self) -> Bool {
  self is :clean | :small_sample(_, _) | :unused(_) | :whole_list
}

fn Reason.is_trouble(self) -> Bool {
  match self {
    :heading_over(_) | :maybe_chance(_) | :old_day_over(_) => true
    :clearly_over(_) | :over_together(_, _) | :flooded(_) => true
    else => false
  }
}

// `added` is the part of `volume` that's only there to finish the list.
pub data Allowance { volume: Volume, reason: Reason, added: Count = 0 }

// So small a part of a list isn't worth a second campaign on the old address.
pub const sliver_percent = 5

// `first_volume` is where the warm-up starts, and `daily_total` is where it ends. `date` is the day
// being planned or logged.
pub fn decide(
  history: History,
  first_volume: Volume,
  daily_total: Volume,
  date: Date,
  policy: Policy,
) -> Allowance {
  claim result.volume <= daily_total
  claim decision_table.is_followed(history, first_volume, daily_total, date, policy, result.volume)
  claim result.reason.says_all_is_well() == is_all_well(history, date, policy)
  claim (result.reason is :whole_list)
    == (is_all_well(history, date, policy) and result.volume == daily_total)
  claim result.added * 20 <= daily_total
  claim result.added
    == if decision_table.is_silent(history, date, policy) {
      0
    } else {
      decision_table.added_to(history, first_volume, daily_total, date, policy)
    }

  claim promises.keeps_all(history, first_volume, daily_total, date, policy, result.volume)
  claim promises.keeps_what_was_earned(history, policy, daily_total, result.volume)
    or is_a_cut(result.volume, history, policy)
    or promises.is_left_by_silence(history, first_volume, date, policy, result.volume)

  by_rates = allowance_before_silence(history, first_volume, daily_total, date, policy)
  silence = silence_on(history, first_volume, date, policy) else return by_rates

  // The lower wins, so cuts don't stack. On a tie, trouble gives the reason.
  if by_rates.volume <= silence.ceiling and by_rates.reason.is_trouble() { return by_rates }
  Allowance { volume: min(by_rates.volume, silence.ceiling), reason: :silent(silence) }
}

// The allowance that the rates call for, before any silence.
fn allowance_before_silence(
  history: History,
  first_volume: Volume,
  daily_total: Volume,
  date: Date,
  policy: Policy,
) -> Allowance {
  claim decision_table.is_before_silence(
    history, first_volume, daily_total, date, policy, result.volume,
  )
  claim result.reason.says_all_is_well() == is_untroubled(history, date, policy)
  claim (result.reason is :whole_list)
    == (is_untroubled(history, date, policy) and result.volume == daily_total)
  claim result.added == decision_table.added_to(history, first_volume, daily_total, date, policy)
  claim promises.keeps_all_before_silence(history, first_volume, daily_total, policy, result.volume)

  // Only a cut takes away what was earned, and then it takes no more than its own share.
  claim promises.keeps_what_was_earned(history, policy, daily_total, result.volume)
    or is_a_cut(result.volume, history, policy)

  judged = history.latest(policy.judged_days)
  last = judged.last() else {
    added = sliver(first_volume, daily_total)
    return Allowance { volume: min(first_volume + added, daily_total), reason: :first_day, added }
  }

  level = history.level_reached(policy.judged_days)
  steady = min(level, daily_total)
  prove promises.keeps_what_was_earned(history, policy, daily_total, steady)
  if deepest_cut_of_all(history, policy) is some(cut) {
    return Allowance { volume: min(steady, cut.volume), reason: cut.reason }
  }

  if latest_finding(judged, :over, date, policy) is some(finding) {
    return Allowance { volume: steady, reason: :maybe_chance(finding) }
  }

  if history.entries.last_where(entry => has_bad_news(entry, last.date, policy)) is some(entry) {
    return Allowance {
      volume: steady,
      reason: :old_day_over(Finding { entry, signal: :complaints }),
    }
  }

  if latest_finding(judged, :heading_over, date, policy) is some(finding) {
    return Allowance { volume: steady, reason: :heading_over(finding) }
  }

  // No judged day is over a limit, or one of the returns above would have been taken.
  prove every entry in judged { not promises.exceeds(entry, policy, 1, 0) }
  prove judged == decision_table.judged_days(history, policy)
  prove every entry in judged { not decision_table.is_heading_over(entry, date, policy) }
  prove not decision_table.calls_for_a_hold(history, last.date, date, policy)
  prove is_untroubled(history, date, policy)
  rise(judged, level, last.allowed, daily_total, policy)
}

fn latest_finding(judged: [Entry], wanted: Standing, date: Date, policy: Policy) -> Finding? {
  claim (result is none) == every entry in judged {
    every signal: Signal { standing(entry, signal, date, policy) != wanted }
  }

  for entry in reverse judged {
    for signal in Signal.all {
      if standing(entry, signal, date, policy) == wanted { return Finding { entry, signal } }
    }
  }

  none
}

// Whether a day is over the limit for complaints, and has had more since the latest mail went out.
fn has_bad_news(entry: Entry, latest: Date, policy: Policy) -> Bool {
  entry.late.any(report => report.arrived >= latest)
    and sample_of(entry, :complaints).is_over(policy.complaint_limit)
}

// A rise builds on the level reached, which was both allowed and really sent.
fn rise(
  judged: [Entry],
  level: Volume,
  last_allowed: Volume,
  daily_total: Volume,
  policy: Policy,
) -> Allowance {
  claim result.volume == decision_table.finished(risen(judged, level, policy), daily_total)
  claim result.added == max(0, result.volume - risen(judged, level, policy))
  claim promises.is_within_a_step(promises.to_earn(result.volume, daily_total), level, policy)
  claim result.reason.says_all_is_well()
  claim (result.reason is :whole_list) == (result.volume == daily_total)

  sent = judged.sum(entry => Int(entry.figures.sent))
  needed = rates.smallest_fair_sample(policy)

  percent = if sent < needed { policy.rise_percent / 2 } else { policy.rise_percent }
  volume = level + (level * percent).ceil_div(100)
  added = sliver(volume, daily_total)
  if volume + added >= daily_total {
    return Allowance { volume: daily_total, reason: :whole_list, added }
  }

  reason: Reason = if volume <= last_allowed {
    :unused(level)
  } else if sent < needed {
    :small_sample(sent, needed)
  } else {
    :clean
  }

  Allowance { volume, reason }
}

// What a volume would leave on the old address, if that's just a sliver. It's added only to a start
// or a step, since a provider that's in trouble or silent mustn't rise, and a cut is made in full.
fn sliver(volume: Int, daily_total: Volume) -> Count {
  left = daily_total - volume
  if left > 0 and left * 100 <= daily_total * sliver_percent { left } else { 0 }
}
