// Waiting earns nothing for a provider that's silent or over a limit. The calendar only chooses the
// day that's planned, so no calendar does either. This compares two days' allowances for one log,
// which no claim about one allowance can do.
import time { Date }
import ./allowance { decide }
import ./decision_table { after_a_cut, cut_for_gap, gap_of, judged_days, level_of }
import ./entry { Volume }
import ./history { History }
import ./policy { Policy }
import ./promises

// A judged day is over a limit, or an older one is over on complaints and has just had more.
spec fn is_over_a_limit(history: History, policy: Policy) -> Bool {
  last = history.entries.last() else return false
  any i, entry in history.entries {
    (i >= history.entries.size - policy.judged_days and promises.exceeds(entry, policy, 1, 0))
      or promises.is_bad_news(entry, last, policy)
  }
}

pub proof fn no_wait_earns_more(
  history: History,
  sooner: Date,
  later: Date,
  first_volume: Volume,
  daily_total: Volume,
  policy: Policy,
) {
  require sooner <= later
  require promises.is_long_ago(history, later, policy, 1) or is_over_a_limit(history, policy)
  claim if decide(history, first_volume, daily_total, sooner, policy) returns was {
    if decide(history, first_volume, daily_total, later, policy) returns now {
      now.volume <= was.volume
    }
  }

  last = history.entries.last() else return
  level = level_of(judged_days(history, policy), last)
  longer_gap_leaves_less(level, gap_of(history, sooner), gap_of(history, later), policy)
}

proof fn longer_gap_leaves_less(volume: Int, gap: Int, longer: Int, policy: Policy) {
  require volume >= 1 and gap <= longer
  claim cut_for_gap(volume, longer, policy) <= cut_for_gap(volume, gap, policy)

  if gap > 2 * policy.longest_gap {
    step = policy.longest_gap
    longer_gap_leaves_less(after_a_cut(volume, policy), gap - step, longer - step, policy)
  }
}
