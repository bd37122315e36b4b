// A provider that has had no mail for longer than the longest gap is silent, and its trust fades.
import time { Date }
import ./decision_table { ceiling_of, cut_for_gap, is_silent }
import ./entry { Volume }
import ./history { History }
import ./policy { Policy }

// `gap` is the days since `last_mail`, and `ceiling` is what they leave of the `level` reached.
pub data Silence { last_mail: Date, gap: Int, level: Volume, ceiling: Volume }

pub fn silence_on(history: History, first_volume: Volume, date: Date, policy: Policy) -> Silence? {
  claim (result is not none) == is_silent(history, date, policy)
  claim if result is some(silence) {
    silence.ceiling == ceiling_of(history, first_volume, date, policy)
  }

  last_mail = (try history.entries.last()).date
  gap = time.days_between(last_mail, date)
  if gap <= policy.longest_gap { return none }

  level = history.level_reached(policy.judged_days)
  lowest = min(first_volume, level)
  var volume = level, unpaid = gap
  while unpaid > 2 * policy.longest_gap and volume > lowest {
    invariant cut_for_gap(volume, unpaid, policy) == cut_for_gap(level, gap, policy)

    volume = policy.cut_from(volume)
    unpaid -= policy.longest_gap
  }

  Silence { last_mail, gap, level, ceiling: max(volume, lowest) }
}
