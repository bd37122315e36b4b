// A receiving provider, such as Gmail, and the subscribers who have their mail there.
import json { Json }
import time { Date }
import ./allowance { Allowance }
import ./bookkeeping
import ./entry { Volume }
import ./history { History }
import ./policy { Policy }
import ./silence { silence_on }

// `daily_total` is how many messages it gets on a usual day, from both addresses together.
pub data Provider { name: Text, daily_total: Volume, first_volume: Volume, history: History }

pub Provider is Json

pub table Verdict | label: Str {
  start           | "Start"
  rise            | "Rise"
  hold            | "Hold"
  fall            | "Fall"
  moved           | "Moved"
}

pub fn Provider.allowance(self, date: Date, policy: Policy) -> Allowance {
  allowance.decide(@history, @first_volume, @daily_total, date, policy)
}

// The allowance's reason can't tell this, since trouble may give the reason during a silence.
pub fn Provider.is_silent(self, date: Date, policy: Policy) -> Bool {
  silence_on(@history, @first_volume, date, policy) is not none
}

pub fn Provider.before(self, date: Date) -> Provider {
  claim identical(result, Provider { ..self, history: result.history })
  claim bookkeeping.looks_back(@history, result.history, date)

  Provider { ..self, history: @history.before(date) }
}

// What an allowance amounts to, next to the last allowance and the level reached.
pub fn Provider.verdict(self, next: Allowance, policy: Policy) -> Verdict {
  last = @history.entries.last() else return :start
  if next.volume > last.allowed { return :rise }
  if next.reason is :whole_list { return :moved }
  level = @history.level_reached(policy.judged_days)
  if next.volume < min(level, @daily_total) { :fall } else { :hold }
}
