import time { Date }
import ./entry { Figures }
import ./history { History }

pub fn january(day: Int) -> Date { Date.of(2027, 1, day) else panic("January has no such day") }

// One entry a day from January 1, on each of which just the allowance was sent.
pub fn history_of(days: [Figures]) -> History {
  var history = History()
  for i, figures in days { history.record(january(i + 1), figures.sent, figures) }
  history
}
