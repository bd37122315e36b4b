import time { Date }
import ./entry { Figures, Volume }
import ./history { History }
import ./provider { Provider }
import ./warmup { Warmup }

pub fn january(day: Int) -> Date { Date.of(2027, 1, day) else panic("January has no such day") }

// One entry a day from January 1, on each of which just the allowance was sent.
pub fn history_of(days: [Figures]) -> History {
  var history = History()
  for i, figures in days { history.record(january(i + 1), figures.sent, figures) }
  history
}

pub fn provider_of(name: Str, daily_total: Volume, days: [Figures] = []) -> Provider {
  Provider { name, daily_total, first_volume: 1000, history: history_of(days) }
}

pub fn warmup_of(providers: List<Provider>) -> Warmup {
  Warmup {
    new_address: "news@new.example",
    old_address: "news@old.example",
    started: january(1),
    providers,
  }
}
