// The warm-up, which is saved in the browser, and all that follows from it.
import json { Json }
import locale
import storage
import time { Date }
import ./example { example }
import ./forecast { forecast_from, next_date }
import ./warmup { Warmup }

// Until something is saved, the page shows the example.
data Saved { warmup: Warmup? = none }
Saved is Json

live store = storage.slot("warm-up", Saved {}, area: :unsent)

pub var today = local_today()

pub live warmup = @store.value.warmup else example(@today)
pub live forecast = forecast_from(@warmup, next_date(@warmup, @today))
pub live plan = @forecast.days[0]

fn local_today() -> Date {
  now = Clock.now()
  locale.local_date(now) else time.date(now)
}

// The page may well be left open from one morning to the next.
task follow_the_calendar {
  loop {
    await sleep(1m)
    @today = local_today()
  }
}
