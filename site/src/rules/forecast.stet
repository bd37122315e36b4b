// Works out when the move will end, by playing the real rules forward over days that are all clean.
import time { Date }
import ./dates { day_after }
import ./entry { Figures, Volume }
import ./history { History }
import ./plan { Plan, plan_for }
import ./provider { Provider }
import ./warmup { Line, Warmup, is_after_the_log }

// `finish` is the day from which a provider's whole list is allowed on the new address.
pub data Outlook { provider: Text, finish: Date, next_rise: Date? }

// `days` begins with the next plan, and ends with the first that allows every whole list.
pub data Forecast { days: List<Plan>, outlooks: List<Outlook>, finish: Date }

// The day to plan for, which is the first that's neither logged nor past.
pub fn next_date(warmup: Warmup, today: Date) -> Date {
  claim result >= today and is_after_the_log(warmup, result)
  claim result == today or result == warmup.first_unlogged()

  max(today, warmup.first_unlogged())
}

pub fn forecast_from(warmup: Warmup, start: Date) -> Forecast {
  // This is the plan that the page shows, so all that's proved of `plan_for` holds for it.
  claim result.days.first() == plan_for(warmup, start)

  days = clean_days(warmup, start)
  outlooks = List.filled_by(warmup.providers.size, i => outlook(warmup.providers[i], i, days))
  finish = outlooks.map(it => it.finish).max() else panic("a warm-up has a provider")
  Forecast { days, outlooks, finish }
}

// When the move would have ended if every day since the first had been clean.
pub fn flawless_finish(warmup: Warmup) -> Date? {
  first = try warmup.logged_dates().first()
  providers = warmup.providers.map(it => Provider { ..it, history: History() })
  forecast_from(Warmup { ..warmup, providers, mailings: [] }, first).finish
}

// This ends because clean days push the bad ones out of those that are judged, and then each rises.
fn clean_days(warmup: Warmup, start: Date) -> List<Plan> {
  claim result.first() == plan_for(warmup, start)

  var imagined = copy warmup, date = start, days = List<Plan>()
  loop {
    plan = plan_for(imagined, date)
    days.push(plan)
    if allows_everything(plan, warmup) { return days }
    imagined.log_day(date, clean_lines(plan)) catch _ {
      panic("a clean day that's new can always be logged")
    }

    date = day_after(date)
  }
}

fn allows_everything(plan: Plan, warmup: Warmup) -> Bool {
  for i, provider in warmup.providers {
    if plan.shares[i].allowance.volume < provider.daily_total { return false }
  }

  true
}

fn clean_lines(plan: Plan) -> List<Line> {
  plan.shares.map(share => Line {
    provider: share.provider,
    figures: Volume.of(share.on_new).map(sent => Figures { sent }),
  })
}

fn outlook(provider: Provider, position: Size, days: [Plan]) -> Outlook {
  past = provider.history.entries.map(entry => (entry.date, entry.allowed))
  future = days.map(plan => (plan.date, plan.shares[position].allowance.volume))
  timeline = past + future
  last_short = timeline.find_last_where(((_, allowed)) => allowed < provider.daily_total)
  first_whole = last_short.map(i => i + 1) else 0
  Outlook {
    provider: provider.name,
    finish: timeline[first_whole].0,
    next_rise: days.first_where(plan => plan.shares[position].verdict == :rise)?.date,
  }
}
