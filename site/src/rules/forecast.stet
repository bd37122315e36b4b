// Works out when the move will end, by playing the real rules forward over days that are all clean.
import time { Date }
import ./dates { day_after }
import ./entry { Figures, Volume }
import ./history { History }
import ./plan { Plan, plan_for }
import ./provider { Provider }
import ./warmup { Line, Warmup, differ_only_in_histories, is_after_the_log, is_first_sending_day }

// `finish` is the day from which a provider's whole list is allowed on the new address.
pub data Outlook { provider: Text, finish: Date, next_rise: Date? }

// `days` begins with the next plan, and ends with the first that allows every whole list.
pub data Forecast { days: List<Plan>, outlooks: List<Outlook>, finish: Date }

// The day to plan for, which is the first sending day that's neither logged nor past.
pub fn next_date(warmup: Warmup, today: Date) -> Date {
  claim result >= today and is_after_the_log(warmup, result)
  claim is_first_sending_day(warmup, max(today, warmup.first_unlogged()), 0, result)

  warmup.first_sending_day(max(today, warmup.first_unlogged()))
}

spec fn allows_every_list(warmup: Warmup, plan: Plan) -> Bool {
  plan.shares.size == warmup.providers.size and every i, provider in warmup.providers {
    plan.shares[i].allowance.volume >= provider.daily_total
  }
}

// The days begin with `start`. Every other is a sending day, and none of those is skipped.
spec fn follows_the_calendar(warmup: Warmup, start: Date, days: [Plan]) -> Bool {
  every i, plan in days {
    if i == 0 {
      plan.date == start
    } else {
      is_first_sending_day(warmup, days[i - 1].date, 1, plan.date)
    }
  }
}

// There's a plan for each sending day from `start`, and only the last allows every whole list.
pub spec fn runs_to_the_end(warmup: Warmup, start: Date, days: [Plan]) -> Bool {
  not days.is_empty() and follows_the_calendar(warmup, start, days) and every i, plan in days {
    plan.shares.size == warmup.providers.size
      and allows_every_list(warmup, plan) == (i == days.size - 1)
  }
}

pub fn forecast_from(warmup: Warmup, start: Date) -> Forecast {
  // This is the plan that the page shows, so all that's proved of `plan_for` holds for it.
  claim result.days.first() == plan_for(warmup, start)
  claim runs_to_the_end(warmup, start, result.days)

  // A move that isn't over yet is complete on the forecast's last day.
  claim if result.days.size > 1 and is_after_the_log(warmup, start) {
    result.days.last()?.date == result.finish
  }

  days = clean_days(warmup, start)
  outlooks = List.filled_by(warmup.providers.size, i => outlook(warmup.providers[i], i, days))
  finish = outlooks.map(it => it.finish).max() else panic("a warm-up has a provider")
  proof if days.size > 1 and is_after_the_log(warmup, start) {
    (eve, last) = (days[days.size - 2], days[days.size - 1])
    prove every plan in days { start <= plan.date <= last.date }
    prove every it in outlooks { it.finish <= last.date }
    prove not allows_every_list(warmup, eve) and allows_every_list(warmup, last)
    prove every i, provider in warmup.providers {
      if eve.shares[i].allowance.volume < provider.daily_total { outlooks[i].finish == last.date }
    }
  }

  Forecast { days, outlooks, finish }
}

// When the move would have ended if the first day, and every usual sending day since, had been
// clean.
pub fn flawless_finish(warmup: Warmup) -> Date? {
  first = try warmup.logged_dates().first()
  providers = warmup.providers.map(it => Provider { ..it, history: History() })
  forecast_from(Warmup { ..warmup, providers, mailings: [] }, first).finish
}

// This ends because clean days push the bad ones out of those that are judged, and then each rises.
fn clean_days(warmup: Warmup, start: Date) -> List<Plan> {
  claim result.first() == plan_for(warmup, start)
  claim runs_to_the_end(warmup, start, result)

  var imagined = copy warmup, date = start, days = List<Plan>()
  loop {
    invariant differ_only_in_histories(warmup, imagined)
    invariant follows_the_calendar(warmup, start, days)
    invariant if days.last() is some(eve) {
      is_first_sending_day(warmup, eve.date, 1, date)
    } else {
      date == start
    }

    invariant every earlier in days {
      earlier.shares.size == warmup.providers.size and not allows_every_list(warmup, earlier)
    }

    plan = plan_for(imagined, date)
    days.push(plan)
    if allows_everything(plan, warmup) { return days }
    imagined.log_day(date, clean_lines(plan)) catch _ {
      panic("a clean day that's new can always be logged")
    }

    date = warmup.first_sending_day(day_after(date))
  }
}

fn allows_everything(plan: Plan, warmup: Warmup) -> Bool {
  for i, provider in warmup.providers {
    if plan.shares[i].allowance.volume < provider.daily_total { return false }
  }

  true
}

fn clean_lines(plan: Plan) -> List<Line> {
  plan.shares.map(share => Line {
    provider: share.provider,
    figures: Volume.of(share.on_new).map(sent => Figures { sent }),
  })
}

fn outlook(provider: Provider, position: Size, days: [Plan]) -> Outlook {
  proved require every plan in days { position < plan.shares.size }
  claim (any entry in provider.history.entries { entry.date == result.finish })
    or (any plan in days { plan.date == result.finish })
  claim every i in 1..days.size {
    is_last_short = days[i - 1].shares[position].allowance.volume < provider.daily_total
      and every later in days[i..] {
        later.shares[position].allowance.volume >= provider.daily_total
      }

    if is_last_short { result.finish == days[i].date }
  }

  past = provider.history.entries.map(entry => (entry.date, entry.allowed))
  future = days.map(plan => (plan.date, plan.shares[position].allowance.volume))
  timeline = past + future
  last_short = timeline.find_last_where(((_, allowed)) => allowed < provider.daily_total)
  first_whole = last_short.map(i => i + 1) else 0
  Outlook {
    provider: provider.name,
    finish: timeline[first_whole].0,
    next_rise: days.first_where(plan => plan.shares[position].verdict == :rise)?.date,
  }
}
