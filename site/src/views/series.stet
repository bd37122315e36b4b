// What the charts draw. Each bar is one day that's logged or planned.
import time { Date }
import ../rules/entry { Entry, Signal }
import ../rules/forecast { Forecast }
import ../rules/plan { Plan }
import ../rules/policy { Policy }
import ../rules/provider { Provider }
import ../rules/standing { Standing, sample_of, standing }
import ../rules/warmup { Warmup }
import ../wording { short_date, standing_text, tally }

pub type Tone = sent | planned | within | doubtful | over

// `late` is the percentage of the bar that came late.
pub data Bar {
  key date: Date,
  value: Int,
  tone: Tone,
  tip: Text,
  late: Int = 0,
  is_faded: Bool = false,
}

// `line` is the value to reach or to stay under, and `top` is the value at the chart's upper edge.
pub data Series { bars: List<Bar>, line: Int, line_label: Text, top: Int }

pub fn Series.percent(self, value: Int) -> Int { (value * 100 + @top / 2) / @top }

fn series_of(bars: List<Bar>, line: Int, line_label: Text, least_top: Int) -> Series {
  Series { bars, line, line_label, top: max(least_top, bars.map(bar => bar.value).max() else 0) }
}

fn volume_series(bars: List<Bar>, total: Int) -> Series {
  series_of(bars, total, "Whole list {total.with_commas()}", total)
}

fn volume_bar(date: Date, value: Int, tone: Tone) -> Bar {
  verb = if tone == :planned { "planned" } else { "sent" }
  Bar { date, value, tone, tip: "{short_date(date)}: {value.with_commas()} {verb}" }
}

// The forecast has no days to show once the move is over.
fn days_to_come(forecast: Forecast) -> [Plan] {
  forecast.days[..forecast.days.count(plan => plan.date <= forecast.finish)]
}

pub fn overall_volume(warmup: Warmup, forecast: Forecast) -> Series {
  past = warmup.logged_dates().map(date => {
    sent = warmup.providers.sum(it => Int(it.history.on(date)?.figures.sent else 0))
    volume_bar(date, sent, :sent)
  })

  future = days_to_come(forecast).map(plan => volume_bar(plan.date, plan.on_new, :planned))
  volume_series(past + future, warmup.usual_total())
}

pub fn provider_volume(warmup: Warmup, position: Size, forecast: Forecast) -> Series {
  provider = warmup.providers[position]
  past = provider.history.entries.map(entry => volume_bar(entry.date, entry.figures.sent, :sent))
  future = days_to_come(forecast)
    .map(plan => volume_bar(plan.date, plan.shares[position].on_new, :planned))
  volume_series(past + future, provider.daily_total)
}

// Values are in hundredths of a percent. The days are judged as they are by the plan for `planned`,
// and those that are no longer judged are faded.
pub fn provider_rates(provider: Provider, signal: Signal, planned: Date, policy: Policy) -> Series {
  entries = provider.history.entries
  bars = List.filled_by(entries.size, i => Bar {
    ..rate_bar(entries[i], signal, planned, policy),
    is_faded: i < entries.size - policy.judged_days,
  })

  limit = policy.limit(signal)
  series_of(bars, limit.units, "Limit {limit}%", limit.units * 3 / 2)
}

fn rate_bar(entry: Entry, signal: Signal, planned: Date, policy: Policy) -> Bar {
  sample = sample_of(entry, signal)
  judged = standing(entry, signal, planned, policy)
  late = if signal == :complaints { entry.late_complaints() } else { 0 }
  aside = if late > 0 { ", {late.with_commas()} late" } else { "" }
  Bar {
    date: entry.date,
    value: sample.rate().units,
    tone: tone_of(judged),
    tip: "{short_date(entry.date)}: {tally(sample, signal)}{aside}. {standing_text(judged)}.",
    late: if late > 0 { late * 100 / sample.count } else { 0 },
  }
}

pub table tone_of(judged: Standing) -> Tone {
  :within                => :within
  :heading_over or :over => :doubtful
  :clearly_over          => :over
}
