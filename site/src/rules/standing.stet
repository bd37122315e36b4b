// How one day's rates stand against the team's limits.
import time
import ./decision_table { is_clearly_over, is_heading_over, is_over }
import ./entry { Entry, Signal }
import ./policy { Policy }
import ./rates { Sample }

// From best to worst.
pub type Standing = within | heading_over | over | clearly_over

pub fn sample_of(entry: Entry, signal: Signal) -> Sample {
  Sample { count: entry.count(signal), sent: entry.figures.sent }
}

// The share of a day's complaints that should be in by the day before `date`, which is the day
// being planned or logged.
pub fn arrived_percent(entry: Entry, date: time.Date, policy: Policy) -> Int {
  rates.arrived_percent(policy.late_percent, time.days_between(entry.date, date) - 1)
}

pub fn standing(entry: Entry, signal: Signal, date: time.Date, policy: Policy) -> Standing {
  claim if entry.count(signal) == 0 { result == :within }
  claim (result == :clearly_over) == is_clearly_over(entry, signal, policy)
  claim (result is :over | :clearly_over) == is_over(entry, signal, policy)
  claim if not is_over(entry, signal, policy) {
    (result == :heading_over) == (signal == :complaints and is_heading_over(entry, date, policy))
  }

  sample = sample_of(entry, signal)
  limit = policy.limit(signal)
  if sample.is_clearly_over(limit) { return :clearly_over }
  if sample.is_over(limit) { return :over }
  if signal == :complaints and sample.is_heading_over(limit, arrived_percent(entry, date, policy)) {
    return :heading_over
  }

  :within
}

pub fn worst_standing(entry: Entry, date: time.Date, policy: Policy) -> Standing {
  Signal.all.map(signal => standing(entry, signal, date, policy)).max_by(it => Int(it))
    else panic("there are three signals")
}
