// The table in README.md, "How it decides", which fixes each allowance from below as well as from
// above. It's written from the logged numbers, and shares no helper with the code that it judges.
import time { Date }
import ./entry { Entry, Signal }
import ./policy { Policy }

pub spec fn count_of(entry: Entry, signal: Signal) -> Int {
  match signal {
    :complaints => entry.figures.complaints + entry.late.sum(report => report.count)
    :bounced => entry.figures.bounced
    :delayed => entry.figures.delayed
  }
}

// A limit here is a number of messages in every 10,000.
pub spec fn limit_of(policy: Policy, signal: Signal) -> Int {
  match signal {
    :complaints => policy.complaint_limit.units
    :bounced => policy.bounce_limit.units
    :delayed => policy.delay_limit.units
  }
}

pub spec fn is_over(entry: Entry, signal: Signal, policy: Policy) -> Bool {
  count_of(entry, signal) * 10_000 > entry.figures.sent * limit_of(policy, signal)
}

// Whether count > e + 2√e + 1, where e is the count that's expected right at the limit.
pub spec fn is_beyond_chance(count: Int, sent: Int, limit: Int) -> Bool {
  excess = (count - 1) * 10_000 - sent * limit
  excess > 0 and excess * excess > 4 * (sent * limit) * 10_000
}

pub spec fn is_clearly_over(entry: Entry, signal: Signal, policy: Policy) -> Bool {
  is_beyond_chance(count_of(entry, signal), entry.figures.sent, limit_of(policy, signal))
}

// The percentage of a day's complaints that are still to come, `age` days after it.
pub spec fn still_to_come(late_percent: Int, age: Int) -> Int {
  require 0 <= late_percent <= 100
  claim 0 <= result <= late_percent

  if age <= 0 { late_percent } else { still_to_come(late_percent, age - 1) * late_percent / 100 }
}

pub spec fn is_heading_over(entry: Entry, latest: Date, policy: Policy) -> Bool {
  arrived = 100 - still_to_come(policy.late_percent, time.days_between(entry.date, latest))
  count_of(entry, :complaints) * 10_000 * 100
    > entry.figures.sent * limit_of(policy, :complaints) * arrived
}
