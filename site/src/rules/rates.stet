// Judges a rate against its limit. It's all in whole numbers, so that no rounding can tip a
// verdict.
import ./decision_table { is_beyond_chance, still_to_come }
import ./policy { LatePercent, Limit, Percent, Policy }

// A Percent's units are hundredths of a percent, and this many of them make the whole.
const whole = 10_000

// This leaves room to add up the judged days.
type Tally = Int where 0 <= it <= 10_000_000_000

// Some messages, and how many of them met with one kind of trouble.
pub data Sample { count: Tally, sent: Tally } where 1 <= sent and count <= sent

pub fn Sample.is_over(self, limit: Limit) -> Bool { @count * whole > @sent * limit.units }

// The rate is rounded up, so that one that's over a limit never looks equal to it.
pub fn Sample.rate(self) -> Percent {
  claim every limit: Limit { (result > limit) == @is_over(limit) }
  claim 0 <= result.units * @sent - @count * whole < @sent

  Percent.units((@count * whole).ceil_div(@sent))
}

// Whether bad luck is too weak an excuse. A sender who's right at the limit expects some count,
// give or take its square root. This asks for twice that margin, and then one message more.
pub fn Sample.is_clearly_over(self, limit: Limit) -> Bool {
  claim result == is_beyond_chance(@count, @sent, limit.units)
  claim if result { @is_over(limit) and @count >= 2 }
  claim if (@count - 2) * whole > 2 * @sent * limit.units { result }

  expected = @sent * limit.units
  excess = (@count - 1) * whole - expected

  // This is excess² > 4 × expected × whole, but without the square, which could overflow.
  excess > 0 and excess > 4 * expected * whole / excess
}

// Whether the rate will be over the limit if only `arrived_percent` of the count is in so far.
pub fn Sample.is_heading_over(self, limit: Limit, arrived_percent: Int) -> Bool {
  @count * whole * 100 > @sent * limit.units * arrived_percent
}

// The fewest messages among which a single one going wrong is still within every limit.
pub fn smallest_fair_sample(policy: Policy) -> Int {
  strictest = min(policy.complaint_limit, min(policy.bounce_limit, policy.delay_limit))
  whole.ceil_div(strictest.units)
}

// The percentage of a day's complaints that are in, `age` days after it was logged. Each day,
// what's outstanding shrinks by the same factor, as in 40%, 16% and 6%.
pub fn arrived_percent(late_percent: LatePercent, age: Int) -> Int {
  claim result == 100 - still_to_come(late_percent, age)

  var outstanding: Int = late_percent
  for day in 0..age {
    invariant outstanding == still_to_come(late_percent, day)

    if outstanding == 0 { break }
    outstanding = outstanding * late_percent / 100
  }

  100 - outstanding
}
