test "a rate that's exactly at the limit isn't over it" {
  expect not Sample { count: 1, sent: 1000 }.is_over(0.10)
  expect Sample { count: 1, sent: 999 }.is_over(0.10)
}

test "a rate that's barely over the limit is shown as over it" {
  expect Sample { count: 1, sent: 1000 }.rate() == 0.10
  expect Sample { count: 1, sent: 999 }.rate() == 0.11
  expect Sample { count: 0, sent: 999 }.rate() == 0.00
}

test "the same rate is bad luck in a small sample, and clear in a large one" {
  expect not Sample { count: 1, sent: 500 }.is_clearly_over(0.10)
  expect not Sample { count: 4, sent: 2000 }.is_clearly_over(0.10)
  expect Sample { count: 20, sent: 10_000 }.is_clearly_over(0.10)
}

test "where 100 bounces are expected, chance explains up to 121" {
  expect not Sample { count: 121, sent: 5000 }.is_clearly_over(2.00)
  expect Sample { count: 122, sent: 5000 }.is_clearly_over(2.00)
}

test "the largest sample is judged without overflow" {
  expect Sample { count: 10_000_000_000, sent: 10_000_000_000 }.is_clearly_over(99.00)
}

test "the margin for chance agrees with the formula in floats" (
  count: u8,
  more: u16,
  limit: Limit,
) {
  sample = Sample { count, sent: Int(count) + Int(more) + 1 }
  expected = F64(sample.sent) * F64(limit.units) / 10_000.0
  beyond = F64(count) - (expected + 2.0 * expected.sqrt() + 1.0)
  if beyond.abs() > 0.000001 { expect sample.is_clearly_over(limit) == (beyond > 0.0) }
}

test "complaints come in over several days" {
  expect [0, 1, 2, 3, 4, 300].map(age => arrived_percent(40, age)) == [60, 84, 94, 98, 100, 100]
  expect arrived_percent(0, 0) == 100
}

test "seven complaints in 10,000 are heading over 0.1% if only 60% are in, and six aren't" {
  expect Sample { count: 7, sent: 10_000 }.is_heading_over(0.10, 60)
  expect not Sample { count: 6, sent: 10_000 }.is_heading_over(0.10, 60)
}

expect smallest_fair_sample(Policy {}) == 1000
expect smallest_fair_sample(Policy { complaint_limit: 1.00, delay_limit: 0.30 }) == 334
