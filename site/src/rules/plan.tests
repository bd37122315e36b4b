import ./entry { Figures, Volume }
import ./helpers { january, provider_of, warmup_of }

fn one_good_and_one_bad() -> Warmup {
  warmup_of([
    provider_of("Gmail", 90_000, [Figures { sent: 50_000 }]),
    provider_of("Yahoo", 10_000, [Figures { sent: 1000, bounced: 90 }]),
  ])
}

fn splits(plan: Plan) -> List<(Int, Int)> { plan.shares.map(it => (it.on_new, it.on_old)) }

test "a large clean provider doesn't carry a small one that's over a limit" {
  plan = plan_for(one_good_and_one_bad(), january(2))
  expect splits(plan) == [(75_000, 15_000), (500, 9500)]
  expect plan.shares.map(it => it.verdict) == [Verdict.rise, :fall]
  expect (plan.on_new, plan.on_old, plan.total) == (75_500, 24_500, 100_000)
}

test "room that one provider doesn't use in a small mailing isn't lent to another" {
  var warmup = one_good_and_one_bad()
  warmup.set_mailing(january(2), 10_001)
  expect splits(plan_for(warmup, january(2))) == [(9000, 0), (500, 501)]
}

test "the extra messages of a large mailing stay on the old address" {
  var warmup = one_good_and_one_bad()
  warmup.set_mailing(january(2), 200_000)
  expect splits(plan_for(warmup, january(2))) == [(75_000, 105_000), (500, 19_500)]
}

test "each share is within one message of its exact proportion" (
  total: Volume,
  a: Volume,
  b: Volume,
  c: Volume,
) {
  providers = [a, b, c].map(size => provider_of("", size))
  usual = Int(a) + b + c
  for i, share in apportion(total, providers) {
    expect (share * usual - Int(total) * providers[i].daily_total).abs() < usual
  }
}

test "a provider that has its whole list has moved, unless it's in trouble" {
  plan = plan_for(
    warmup_of([
      provider_of("New", 5000),
      provider_of("Arriving", 5000, [Figures { sent: 4000 }]),
      provider_of("Arrived", 5000, [Figures { sent: 5000 }]),
      provider_of("Unlucky", 5000, [Figures { sent: 5000, complaints: 6 }]),
      provider_of("Blocked", 5000, [Figures { sent: 5000, delayed: 4000 }]),
      provider_of("Shrunk", 4000, [Figures { sent: 5000, complaints: 6 }]),
    ]),
    january(2),
  )
  expect plan.shares.map(it => it.verdict) == [Verdict.start, :rise, :moved, :hold, :fall, :hold]
}
