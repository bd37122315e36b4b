import ./entry { TooManyComplaints }
import ./helpers { january, provider_of, warmup_of }

fn two_providers() -> Warmup {
  warmup_of([provider_of("Gmail", 9000, [Figures { sent: 2000 }]), provider_of("Yahoo", 3000)])
}

fn sent(name: Str, count: Volume) -> Line {
  Line { provider: name, figures: Figures { sent: count } }
}

fn allowances(warmup: Warmup, name: Str) -> List<Int> {
  provider = warmup.provider(name) else panic("no such provider")
  provider.history.entries.map(entry => Int(entry.allowed))
}

test "a logged day remembers what was allowed" {
  var warmup = two_providers()
  warmup.log_day(january(2), [sent("Gmail", 2900), sent("Yahoo", 1100)])
  expect allowances(warmup, "Gmail") == [2000, 3000] and allowances(warmup, "Yahoo") == [1000]
  expect warmup.logged_dates() == [january(1), january(2)]
  warmup.remove_day(january(1))
  expect warmup.logged_dates() == [january(2)]
}

test "complaints that arrive the morning after don't change what yesterday was allowed" {
  var warmup = two_providers()
  warmup.add_late("Gmail", january(1), LateReport { arrived: january(3), count: 20 })
  warmup.log_day(january(2), [sent("Gmail", 3000)])
  expect allowances(warmup, "Gmail") == [2000, 3000]
  expect warmup.providers[0].allowance(january(3), warmup.policy).volume == 1000
}

test "a day is logged whole or not at all" {
  var warmup = two_providers()
  warmup.add_late("Gmail", january(1), LateReport { arrived: january(2), count: 20 })
  before = copy warmup
  expect warmup.log_day(january(1), [sent("Yahoo", 5), sent("Gmail", 5)]) fails TooManyComplaints {}
  expect warmup.log_day(january(2), [
    sent("Yahoo", 5), sent("AOL", 5),
  ]) fails Refusal.no_such_provider
  expect warmup == before
}

test "a day can be corrected to nothing sent, unless it has late complaints" {
  nothing = Line { provider: "Gmail", figures: none }
  var warmup = two_providers()
  warmup.log_day(january(2), [sent("Gmail", 3000)])
  warmup.add_late("Gmail", january(1), LateReport { arrived: january(3), count: 20 })
  expect warmup.log_day(january(1), [nothing]) fails TooManyComplaints {}
  warmup.log_day(january(2), [nothing])
  expect warmup.logged_dates() == [january(1)]
}

test "a renamed provider keeps its history, and no two share a name" {
  var warmup = two_providers()
  warmup.put_provider("Gmail", "GMAIL", 8000, 100)
  expect allowances(warmup, "GMAIL") == [2000] and warmup.usual_total() == 11_000
  expect warmup.put_provider(none, "gmail", 1, 1) fails Refusal.name_taken
  expect warmup.put_provider("Yahoo", "Gmail", 1, 1) fails Refusal.name_taken
}

test "the last provider can't be removed" {
  var warmup = two_providers()
  warmup.remove_provider("Gmail")
  expect warmup.remove_provider("Yahoo") fails Refusal.last_provider
}

test "a mailing's size is for its own day only" {
  var warmup = two_providers()
  warmup.set_mailing(january(2), 500)
  warmup.set_mailing(january(2), 600)
  expect [2, 3].map(day => warmup.total_on(january(day))) == [600, 12_000]
  warmup.set_mailing(january(2), none)
  expect warmup.total_on(january(2)) == 12_000
}
