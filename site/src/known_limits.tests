// What README.md lists under "What could trip you up", apart from two that small_mailings.tests
// has. These follow from the rules, and are tested so that the list stays true.
import test_tabs { BrowserTab, css, open_tab, wait }
import time { Date }
import ./page_helpers {
  april, completion, decision, february, fill_late, fill_line, march, open_correction, open_with,
  reasons, rising_for,
}
import ./rules/entry { Figures, LateReport, Volume }
import ./rules/warmup { Break, Line, Warmup }

with test_tabs

// Logs Gmail's days in the order given.
fn then_logged(take warmup: Warmup, days: [(Date, Figures)]) -> Warmup {
  for (date, figures) in days { warmup.log_day(date, [Line { provider: "Gmail", figures }]) }
  warmup
}

fn clean(sent: Volume) -> Figures { Figures { sent } }

fn slip(tab: BrowserTab) -> Text { tab.texts(css(".slip"))[0] }

test "catching up newest first costs volume" {
  newest_first = [(28, 13_500), (27, 9000), (26, 6000), (25, 4000)]
  days = newest_first.map(((day, sent)) => (february(day), clean(sent)))
  expect decision(open_with(then_logged(rising_for(0), days))) == "Rise 6,000"
  expect decision(open_with(then_logged(rising_for(0), days.reversed()))) == "Rise 20,250"
}

test "a correction to a day that's no longer judged brings no cut" {
  tab = open_with(rising_for(6))
  open_correction(tab, "Gmail", "Feb 23")
  tab.type("Gmail Complaints", "400")
  for target in ["Save day", "Allowances"] { tab.click(target) }
  expect decision(tab) == "Rise 45,563" and reasons(tab) == ["Every rate is within its limit."]
}

test "complaints about an older day only hold if they're spread over several dates" {
  (arrivals, expected) = each(([1, 2, 3], "Hold 30,375"), ([3, 3, 3], "Fall 15,187"))
  var warmup = Warmup { ..rising_for(6), weekdays: [:thursday] }
  for day in arrivals {
    warmup.add_late("Gmail", february(23), LateReport { arrived: march(day), count: 9 })
  }

  open_with(warmup).close()
  wait(48h)
  expect decision(open_tab("/")) == expected
}

test "Fill in Sent as planned goes by complaints that came that afternoon" {
  tab = open_with(rising_for(4))
  expect decision(tab) == "Rise 20,250"
  fill_late(tab, "Gmail", "Sun, Feb 28", "40")
  tab.click("Add complaints")
  wait(24h + 1m)
  for target in ["Log a day", "Fill in Sent as planned"] { tab.click(target) }
  expect tab.value("Gmail Sent") == "6750"
}

test "a mistyped year is accepted, and Log doesn't show it" {
  tab = open_with(rising_for(4))
  tab.click("Log a day")
  tab.type("Sent on", "2026-03-01")
  fill_line(tab, "Gmail", "20250 0 0 0")
  for target in ["Save day", "Log"] { tab.click(target) }
  expect tab.texts(css(".log tbody tr:last-child > :first-child")) == ["Sun, Mar 1"]
  expect slip(tab) == "361 days behind a flawless run."
}

test "five small mailings lower the volume, and it's called Hold" {
  days = [24, 25, 26, 27, 28].map(day => (february(day), clean(100)))
  earlier = [(february(22), clean(4000)), (february(23), clean(6000))]
  expect decision(open_with(then_logged(rising_for(0), earlier + days))) == "Hold 125"
}

test "one message ends a silence" {
  open_with(rising_for(4)).close()
  wait(24h * 35)
  expect decision(open_tab("/")) == "Fall 6,750"
  expect decision(open_with(then_logged(rising_for(4), [(april(5), clean(1))]))) == "Rise 10,125"
}

test "Completed means that every list was allowed, and a changed list moves its date" {
  moved = then_logged(rising_for(4, list: 21_000), [(march(1), clean(100))])
  tab = open_with(moved)
  expect tab.texts(css(".completion header")) == ["Completed Mon, Mar 1"]

  tab.click("Settings")
  for (list, finish) in [("21,001", "Tue, Mar 2"), ("9,000", "Sat, Feb 27")] {
    tab.click("Change Gmail")
    tab.type("Messages a day", list)
    tab.click("Save provider")
    expect completion(tab) == finish
  }
}

test "fewer weekdays can hide the days lost" {
  var warmup = rising_for(6)
  warmup.add_late("Gmail", february(23), LateReport { arrived: march(1), count: 27 })
  expect slip(open_with(warmup)) == "4 days behind a flawless run."
  expect slip(open_with(Warmup { ..warmup, weekdays: [:thursday] })) == "No days lost."
}

test "Copy plan doesn't say that a day isn't logged" {
  tab = open_with(rising_for(4))
  wait(24h + 1m)
  expect tab.has_text(css(".notice"), "Yesterday isn't logged.")
  tab.click("Copy plan")
  expect (tab.copied() else "").lines() == [
    "Tue, Mar 2: 20,250 from news@new.example, 79,750 from news@old.example",
    "Gmail (rise): 20,250 new, 79,750 old",
  ]
}

test "the example's calendar stays when it's given the team's own address" {
  var warmup = Warmup { ..rising_for(4), is_example: true }
  warmup.add_break(Break { first: march(4), last: march(5) })
  warmup.set_mailing(march(6), 800)
  tab = open_with(warmup)
  for target in ["Settings", "Change addresses"] { tab.click(target) }
  tab.type("New address", "ours@new.example")
  for target in ["Save addresses", "Calendar"] { tab.click(target) }
  expect not tab.is_visible("Start your own") and tab.count(css(".breaks li, .mailings li")) == 2
}
