// A start or a step that would leave 5% of a list or less on the old address takes the whole list.
// After four days of rising, the next step is to 20,250.
import test_tabs { BrowserTab, css }
import ./page_helpers {
  allowances, completion, decisions, february, fill_late, fill_line, forecast_days, last_days,
  march, open_correction, open_with, plan_day, reasons, rising, rising_for, split, twice_weekly,
  until_yesterday,
}
import ./rules/entry { Figures }
import ./rules/helpers { provider_of, warmup_of }
import ./rules/provider { Provider }
import ./rules/warmup { Mailing, Warmup }

with test_tabs

fn latest_in_log(tab: BrowserTab) -> Text {
  tab.click("Log")
  tab.texts(css(".log tbody tr"))[0]
}

test "a step finishes the list, and the day is stored with that allowance" {
  tab = open_with(rising_for(4, list: 21_000))
  expect decisions(tab) == ["Rise"] and split(tab) == ["21,000", "0", "21,000"]
  expect reasons(tab)
    == ["Every rate is within its limit. 750 messages were added to finish the list."]
  expect completion(tab) == "Mon, Mar 1"

  tab.click("Log a day")
  tab.type("Sent on", "2027-03-01")
  expect tab.is_visible("21,000 allowed")
  fill_line(tab, "Gmail", "21000 0 0 0")
  expect tab.texts(css(".preview")) == ["Moved 21,000"]
  tab.click("Save day")
  expect plan_day(tab) == "Tue, Mar 2" and decisions(tab) == ["Moved"]
  expect reasons(tab) == ["Every rate is within its limit, and the whole list can go."]
  expect completion(tab) == "Mon, Mar 1"
  expect latest_in_log(tab).starts_with("Mon, Mar 1 Gmail Within limits 21,000 21,000 ")
}

test "one more subscriber makes it more than a sliver" {
  (list, on_new, on_old, finish) =
    each((21_315, "21,315", "0", "Mon, Mar 1"), (21_316, "20,250", "1,066", "Tue, Mar 2"))
  tab = open_with(rising_for(4, list: list))
  expect decisions(tab) == ["Rise"] and split(tab)[..2] == [on_new, on_old]
  expect completion(tab) == finish
  expect reasons(tab)[0].contains(" 1,065 messages were added") == (list == 21_315)
}

test "the starting volume can finish the list" {
  (first_volume, on_new, on_old, ending) = each(
    (4000, "4,000", "0", "so this is the starting volume."),
    (3999, "4,000", "0", "is nearly enough. 1 message was added to finish the list."),
    (3800, "4,000", "0", "is nearly enough. 200 messages were added to finish the list."),
    (3799, "3,799", "201", "so this is the starting volume."),
  )
  gmail = Provider { ..provider_of("Gmail", 4000), first_volume }
  tab = open_with(Warmup { ..warmup_of([gmail]), started: march(1) })
  expect decisions(tab) == ["Start"] and split(tab) == [on_new, on_old, "4,000"]
  expect reasons(tab)[0].ends_with(ending)
}

test "half a step can finish the list" {
  gmail = Provider { ..until_yesterday("Gmail", 260, [Figures { sent: 200 }]), first_volume: 200 }
  tab = open_with(warmup_of([gmail]))
  expect decisions(tab) == ["Rise"] and split(tab) == ["260", "0", "260"]
  expect reasons(tab)[0].ends_with(" 10 messages were added to finish the list.")
}

test "the forecast and the flawless run both end a sending day sooner" {
  warmup = twice_weekly()
  tab = open_with(Warmup {
    ..warmup,
    providers: [Provider { ..warmup.providers[0], daily_total: 70_000 }],
  })

  tab.click("Calendar")
  expect forecast_days(tab) == [
    "Tue, Mar 2 20,250 49,750 70,000",
    "Thu, Mar 4 30,375 39,625 70,000",
    "Tue, Mar 9 45,563 24,437 70,000",
    "Thu, Mar 11 70,000 0 70,000",
  ]

  expect completion(tab) == "Thu, Mar 11" and tab.texts(css(".slip")) == ["No days lost."]
}

test "a sliver is of the usual list, and not of a special mailing" {
  (list, total, on_new, on_old) =
    each((100_000, 21_000, "20,250", "750"), (21_000, 30_000, "21,000", "9,000"))
  mailings: List<Mailing> = [Mailing { date: march(1), total }]
  tab = open_with(Warmup { ..rising_for(4, list: list), mailings })
  expect split(tab)[..2] == [on_new, on_old]
}

test "each provider goes by its own list, and Copy plan says the same" {
  tab = open_with(warmup_of([
    rising("Gmail", last_days(4), list: 21_000),
    rising("Yahoo", last_days(4)),
  ]))
  expect allowances(tab) == ["21,000", "20,250"] and split(tab) == ["41,250", "79,750", "121,000"]
  tab.click("Copy plan")
  expect (tab.copied() else "").lines() == [
    "Mon, Mar 1: 41,250 from news@new.example, 79,750 from news@old.example",
    "Gmail (rise): 21,000 new, 0 old",
    "Yahoo (rise): 20,250 new, 79,750 old",
  ]
}

test "a provider that's over a limit leaves its sliver until it can rise" {
  tab = open_with(rising_for(4, list: 14_000, bounced: 280))
  expect decisions(tab) == ["Hold"] and split(tab) == ["13,500", "500", "14,000"]
  expect not reasons(tab)[0].contains("added")
  expect completion(tab) == "Sat, Mar 6"
}

test "the preview of late complaints starts from the finished list" {
  tab = open_with(rising_for(4, list: 21_000))
  fill_late(tab, "Gmail", "Sun, Feb 28", "14")
  expect tab.has_text(css(".effect"), "The allowance goes from 21,000 to 13,500.")
}

test "a day that was logged with a sliver left keeps its allowance, even if it's corrected" {
  var gmail = rising("Gmail", last_days(4), list: 21_000)
  gmail.history.record(march(1), 20_250, Figures { sent: 20_250 })
  tab = open_with(warmup_of([gmail]))
  expect decisions(tab) == ["Rise"] and completion(tab) == "Tue, Mar 2"
  expect tab.texts(css(".slip")) == ["1 day behind a flawless run."]

  open_correction(tab, "Gmail", "Mar 1")
  expect tab.is_visible("20,250 allowed")
  fill_line(tab, "Gmail", "20000 0 0 0")
  tab.click("Save day")
  expect latest_in_log(tab).starts_with("Mon, Mar 1 Gmail Within limits 20,250 20,000 ")
}

test "the page's account of its rules has this one" {
  tab = open_with(rising_for(4, list: 21_000))
  tab.click("Settings")
  expect tab.has_text(css(".rules"), "would leave 5% or less of a provider's usual list")
}

test "the hold for complaints that are heading over doesn't finish a list" {
  var warmup = rising_for(4, list: 14_000)
  warmup.providers[0].history.record(february(28), 13_500, Figures { sent: 13_500, complaints: 9 })
  tab = open_with(warmup)
  expect decisions(tab) == ["Hold"] and split(tab) == ["13,500", "500", "14,000"]
  expect reasons(tab)[0].contains("heading over")
}
