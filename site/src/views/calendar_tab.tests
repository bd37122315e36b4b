import test_tabs { BrowserTab, css }
import ../page_helpers { forecast_days, open_with, plan_day, problems, saved_text, twice_weekly }
import ../rules/calendar { every_weekday }
import ../rules/helpers { provider_of, warmup_of }
import ../rules/policy { Policy }
import ../rules/warmup { Warmup }

with test_tabs

fn open_calendar(warmup: Warmup) -> BrowserTab {
  tab = open_with(warmup)
  tab.click("Calendar")
  tab
}

fn toggle_weekdays(tab: BrowserTab, labels: [Str]) {
  tab.click("Change weekdays")
  for label in labels { tab.click(label) }
  tab.click("Save weekdays")
}

test "the weekdays can be changed, and the forecast's days follow" {
  tab = open_calendar(Warmup { ..twice_weekly(), weekdays: every_weekday })
  expect tab.is_visible("Mail goes on all seven weekdays.") and plan_day(tab) == "Mon, Mar 1"
  toggle_weekdays(tab, ["Monday", "Wednesday", "Friday", "Saturday", "Sunday"])
  expect tab.is_visible("Mail goes on Tuesdays and Thursdays.")
  expect tab.stored(:unsent, "warm-up") == saved_text(twice_weekly())
  expect forecast_days(tab) == [
    "Tue, Mar 2 20,250 79,750 100,000",
    "Thu, Mar 4 30,375 69,625 100,000",
    "Tue, Mar 9 45,563 54,437 100,000",
    "Thu, Mar 11 68,345 31,655 100,000",
    "Tue, Mar 16 100,000 0 100,000",
  ]

  tab.click("Undo")
  expect plan_day(tab) == "Mon, Mar 1"
}

test "no weekdays at all is refused" {
  tab = open_calendar(twice_weekly())
  toggle_weekdays(tab, ["Tuesday", "Thursday"])
  expect problems(tab) == ["Choose at least one weekday."]
  expect tab.stored(:unsent, "warm-up") == saved_text(twice_weekly())
}

test "a long forecast has pages, and gives the years of other years' days" {
  tab = open_calendar(Warmup {
    ..warmup_of([provider_of("Gmail", 100_000_000)]),
    policy: Policy { rise_percent: 10 },
    weekdays: [:monday],
  })

  expect forecast_days(tab).size == 25
  for _ in 0..4 { tab.click("Next page") }
  expect forecast_days(tab).last() == "Mon, Jun 25, 2029 100,000,000 0 100,000,000"
}
