// A backup may come from a teammate whose date is a day ahead.
import test_tabs { BrowserTab, css, open_blank_tab, wait }
import ./page_helpers {
  allowances, arrivals, decision, fill_late, fill_line, forecast_days, march, open_with, restore,
  rising_for, saved_text, until_yesterday,
}
import ./rules/entry { Figures }
import ./rules/helpers { warmup_of }

with test_tabs

fn open_in(zone: Str) -> BrowserTab {
  tab = open_blank_tab(browser: zone)
  tab.set_time_zone(zone)
  tab.visit("/")
  tab
}

test "a flood in a backup from a day ahead cuts the allowance that's stored" {
  set_time_limit(2m)
  sydney = open_in("Australia/Sydney")
  sydney.store(:unsent, "warm-up", saved_text(rising_for(6)))
  wait(8h)
  fill_late(sydney, "Gmail", "Tue, Feb 23", "30")
  sydney.click("Add complaints")
  expect arrivals(sydney) == ["Arrived Mar 2"]
  sydney.click("Settings")
  sydney.click("Save a backup")

  tab = open_in("America/Los_Angeles")
  restore(tab, sydney.downloads()[0].text())
  tab.click("Allowances")
  expect decision(tab) == "Fall 15,187"
  tab.click("Calendar")
  expect forecast_days(tab)[..3] == [
    "Mon, Mar 1 15,187 84,813 100,000",
    "Tue, Mar 2 15,187 84,813 100,000",
    "Wed, Mar 3 22,781 77,219 100,000",
  ]

  wait(24h)
  tab.click("Log a day")
  expect tab.value("Sent on") == "2027-03-01" and tab.is_visible("15,187 allowed")
  fill_line(tab, "Gmail", "0 0 0 0")
  tab.click("Fill in Sent as planned")
  expect tab.value("Gmail Sent") == "15187"
  tab.click("Save day")
  expect arrivals(tab) == ["Arrived Mar 1"]
  expect tab.texts(css(".log tbody tr:first-child > :nth-child(4)")) == ["15,187"]
  tab.click("Allowances")
  expect decision(tab) == "Hold 15,187"
}

test "late complaints are news even if a teammate who's a day ahead has logged tomorrow" {
  var gmail = until_yesterday("Gmail", 9000, [Figures { sent: 1000 }; 7])
  gmail.history.record(march(2), 1000, Figures { sent: 1000 })
  tab = open_with(warmup_of([gmail]))
  (count, decision, allowance) = each(("4", "Hold", "1,000"), ("9", "Fall", "500"))
  fill_late(tab, "Gmail", "Mon, Feb 22", count)
  expect tab.texts(css(".effect p"))[2]
    == "{decision} The allowance goes from 1,500 to {allowance}."
  tab.click("Add complaints")
  expect allowances(tab) == [allowance]
}
