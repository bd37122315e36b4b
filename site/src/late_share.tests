// The complaints that are still expected dwindle as the days pass, whether or not mail goes.
import test_tabs { BrowserTab, css }
import ./page_helpers {
  allowances, decisions, february, fill_late, fill_line, open_with, plan_day, reasons,
}
import ./rules/entry { Figures, LateReport }
import ./rules/helpers { provider_of, warmup_of }
import ./rules/warmup { Warmup, Weekdays }

with test_tabs

// The log has one day, of 10,000 messages and 0.07% complaints.
fn open_after(day: Int, weekdays: Weekdays) -> BrowserTab {
  var gmail = provider_of("Gmail", 100_000)
  gmail.history.record(february(day), 10_000, Figures { sent: 10_000, complaints: 4 })
  gmail.history.add_late(february(day), LateReport { arrived: february(max(day, 26)), count: 3 })
  open_with(Warmup { ..warmup_of([gmail]), weekdays })
}

test "a weekly sender that's within the limit rises, until late complaints put it over" {
  tab = open_after(23, [:tuesday])
  expect decisions(tab) == ["Rise"] and allowances(tab) == ["15,000"]
  expect plan_day(tab) == "Tue, Mar 2"

  fill_late(tab, "Gmail", "Tue, Feb 23", "4")
  expect tab.texts(css(".effect p"))[2] == "Hold The allowance goes from 15,000 to 10,000."
  tab.click("Add complaints")
  expect decisions(tab) == ["Hold"] and allowances(tab) == ["10,000"]
  expect reasons(tab)[0].ends_with("It can rise again on Apr 6.")
}

test "Trends, Log and the CSV file agree with the plan" {
  (tab, decision, standing) = if each(true, false) {
    (open_after(28, [:monday]), "Hold", "Heading over")
  } else {
    (open_after(28, [:tuesday]), "Rise", "Within limits")
  }

  expect decisions(tab) == [decision]
  tab.click("Trends")
  tip = tab.attribute(css("[aria-label='Gmail complaints'] .day"), "data-tip")
  expect tip == "Feb 28: 7 complaints in 10,000 (0.07%), 3 late. {standing}."
  tab.click("Log")
  expect tab.texts(css(".log tbody tr"))[0].starts_with("Sun, Feb 28 Gmail {standing} ")
  tab.click("Settings")
  tab.click("Download CSV")
  expect tab.downloads()[0].text().lines()[1].ends_with(standing)
}

test "a day is allowed by its own date, and its preview is for the next sending day" {
  tab = open_after(28, [:tuesday])
  tab.click("Log a day")
  expect tab.is_visible("10,000 allowed")
  fill_line(tab, "Gmail", "10000 0 0 7")
  expect tab.texts(css(".preview")) == ["Hold 10,000"]
  tab.click("Cancel")

  tab.click("Calendar")
  for target in ["Change weekdays", "Tuesday", "Monday", "Save weekdays", "Log a day"] {
    tab.click(target)
  }

  fill_line(tab, "Gmail", "10000 0 0 7")
  expect tab.texts(css(".preview")) == ["Rise 15,000"]
  tab.click("Save day")
  tab.click("Allowances")
  expect allowances(tab) == ["15,000"] and plan_day(tab) == "Mon, Mar 8"
}
