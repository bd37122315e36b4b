// The plan, the forecast and the notices go by the days on which the customer sends.
import test_tabs { css, wait }
import ./page_helpers {
  completion, decisions, february, fill_line, open_with, plan_day, reasons, split, twice_weekly,
}
import ./rules/warmup { Break, Warmup, Weekday }

with test_tabs

test "a Tuesday and Thursday sender is planned for Tuesday, and has lost no days" {
  tab = open_with(twice_weekly())
  expect tab.texts(css(".notice")) == [] and plan_day(tab) == "Tue, Mar 2"
  expect decisions(tab) == ["Rise"] and split(tab) == ["20,250", "79,750", "100,000"]
  expect completion(tab) == "Tue, Mar 16" and tab.texts(css(".slip")) == ["No days lost."]
  expect tab.count(css(".completion .day")) == 9
}

test "a hold lasts for five sending days" {
  tab = open_with(twice_weekly(bounced: 280))
  expect decisions(tab) == ["Hold"] and split(tab)[0] == "13,500" and plan_day(tab) == "Tue, Mar 2"
  expect reasons(tab)[0].ends_with("It can rise again on Mar 18.")
  expect completion(tab) == "Thu, Apr 1"
}

test "the notice and Log a day ask for the first sending day that was missed" {
  tab = open_with(twice_weekly())
  advice = "If mail went out, log it before you use these allowances."
  wait(24h + 1m)
  expect tab.texts(css(".notice")) == []

  wait(24h)
  expect tab.texts(css(".notice")) == ["Yesterday isn't logged. {advice}"]
  expect plan_day(tab) == "Thu, Mar 4" and split(tab)[0] == "20,250"
  tab.click("Log a day")
  expect tab.value("Sent on") == "2027-03-02"
  tab.click("Cancel")

  wait(48h)
  expect tab.texts(css(".notice")) == ["Nothing is logged from Tue, Mar 2 on. {advice}"]
}

test "a special mailing that's past is missed too, but a day in a break isn't" {
  var warmup = twice_weekly()
  warmup.weekdays = [:friday, :tuesday]
  warmup.breaks = [Break { first: february(26), last: february(26) }]
  warmup.set_mailing(february(27), 500)
  expect open_with(warmup)
    .texts(css(".notice"))[0]
    .starts_with("Nothing is logged from Sat, Feb 27 on.")
}

test "mail that was sent off the calendar is logged like any other" {
  tab = open_with(twice_weekly())
  tab.click("Log a day")
  expect tab.value("Sent on") == "2027-03-01" and tab.is_visible("20,250 allowed")
  fill_line(tab, "Gmail", "20250 0 0 0")
  tab.click("Save day")
  expect plan_day(tab) == "Tue, Mar 2" and split(tab)[0] == "30,375"
}

test "a plan for later than tomorrow says to check again, and so does its copy" {
  (weekday, is_later) =
    each((Weekday.monday, false), (Weekday.tuesday, false), (Weekday.wednesday, true))
  tab = open_with(Warmup { ..twice_weekly(), weekdays: [weekday] })
  words = "Check again that morning, since late complaints can lower this plan."
  expect tab.is_visible(words) == is_later
  tab.click("Copy plan")
  expect (tab.copied() else "").lines()[2..] == if is_later { [words] } else { [] }
}
