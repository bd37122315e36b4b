import test_tabs { BrowserTab, css, open_tab }
import ../page_helpers {
  allowances, completion, decisions, fill_line, fill_setup, open_with, plan_day, problems, split,
  three_providers,
}
import ../rules/warmup { Weekday }

with test_tabs

test "a whole warm-up, from the example to the last day" {
  tab = open_tab("/")
  fill_setup(tab, button: "Start your own")
  tab.type("First day", "2027-02-26")
  tab.click("Begin")
  expect not tab.is_visible("Start your own")
  expect decisions(tab) == ["Start", "Start"] and split(tab) == ["1,300", "1,200", "2,500"]
  expect tab.has_text(css(".notice"), "Nothing is logged from Fri, Feb 26 on.")

  for sent in [800, 1000, 1500, 2000] {
    expect allowances(tab) == [sent.with_commas(), "500"]
    tab.click("Log a day")
    fill_line(tab, "Gmail", "{sent} 0 0 0")
    fill_line(tab, "Others", "500 0 0 0")
    tab.click("Save day")
  }

  expect decisions(tab) == ["Moved", "Moved"] and split(tab) == ["2,500", "0", "2,500"]
  expect tab.texts(css(".completion header")) == ["Completed Mon, Mar 1"]
}

test "a warm-up that begins later is planned from its first day" {
  tab = open_tab("/")
  fill_setup(tab, button: "Start your own")
  tab.type("First day", "2027-03-08")
  tab.click("Begin")
  expect tab.texts(css(".summary h2"))[0] == "Send in 7 days Mon, Mar 8"
  expect tab.texts(css(".finish")) == ["Thu, Mar 11"]
}

test "a warm-up begins on its first weekday, and needs one" {
  tab = open_tab("/")
  fill_setup(tab, button: "Start your own")
  for weekday in Weekday.all { tab.click(weekday.label) }
  tab.click("Begin")
  expect problems(tab) == ["Choose at least one weekday."]

  tab.click("Friday")
  tab.click("Begin")
  expect plan_day(tab) == "Fri, Mar 5" and completion(tab) == "Fri, Mar 26"
}

test "a warm-up needs a provider, and a first day that's near" {
  tab = open_tab("/")
  fill_setup(tab, button: "Start your own")
  for (label, text, problem) in [
    ("Gmail", "lots", "Gmail has to be a whole number from 1 to 100,000,000."),
    ("First day", "9999-12-31", "The first day has to be within a year of today."),
  ] {
    tab.type(label, text)
    tab.click("Begin")
    expect problems(tab) == [problem]
  }

  tab.type("First day", "2027-03-01")
  tab.type("Gmail", "0")
  tab.type("Others", "")
  tab.click("Begin")
  expect problems(tab) == ["Give at least one provider's messages a day."]
}

test "a real log is only replaced after a question" {
  tab = open_with(three_providers())
  fill_setup(tab)
  tab.click("Begin")
  expect tab.is_visible("It has 3 days. To keep them, cancel and save a backup first.")
  tab.press("escape")
  expect decisions(tab) == ["Rise", "Fall", "Hold"] and tab.value("Gmail") == "2,000"

  tab.click("Begin")
  tab.click("Replace")
  expect decisions(tab) == ["Start", "Start"]
}

test "the team's limits go on to its next warm-up, once the example has become its own" {
  for (takes_it_over, limit) in [(false, "2.00%"), (true, "3.00%")] {
    tab = open_tab("/", browser: limit)
    tab.click("Settings")
    tab.click("Change limits")
    tab.type("Bounce limit", "3")
    tab.click("Save limits")
    if takes_it_over {
      tab.click("Change addresses")
      tab.type("New address", "ours@new.example")
      tab.click("Save addresses")
    }

    fill_setup(tab)
    tab.click("Begin")
    expect tab.texts(css(".rules .stats dd"))[1] == limit
  }
}

test "the first day can be up to 366 days from today, either way" {
  (first_day, is_taken) =
    each(("2026-02-27", false), ("2026-02-28", true), ("2028-03-01", true), ("2028-03-02", false))
  tab = open_tab("/")
  fill_setup(tab, button: "Start your own")
  tab.type("First day", first_day)
  tab.click("Begin")
  expect tab.is_visible("Start your own") == not is_taken
  expect problems(tab)
    == if is_taken { [] } else { ["The first day has to be within a year of today."] }
}
