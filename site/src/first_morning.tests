// The worked example in README.md, step by step.
import test_tabs { css, open_tab, wait }
import ./page_helpers { allowances, completion, decisions, fill_late, fill_line, march, split }
import ./rules/dates { shifted }

with test_tabs

test "the README's example runs as shown, on any date" {
  set_time_limit(2m)

  (days_on, today, finish) = each(
    (0, "Mon, Mar 1", "Thu, Mar 11"),
    (306, "Sat, Jan 1", "Tue, Jan 11"),
    (365, "Tue, Feb 29", "Fri, Mar 10"),
  )

  // The browser has to exist before the wait, or its clock moves on twice.
  open_tab("/").close()
  wait(24h * days_on)
  yesterday = shifted(march(1), days_on - 1)

  tab = open_tab("/")
  tab.click("Start your own")
  for (field, text) in [
    ("New address", "news@new.example"),
    ("Old address", "news@old.example"),
    ("First day", "{yesterday}"),
    ("Starting volume", "2,000"),
    ("Gmail", "20,000"),
    ("Yahoo", "10,000"),
  ] {
    tab.type(field, text)
  }

  tab.click("Begin")
  tab.click("Log a day")
  expect tab.value("Sent on") == "{yesterday}"
  fill_line(tab, "Gmail", "2,000 20 10 0")
  fill_line(tab, "Yahoo", "2,000 20 100 0")
  tab.click("Save day")
  expect tab.texts(css(".summary h2"))[0] == "Send today {today}"
  expect decisions(tab) == ["Rise", "Fall"] and allowances(tab) == ["3,000", "1,000"]
  expect split(tab) == ["4,000", "26,000", "30,000"]
  expect completion(tab) == finish and tab.has_text(css(".completion"), "That's in 10 days")

  fill_late(tab, "Gmail", "{yesterday}", "3")
  tab.click("Add complaints")
  expect decisions(tab) == ["Hold", "Fall"] and allowances(tab) == ["2,000", "1,000"]
  expect split(tab) == ["3,000", "27,000", "30,000"] and completion(tab) == finish
}
