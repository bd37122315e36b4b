import test_tabs { css, open_tab, wait }
import ../rules/dates { shifted }
import ../rules/entry { Figures, LateReport }
import ../rules/helpers { warmup_of }
import ../page_helpers {
  allowances, february, fill_late, fill_line, march, open_with, problems, reasons, three_providers,
  until_yesterday,
}

with test_tabs

test "late complaints are judged against the volume of the day they were sent" {
  tab = open_with(three_providers())
  fill_late(tab, "Gmail", "Fri, Feb 26", "5")
  expect tab.texts(css(".effect p")) == [
    "Feb 26 has 1 complaint in 2,000 so far (0.05%).",
    "These make it 0.30%.",
    "Fall The allowance goes from 6,750 to 1,000.",
  ]

  tab.click("Add complaints")
  expect allowances(tab) == ["1,000", "1,125", "250"]
  expect reasons(tab)[0]
    .starts_with("Feb 26 had 6 complaints in 2,000 (0.30%), counting 5 that came late.")
  expect tab.is_visible("Counted 5 complaints against Gmail on Feb 26.")
}

test "a late complaint that leaves its day within the limit changes nothing" {
  tab = open_with(three_providers())
  fill_late(tab, "Gmail", "Sat, Feb 27", "1")
  expect tab.texts(css(".effect p"))[2] == "Rise The allowance stays at 6,750."
}

test "a few late complaints about an old day hold the volume" {
  tab = open_with(warmup_of([until_yesterday("Gmail", 9000, [Figures { sent: 1000 }; 7])]))
  fill_late(tab, "Gmail", "Mon, Feb 22", "4")
  tab.click("Add complaints")
  expect allowances(tab) == ["1,000"]
  expect reasons(tab) == [
    "Feb 22 had 4 complaints in 1,000 (0.40%), counting 4 that came late. That's an old day, but it's over the 0.10% limit and the news is fresh. It can rise again on Mar 3.",
  ]
}

test "late complaints are news even if a teammate who's a day ahead has logged tomorrow" {
  var gmail = until_yesterday("Gmail", 9000, [Figures { sent: 1000 }; 7])
  gmail.history.record(march(2), 1000, Figures { sent: 1000 })
  tab = open_with(warmup_of([gmail]))
  (count, decision, allowance) = each(("4", "Hold", "1,000"), ("9", "Fall", "500"))
  fill_late(tab, "Gmail", "Mon, Feb 22", count)
  expect tab.texts(css(".effect p"))[2]
    == "{decision} The allowance goes from 1,500 to {allowance}."
  tab.click("Add complaints")
  expect allowances(tab) == [allowance]
}

test "late complaints need a day on which that provider had mail, and a count that fits" {
  tab = open_with(three_providers())
  fill_late(tab, "Gmail", "Fri, Feb 26", "1")
  tab.type("Provider", "iCloud")
  tab.click("Add complaints")
  expect problems(tab) == ["Choose the day that the messages were sent."]

  tab.type("Sent on", "Sun, Feb 28")
  for (count, problem) in [
    ("0", "Give the number of complaints, from 1 up."),
    ("250", "That day would have more complaints than messages."),
  ] {
    tab.type("New complaints", count)
    tab.click("Add complaints")
    expect problems(tab) == [problem]
  }
}

test "complaints that two tabs add at once are all counted" {
  first = open_with(three_providers())
  second = open_tab("/")
  fill_late(first, "Gmail", "Fri, Feb 26", "2")
  fill_late(second, "Gmail", "Fri, Feb 26", "3")
  first.click("Add complaints")
  second.click("Add complaints")
  expect reasons(first)[0].starts_with("Feb 26 had 6 complaints")
}

test "complaints that were entered while the clock was a year ahead don't hold the volume until then" {
  (count, finish, held, risen) = each((4, "Thu, Mar 4", 1000, 1500), (9, "Sat, Mar 6", 500, 750))
  var gmail = until_yesterday("Gmail", 2000, [Figures { sent: 1000 }; 7])
  gmail.history.add_late(february(22), LateReport { arrived: shifted(march(1), 364), count })
  tab = open_with(warmup_of([gmail]))
  expect tab.texts(css(".finish")) == [finish]

  for _ in 0..2 {
    expect allowances(tab) == [held.with_commas()]
    tab.click("Log a day")
    fill_line(tab, "Gmail", "{held} 0 0 0")
    tab.click("Save day")
    wait(24h + 1m)
  }

  expect allowances(tab) == [risen.with_commas()]
}

type Ahead = Int where 2 <= it <= 800
type LoggedDay = Int where 22 <= it <= 28
type FewComplaints = Int where 1 <= it <= 9

// What the page shows, and the backup that it saves, for a log with one late report.
fn outcome(browser: Str, day: LoggedDay, report: LateReport) -> (Text, Text) {
  var gmail = until_yesterday("Gmail", 9000, [Figures { sent: 1000 }; 7])
  gmail.history.add_late(february(day), report)
  tab = open_with(warmup_of([gmail]), browser: browser)
  screen = tab.screen()
  tab.click("Settings")
  tab.click("Save a backup")
  (screen, tab.downloads()[0].text())
}

test "any complaint that's dated after tomorrow counts as if it came today" (
  ahead: Ahead,
  day: LoggedDay,
  count: FewComplaints,
) {
  today = march(1)
  expect outcome("fast clock", day, LateReport { arrived: shifted(today, ahead), count })
    == outcome("right clock", day, LateReport { arrived: today, count })
}
