import test_tabs { css }
import ../rules/entry { Figures }
import ../rules/helpers { warmup_of }
import ../page_helpers {
  allowances, fill_late, open_with, problems, reasons, three_providers, until_yesterday,
}

with test_tabs

test "late complaints are judged against the volume of the day they were sent" {
  tab = open_with(three_providers())
  fill_late(tab, "Gmail", "Fri, Feb 26", "5")
  expect tab.texts(css(".effect p")) == [
    "Feb 26 has 1 complaint in 2,000 so far (0.05%).",
    "These make it 0.30%.",
    "Fall The allowance goes from 6,750 to 1,000.",
  ]

  tab.click("Add complaints")
  expect allowances(tab) == ["1,000", "1,125", "250"]
  expect reasons(tab)[0]
    .starts_with("Feb 26 had 6 complaints in 2,000 (0.30%), counting 5 that came late.")
  expect tab.is_visible("Counted 5 complaints against Gmail on Feb 26.")
}

test "a late complaint that leaves its day within the limit changes nothing" {
  tab = open_with(three_providers())
  fill_late(tab, "Gmail", "Sat, Feb 27", "1")
  expect tab.texts(css(".effect p"))[2] == "Rise The allowance stays at 6,750."
}

test "a few late complaints about an old day hold the volume" {
  tab = open_with(warmup_of([until_yesterday("Gmail", 9000, [Figures { sent: 1000 }; 7])]))
  fill_late(tab, "Gmail", "Mon, Feb 22", "4")
  tab.click("Add complaints")
  expect allowances(tab) == ["1,000"]
  expect reasons(tab) == [
    "Feb 22 had 4 complaints in 1,000 (0.40%), counting 4 that came late. That's an old day, but it's over the 0.10% limit and the news is fresh. It can rise again on Mar 3.",
  ]
}

test "late complaints need a day on which that provider had mail, and a count that fits" {
  tab = open_with(three_providers())
  fill_late(tab, "Gmail", "Fri, Feb 26", "1")
  tab.type("Provider", "iCloud")
  tab.click("Add complaints")
  expect problems(tab) == ["Choose the day that the messages were sent."]

  tab.type("Sent on", "Sun, Feb 28")
  for (count, problem) in [
    ("0", "Give the number of complaints, from 1 up."),
    ("250", "That day would have more complaints than messages."),
  ] {
    tab.type("New complaints", count)
    tab.click("Add complaints")
    expect problems(tab) == [problem]
  }
}
