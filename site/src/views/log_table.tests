import test_tabs { BrowserTab, css, wait }
import ../rules/helpers { provider_of, warmup_of }
import ../page_helpers {
  choose_in_log, fill_day, fill_late, open_correction, open_with, reasons, split, three_providers,
}

with test_tabs

fn rows(tab: BrowserTab) -> List<Text> { tab.texts(css(".log tbody tr")) }

fn open_log() -> BrowserTab {
  tab = open_with(three_providers())
  tab.click("Log")
  tab
}

test "the log has every figure and rate, with the latest day first" {
  tab = open_log()
  expect rows(tab).size == 8
  expect rows(tab)[..4] == [
    "Sun, Feb 28 Gmail Within limits 4,500 4,500 45 1.00% 9 0.20% 2 0.05%",
    "Sun, Feb 28 Yahoo Clearly over 2,250 2,250 0 0.00% 90 4.00% 0 0.00%",
    "Sun, Feb 28 iCloud Just over 250 250 0 0.00% 0 0.00% 1 0.40%",
    "Sat, Feb 27 Gmail Within limits 3,000 3,000 60 2.00% 15 0.50% 0 0.00%",
  ]
  expect tab.texts(css(".log .over")) == ["90 4.00%", "1 0.40%"]
}

test "a day that went past its allowance is marked" {
  tab = open_log()
  fill_day(tab, gmail: "7000 0 0 0")
  tab.click("Save day")
  expect rows(tab)[0]
    == "Mon, Mar 1 Gmail Within limits 6,750 7,000 too many 0 0.00% 0 0.00% 0 0.00%"
  tab.click("Allowances")
  expect reasons(tab)[0]
    .ends_with("Only 6,750 were allowed on Mar 1, and no rise builds on the rest.")
}

test "a day can be deleted, and brought back" {
  tab = open_log()
  choose_in_log(tab, "Yahoo", "Feb 28", "Delete this day for every provider")
  expect rows(tab).size == 5 and split(tab)[0] == "7,000"
  tab.click("Undo")
  expect rows(tab).size == 8 and split(tab)[0] == "8,125"
}

test "a correction keeps the day's late complaints" {
  tab = open_log()
  fill_late(tab, "Gmail", "Fri, Feb 26", "3")
  tab.click("Add complaints")
  open_correction(tab, "Gmail", "Feb 26")
  expect tab.value("Gmail Complaints") == "1" and tab.value("iCloud Sent") == "0"
  tab.type("Gmail Sent", "1900")
  tab.click("Save day")
  expect rows(tab)[6]
    == "Fri, Feb 26 Gmail Just over 2,000 1,900 20 1.06% 10 0.53% (3 late) 4 0.22%"
}

test "a late report that was entered twice can be taken back once, even by a double click" {
  tab = open_log()
  for _ in 0..2 {
    fill_late(tab, "Gmail", "Sat, Feb 27", "2")
    tab.click("Add complaints")
  }

  expect split(tab)[0] == "5,875"
  tab.double_click(css(".late-list li:first-child button"))
  expect tab.texts(css(".late-list li > div"))
    == ["2 complaints against Gmail on Feb 27 Arrived Mar 1"]
  expect split(tab)[0] == "8,125"
}

test "an empty log says what to do" {
  tab = open_with(warmup_of([provider_of("Gmail", 9000)]))
  tab.click("Log")
  expect tab.is_visible("Nothing is logged yet. Once the first mail has gone, choose Log a day.")
  expect tab.is_visible("None has come late so far.")
}

test "late complaints are listed with the latest to arrive first" {
  tab = open_log()
  for provider in ["Gmail", "Yahoo"] {
    fill_late(tab, provider, "Fri, Feb 26", "1")
    tab.click("Add complaints")
    wait(24h + 1m)
  }

  expect tab.texts(css(".late-list li > div")) == [
    "1 complaint against Yahoo on Feb 26 Arrived Mar 2",
    "1 complaint against Gmail on Feb 26 Arrived Mar 1",
  ]
}
