// Late complaints about a day that's no longer judged cut the volume if they alone are clearly
// over.
import test_tabs { BrowserTab, css, wait }
import ./page_helpers { decision, fill_late, fill_line, open_with, reasons, rising_for }

with test_tabs

// The six days begin on February 23, which is the one day that's no longer judged.
fn complain(tab: BrowserTab, count: Str) {
  fill_late(tab, "Gmail", "Tue, Feb 23", count)
  tab.click("Add complaints")
}

fn log_clean(tab: BrowserTab, sent: Str) {
  tab.click("Log a day")
  fill_line(tab, "Gmail", "{sent} 0 0 0")
  tab.click("Save day")
}

test "a flood of complaints about an older day cuts the volume once" {
  tab = open_with(rising_for(6))
  fill_late(tab, "Gmail", "Tue, Feb 23", "400")
  expect tab.texts(css(".effect p"))[2] == "Fall The allowance goes from 45,563 to 15,187."
  tab.click("Add complaints")
  expect decision(tab) == "Fall 15,187" and tab.texts(css(".finish")) == ["Sun, Mar 7"]

  news = "Feb 23 has just had 400 late complaints in 4,000 (10.00%). That's an old day, but those "
    + "alone are clearly over the 0.10% limit."
  expect reasons(tab) == ["{news} The volume drops to 50% of 30,375. It can rise again on Mar 3."]

  log_clean(tab, "15187")
  expect decision(tab) == "Hold 15,187"
  expect reasons(tab)
    == ["{news} The volume has already been cut from 30,375. It can rise again on Mar 3."]

  wait(24h + 1m)
  log_clean(tab, "15187")
  expect decision(tab) == "Rise 22,781"
}

test "the complaints that come on one date add up, and one can be taken back" {
  tab = open_with(rising_for(6))
  complain(tab, "6")
  complain(tab, "3")
  expect decision(tab) == "Hold 30,375"
  complain(tab, "1")
  expect decision(tab) == "Fall 15,187"
  expect reasons(tab)[0].starts_with("Feb 23 has just had 10 late complaints in 4,000 (0.25%).")

  tab.click("Log")
  tab.click("Remove 1 complaint against Gmail on Feb 23")
  tab.click("Allowances")
  expect decision(tab) == "Hold 30,375"
}

test "complaints that came on an earlier date aren't part of the batch" {
  tab = open_with(rising_for(6))
  complain(tab, "9")
  wait(24h + 1m)
  complain(tab, "9")
  expect decision(tab) == "Hold 30,375"
  complain(tab, "3")
  expect reasons(tab)[0].starts_with("Feb 23 has just had 12 late complaints in 4,000 (0.30%).")
}

test "a flood that comes the next morning doesn't change what yesterday was allowed" {
  tab = open_with(rising_for(6))
  wait(24h + 1m)
  complain(tab, "30")
  log_clean(tab, "45563")
  expect decision(tab) == "Fall 22,781"
  tab.click("Log")
  expect tab.texts(css(".log tbody tr:first-child > :is(:first-child, :nth-child(4))"))
    == ["Mon, Mar 1", "45,563"]
}
