import test_tabs { BrowserTab, css, open_tab }
import ../page_helpers { fill_day, fill_late, open_with, reasons, split, three_providers }

with test_tabs

fn restore(tab: BrowserTab, text: Str) {
  tab.add_file("backup.json", "application/json", text.bytes)
  tab.type(css("input[type=file]"), "backup.json")
}

test "a backup takes the whole warm-up to another browser" {
  tab = open_with(three_providers())
  fill_late(tab, "Gmail", "Fri, Feb 26", "5")
  tab.click("Add complaints")
  expected = reasons(tab)
  tab.click("Settings")
  tab.click("Save a backup")
  expect tab.downloads()[0].name == "warm-up-2027-03-01.json"

  other = open_tab("/", browser: "teammate")
  other.click("Settings")
  restore(other, tab.downloads()[0].text())
  other.click("Allowances")
  expect split(other) == ["2,375", "12,625", "15,000"] and reasons(other) == expected
}

test "a file that's damaged or breaks a rule changes nothing" {
  good = backup.write(three_providers())
  unreadable = "That file isn't a backup that this page can read, so nothing has changed."
  future = "That backup has a day in the future, December 31, 9999, so nothing has changed. Check "
    + "this device's clock. If it's right, delete that day in the log that the backup came from, "
    + "and save another."
  for (bad, refusal) in [
    ("", unreadable),
    (good.first_bytes(200), unreadable),
    (good.replace("Yahoo", "Gmail"), unreadable),
    (good.replace("2027-02-28", "9999-12-31"), future),
    (good.replace("2027-01-01", "9999-12-31"), unreadable),
    (good.replace(`"bounced": 90`, `"bounced": 9000`), unreadable),
  ] {
    tab = open_with(three_providers())
    tab.click("Settings")
    restore(tab, bad)
    expect tab.is_visible(refusal)
    expect split(tab) == ["8,125", "6,875", "15,000"]
    tab.close()
  }
}

test "a backup only replaces a real log after a question" {
  tab = open_with(three_providers())
  fill_day(tab)
  tab.click("Save day")
  tab.click("Settings")
  for (answer, on_new) in [("Cancel", "11,375"), ("Replace", "8,125")] {
    restore(tab, backup.write(three_providers()))
    tab.click(answer)
    expect split(tab)[0] == on_new
  }
}

test "the log can be downloaded for a spreadsheet" {
  tab = open_with(three_providers())
  fill_late(tab, "Gmail", "Sun, Feb 28", "1")
  tab.click("Add complaints")
  tab.click("Settings")
  tab.click("Download CSV")
  lines = tab.downloads()[0].text().lines().map(line => Text(line))
  expect lines.size == 9
  expect lines[0].ends_with(
    "Sent on,Provider,Allowed,Sent,Delayed,Bounced,Complaints,Of which late,Standing"
  )
  expect lines[1] == "2027-02-28,Gmail,4500,4500,45,9,3,1,Heading over"
}
