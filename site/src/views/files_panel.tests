import json
import test_tabs { css, open_tab }
import ../page_helpers {
  decision, fill_day, fill_late, march, open_with, plan_day, reasons, restore, rising_for,
  saved_text, split, three_providers, twice_weekly,
}
import ../rules/warmup { Break, Warmup }

with test_tabs

test "a backup takes the whole warm-up to another browser" {
  tab = open_with(three_providers())
  fill_late(tab, "Gmail", "Fri, Feb 26", "5")
  tab.click("Add complaints")
  expected = reasons(tab)
  tab.click("Settings")
  tab.click("Save a backup")
  expect tab.downloads()[0].name == "warm-up-2027-03-01.json"

  other = open_tab("/", browser: "teammate")
  restore(other, tab.downloads()[0].text())
  other.click("Allowances")
  expect split(other) == ["2,375", "12,625", "15,000"] and reasons(other) == expected
}

// This is as the page wrote it before there was a calendar.
const older_warmup = `{"new_address":"news@new.example","old_address":"news@old.example",`
  + `"started":"2027-01-01","providers":[{"name":"Gmail","daily_total":100000,"first_volume":4000,`
  + `"history":{"entries":[{"date":"2027-02-25","allowed":4000,`
  + `"figures":{"sent":4000,"delayed":0,"bounced":0,"complaints":0},"late":[]},`
  + `{"date":"2027-02-26","allowed":6000,`
  + `"figures":{"sent":6000,"delayed":0,"bounced":0,"complaints":0},"late":[]},`
  + `{"date":"2027-02-27","allowed":9000,`
  + `"figures":{"sent":9000,"delayed":0,"bounced":0,"complaints":0},"late":[]},`
  + `{"date":"2027-02-28","allowed":13500,`
  + `"figures":{"sent":13500,"delayed":0,"bounced":0,"complaints":0},"late":[]}]}}],`
  + `"policy":{"complaint_limit":0.10,"bounce_limit":2.00,"delay_limit":5.00,"rise_percent":50,`
  + `"cut_percent":50,"judged_days":5,"late_percent":40},`
  + `"mailings":[{"date":"2027-03-01","total":30000}],"is_example":false}`

test "an older log or backup opens with the defaults, and its total is a special mailing" {
  tab = open_tab("/")
  tab.click("Settings")
  if each(true, false) {
    restore(tab, older_warmup)
  } else {
    tab.store(:unsent, "warm-up", "\{\"warmup\":{older_warmup}}")
  }

  expect split(tab) == ["20,250", "9,750", "30,000"] and plan_day(tab) == "Mon, Mar 1"
  expect tab.has_text(css(".rules"), "The longest gap is 14 days.")
  tab.click("Calendar")
  expect tab.is_visible("Mail goes on all seven weekdays.")
    and tab.is_visible("There are no breaks.")
  expect tab.texts(css(".mailings li > div")) == ["Mon, Mar 1 30,000 in all"]
}

fn with_whole_calendar() -> Warmup {
  var warmup = twice_weekly(breaks: [Break { first: march(2), last: march(9) }])
  warmup.set_mailing(march(6), 30_000)
  warmup.policy.longest_gap = 30
  warmup
}

test "a backup restores the whole calendar, and the longest gap" {
  tab = open_with(with_whole_calendar())
  tab.click("Settings")
  tab.click("Save a backup")

  other = open_tab("/", browser: "teammate")
  restore(other, tab.downloads()[0].text())
  expect other.stored(:unsent, "warm-up") == saved_text(with_whole_calendar())
  expect plan_day(other) == "Sat, Mar 6" and split(other) == ["20,250", "9,750", "30,000"]
}

test "a backup is refused if its calendar or its longest gap breaks a rule" {
  (good, bad) = each(
    (`["tuesday","thursday"]`, "[]"),
    ("2027-03-09", "2027-03-01"),
    ("2027-03-09", "2028-03-02"),
    (`"longest_gap":30`, `"longest_gap":6`),
  )
  text = json.encode(with_whole_calendar())
  expect backup.read(text, march(1)) == with_whole_calendar()
  expect backup.read(text.replace(good, bad), march(1)) fails BadBackup.unreadable
}

test "a file that's damaged or breaks a rule changes nothing" {
  good = backup.write(three_providers())
  unreadable = "That file isn't a backup that this page can read, so nothing has changed."
  future = "That backup has a day in the future, December 31, 9999, so nothing has changed. Check "
    + "this device's clock. If it's right, delete that day in the log that the backup came from, "
    + "and save another."
  for (bad, refusal) in [
    ("", unreadable),
    (good.first_bytes(200), unreadable),
    (good.replace("Yahoo", "Gmail"), unreadable),
    (good.replace("2027-02-28", "9999-12-31"), future),
    (good.replace("2027-01-01", "9999-12-31"), unreadable),
    (good.replace(`"bounced": 90`, `"bounced": 9000`), unreadable),
  ] {
    tab = open_with(three_providers())
    restore(tab, bad)
    expect tab.is_visible(refusal)
    expect split(tab) == ["8,125", "6,875", "15,000"]
    tab.close()
  }
}

test "a backup only replaces a real log after a question" {
  tab = open_with(three_providers())
  fill_day(tab)
  tab.click("Save day")
  tab.click("Settings")
  for (answer, on_new) in [("Cancel", "11,375"), ("Replace", "8,125")] {
    restore(tab, backup.write(three_providers()))
    tab.click(answer)
    expect split(tab)[0] == on_new
  }
}

test "the log can be downloaded for a spreadsheet" {
  tab = open_with(three_providers())
  fill_late(tab, "Gmail", "Sun, Feb 28", "1")
  tab.click("Add complaints")
  tab.click("Settings")
  tab.click("Download CSV")
  lines = tab.downloads()[0].text().lines().map(line => Text(line))
  expect lines.size == 9
  expect lines[0].ends_with(
    "Sent on,Provider,Allowed,Sent,Delayed,Bounced,Complaints,Of which late,Standing"
  )
  expect lines[1] == "2027-02-28,Gmail,4500,4500,45,9,3,1,Heading over"
}

test "a warm-up with nothing logged is replaced without a question, and Undo brings it back" {
  tab = open_with(rising_for(0))
  restore(tab, backup.write(rising_for(6)))
  expect not tab.is_visible("Replace")
  tab.click("Allowances")
  expect decision(tab) == "Rise 45,563"
  tab.click("Undo")
  expect decision(tab) == "Start 4,000"
}

test "a backup's first day can be one day later than setup's" {
  (started, is_taken) = each(("2028-03-02", true), ("2028-03-03", false))
  tab = open_tab("/")
  restore(tab, backup.write(rising_for(0)).replace("2027-01-01", started))
  expect tab.is_visible("Start your own") == not is_taken
  expect tab.is_visible("That file isn't a backup that this page can read, so nothing has changed.")
    == not is_taken
}
