// The page looks at the clock once a minute, so its date is old just after midnight, as it is just
// after the computer wakes. A test's clock can't jump, so these cross midnight.
import clock { FakeClock }
import test_tabs { BrowserTab, css, wait }
import time { Date }
import ./backup
import ./page_helpers {
  april, arrivals, decision, february, fill_late, fill_line, march, open_with, plan_day, restore,
  rising_for,
}
import ./rules/entry { LateReport }
import ./rules/warmup { Warmup }

with test_tabs

// 23:59:30 on March 3.
const late_on_wednesday = 1_804_118_370_000

test "complaints that are added just after midnight get the new date"
    with Clock = FakeClock { ms: late_on_wednesday } {
  tab = open_with(rising_for(6))
  wait(40s)
  expect tab.texts(css(".summary h2"))[0] == "Send today Wed, Mar 3"
  fill_late(tab, "Gmail", "Tue, Feb 23", "30")
  tab.click("Add complaints")

  wait(1m)
  for sent in [45_563, 68_345, 100_000] {
    tab.click("Log a day")
    fill_line(tab, "Gmail", "{sent} 0 0 0")
    tab.click("Save day")
  }

  expect arrivals(tab) == ["Arrived Mar 4"]
  expect tab.texts(css(".log tbody tr > :nth-child(5)"))[..3] == ["100,000", "68,345", "45,563"]
  tab.click("Allowances")
  expect decision(tab) == "Fall 50,000"
}

// Each step is a target to click, or a field and what to type in it.
const errands: List<List<Text>> = [
  ["Copy plan"],
  ["Log a day"],
  [
    "Log a day", "Sent on: 2027-03-02", "Gmail Sent: 9000", "Gmail Delayed: 0", "Gmail Bounced: 0",
    "Gmail Complaints: 0", "Save day",
  ],
  ["Late complaints", "Sent on: Wed, Feb 24", "New complaints: 5", "Add complaints"],
  ["Change total", "Messages in all: 5000", "Save total"],
  [
    "New warm-up", "New address: a@new.example", "Old address: a@old.example", "Gmail: 900",
    "Begin", "Replace",
  ],
  ["Calendar", "Add a special mailing", "Day: 2028-03-02", "Messages in all: 80", "Save mailing"],
  ["Calendar", "Change weekdays", "Sunday", "Save weekdays"],
  ["Log", "Change Feb 28 for Gmail", "Delete this day for every provider"],
  ["Log", "Remove 30 complaints against Gmail on Feb 23"],
  ["Settings", "Change Gmail", "Starting volume: 300", "Save provider"],
  ["Settings", "Save a backup"],
  ["Settings", "Download CSV"],
  ["Settings", "Restore a backup", "Replace"],
]

fn take_step(tab: BrowserTab, step: Str) {
  match step.cut_text(": ") {
    ("Restore a backup", none) => restore(tab, backup.write(with_flood(march(2))))
    (field, some(text)) => tab.type(field, text)
    (target, none) => tab.click(target)
  }
}

fn with_flood(arrived: Date) -> Warmup {
  var warmup = rising_for(6)
  warmup.add_late("Gmail", february(23), LateReport { arrived, count: 30 })
  warmup
}

fn outcome(tab: BrowserTab) -> (Text?, Text?, List<(Text, Text)>, Text) {
  files = tab.downloads().map(file => (file.name, file.text()))
  (tab.stored(:unsent, "warm-up"), tab.copied(), files, tab.screen())
}

// 23:59:05 on March 1.
const late_on_monday = 1_803_945_545_000

test "whenever midnight comes, a page does the same as one that has already noticed"
    with Clock = FakeClock { ms: late_on_monday } {
  steps = each(errands)
  midnight = each(0..steps.size)

  // The saved flood and the backup's are both dated ahead, so any save shows which date it went by.
  noticed = open_with(with_flood(april(1)), browser: "noticed")
  wait(30s)
  tab = open_with(with_flood(april(1)))
  for i, step in steps {
    if i == midnight {
      wait(35s)
      expect plan_day(noticed) == "Tue, Mar 2" and plan_day(tab) == "Mon, Mar 1"
    }

    for it in [noticed, tab] { take_step(it, step) }
  }

  expect outcome(tab) == outcome(noticed)
}
