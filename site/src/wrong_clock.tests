// A day that was logged while the clock was ahead stays in the log, and the page says so. A
// complaint from such a clock is redated, unless the log has one of those days.
import clock { FakeClock }
import test_tabs { BrowserTab, css, open_tab, wait }
import time { Date }
import ./backup
import ./page_helpers {
  allowances, arrivals, decision, decisions, february, fill_line, march, open_with, restore,
  saved_text, split, until_yesterday,
}
import ./rules/dates { shifted }
import ./rules/entry { Figures, LateReport }
import ./rules/helpers { provider_of, warmup_of }
import ./rules/provider { Provider }
import ./rules/warmup { Line, Warmup, Weekday }

with test_tabs

// February 27 and 28, and a day for each of `ahead`, which counts from today.
fn log_with(ahead: [Int]) -> Warmup {
  var gmail = until_yesterday("Gmail", 100_000, [Figures { sent: 4000 }, Figures { sent: 6000 }])
  for days in ahead {
    gmail.history.record(from_today(days), 9000, Figures { sent: 9000 })
  }

  warmup_of([gmail])
}

fn from_today(days: Int) -> Date { shifted(march(1), days) }

fn notices(tab: BrowserTab) -> List<Text> { tab.texts(css(".notice")) }

test "a day from a clock that was ahead has a notice, until it's deleted" {
  tab = open_with(log_with([364]))
  expect notices(tab) == [
    "The log has 1 day in the future, February 28, 2028. Check this device's clock. If it's right, delete that day in Log.",
  ]

  expect tab.texts(css(".summary h2"))[0] == "Send in 365 days Tue, Feb 29"
  expect split(tab)[0] == "13,500"

  tab.click("Log")
  expect tab.texts(css(".log tbody tr > :first-child"))
    == ["Mon, Feb 28, 2028", "Sun, Feb 28", "Sat, Feb 27"]
  tab.click(css(".log tbody tr:first-child button[aria-label^=Change]"))
  tab.click("Delete this day for every provider")
  tab.click("Allowances")
  expect notices(tab) == [] and decisions(tab) == ["Rise"] and split(tab)[0] == "9,000"
  expect tab.texts(css(".summary h2"))[0] == "Send today Mon, Mar 1"
}

test "the notice counts the days, and goes once they're no later than tomorrow" {
  tab = open_with(log_with([1, 2, 3]))
  expect notices(tab) == [
    "The log has 2 days in the future, starting with March 3, 2027. Check this device's clock. If it's right, delete them in Log.",
  ]

  wait(48h + 1m)
  expect notices(tab) == []
}

test "a backup with such a day is refused with its date, and nothing changes" {
  tab = open_with(log_with([]))
  restore(tab, backup.write(log_with([364])))
  expect tab.texts(css(".alert.danger")) == [
    "That backup has a day in the future, February 28, 2028, so nothing has changed. Check this device's clock. If it's right, delete that day in the log that the backup came from, and save another.",
  ]

  expect tab.stored(:unsent, "warm-up") == saved_text(log_with([]))
}

test "tomorrow has no notice, since a teammate's time zone may be there already" {
  expect notices(open_with(log_with([1]))) == []
}

// Each provider has those of these days whose bits are set.
const days_tried: List<(Int, Text)> = [
  (1, "March 2, 2027"), (2, "March 3, 2027"), (40, "April 10, 2027"), (700, "January 29, 2029"),
]

test "whichever days are ahead, the notice and the refusal give the first, and none is moved" {
  (gmail, yahoo) = (each(0..16), each(0, 5, 10))
  var warmup = warmup_of([provider_of("Gmail", 9000), provider_of("Yahoo", 9000)])
  var future = List<Text>()
  for bit, (days, date) in days_tried {
    for i, bits in [gmail, yahoo] {
      if (bits >> bit) % 2 == 0 { continue }
      warmup.providers[i].history.record(from_today(days), 1000, Figures { sent: 1000 })
      if days > 1 and not future.has(date) { future.push(date) }
    }
  }

  tab = open_with(warmup)
  told = notices(tab).filter(it => it.contains("in the future"))
  expect tab.stored(:unsent, "warm-up") == saved_text(warmup)

  other = open_tab("/", browser: "teammate")
  restore(other, backup.write(warmup))
  refusals = other.texts(css(".alert.danger"))
  if future.first() is some(date) {
    expect told.size == 1 and told[0].contains("has {future.size} day") and told[0].contains(date)
    expect refusals.size == 1 and refusals[0].contains("in the future, {date}")
    expect other.stored(:unsent, "warm-up") is none
  } else {
    expect told == [] and refusals == [] and other.stored(:unsent, "warm-up") == saved_text(warmup)
  }
}

fn untick_sunday(tab: BrowserTab) {
  for target in ["Calendar", "Change weekdays", "Sunday", "Save weekdays"] { tab.click(target) }
}

// Ten late complaints had their cut on February 18, and every day since has gone as planned.
fn recovered() -> Warmup {
  var warmup = warmup_of([Provider { ..provider_of("Gmail", 100_000), first_volume: 4000 }])
  for i, sent in [4000, 2000, 2000, 2000, 2000, 2000, 3000, 4500, 6750, 10_125, 15_188, 22_782] {
    warmup.log_day(february(17 + i), [Line { provider: "Gmail", figures: Figures { sent } }])
    if i == 0 {
      warmup.add_late("Gmail", february(17), LateReport { arrived: february(18), count: 10 })
    }
  }

  warmup
}

// 09:00 on March 1, 2026.
const a_year_behind = 1_772_355_600_000

test "saving while the clock is behind doesn't make old complaints cut again"
    with Clock = FakeClock { ms: a_year_behind } {
  behind = open_with(recovered())
  untick_sunday(behind)
  behind.close()

  wait(24h * 365)
  tab = open_tab("/")
  expect tab.texts(css(".summary h2"))[0] == "Send today Mon, Mar 1" and notices(tab) == []
  expect decision(tab) == "Rise 34,173" and arrivals(tab) == ["Arrived Feb 18"]
}

test "a day in the future at any provider keeps every complaint's date, shown and saved" {
  (provider, day_ahead, complaint_ahead) = (each(0, 1), each(1, 2, 40), each(1, 2, 60))
  complainer = each(0, 1)
  var warmup = warmup_of(["Gmail", "Yahoo"].map(name => {
    until_yesterday(name, 9000, [Figures { sent: 1000 }])
  }))

  warmup.providers[provider].history.record(from_today(day_ahead), 1500, Figures { sent: 1500 })
  var expected = Warmup { ..warmup, weekdays: Weekday.all[..6] }
  name = warmup.providers[complainer].name
  warmup.add_late(name, february(28), LateReport { arrived: from_today(complaint_ahead), count: 9 })

  // With no day after tomorrow, the complaint came today, or on its provider's last day.
  is_kept = day_ahead > 1 or complaint_ahead == 1
  last_day = if provider == complainer { 1 } else { 0 }
  arrived = from_today(if is_kept { complaint_ahead } else { last_day })
  expected.add_late(name, february(28), LateReport { arrived, count: 9 })

  tab = open_with(warmup)
  expect arrivals(tab) == ["Arrived {["Mar", "Apr"][arrived.month - 3]} {arrived.day}"]
  untick_sunday(tab)
  expect tab.stored(:unsent, "warm-up") == saved_text(expected)
}

test "complaints that were entered while the clock was a year ahead don't hold the volume until then" {
  (count, finish, held, risen) = each((4, "Thu, Mar 4", 1000, 1500), (9, "Sat, Mar 6", 500, 750))
  var gmail = until_yesterday("Gmail", 2000, [Figures { sent: 1000 }; 7])
  gmail.history.add_late(february(22), LateReport { arrived: from_today(364), count })
  tab = open_with(warmup_of([gmail]))
  expect tab.texts(css(".finish")) == [finish]

  for _ in 0..2 {
    expect allowances(tab) == [held.with_commas()]
    tab.click("Log a day")
    fill_line(tab, "Gmail", "{held} 0 0 0")
    tab.click("Save day")
    wait(24h + 1m)
  }

  expect allowances(tab) == [risen.with_commas()]
}

type Ahead = Int where 2 <= it <= 800
type LoggedDay = Int where 22 <= it <= 28
type FewComplaints = Int where 1 <= it <= 9

// What the page shows, and the backup that it saves, for a log with one late report.
fn outcome(browser: Str, day: LoggedDay, report: LateReport) -> (Text, Text) {
  var gmail = until_yesterday("Gmail", 9000, [Figures { sent: 1000 }; 7])
  gmail.history.add_late(february(day), report)
  tab = open_with(warmup_of([gmail]), browser: browser)
  screen = tab.screen()
  tab.click("Settings")
  tab.click("Save a backup")
  (screen, tab.downloads()[0].text())
}

test "any complaint that's dated after tomorrow counts as if it came today" (
  ahead: Ahead,
  day: LoggedDay,
  count: FewComplaints,
) {
  expect outcome("fast clock", day, LateReport { arrived: from_today(ahead), count })
    == outcome("right clock", day, LateReport { arrived: march(1), count })
}
