// A page test begins on Monday, March 1, 2027.
import json
import test_tabs { BrowserTab, css, open_tab }
import time { Date }
import ./rules/dates { shifted }
import ./rules/entry { Count, Figures, Volume }
import ./rules/helpers { warmup_of }
import ./rules/history { History }
import ./rules/provider { Provider }
import ./rules/warmup { Break, Warmup }

pub fn february(day: Int) -> Date { Date.of(2027, 2, day) else panic("February has no such day") }

pub fn march(day: Int) -> Date { Date.of(2027, 3, day) else panic("March has no such day") }

pub fn april(day: Int) -> Date { Date.of(2027, 4, day) else panic("April has no such day") }

pub fn days_ending(last: Date, count: Size) -> List<Date> {
  List.filled_by(count, i => shifted(last, i + 1 - count))
}

// The last of them is yesterday.
pub fn last_days(count: Size) -> List<Date> { days_ending(february(28), count) }

// A provider whose last day in the log is yesterday.
pub fn until_yesterday(name: Str, daily_total: Volume, days: [Figures]) -> Provider {
  var history = History()
  for i, date in last_days(days.size) {
    history.record(date, days[i].sent, days[i]) catch _ { panic("the day is new") }
  }

  Provider { name, daily_total, first_volume: 1000, history }
}

// Gmail is clean, Yahoo is clearly over the limit for bounces, and iCloud had one unlucky
// complaint.
pub fn three_providers() -> Warmup {
  warmup_of([
    until_yesterday("Gmail", 10_000, [
      Figures { sent: 2000, delayed: 20, bounced: 10, complaints: 1 },
      Figures { sent: 3000, delayed: 60, bounced: 15 },
      Figures { sent: 4500, delayed: 45, bounced: 9, complaints: 2 },
    ]),
    until_yesterday("Yahoo", 4000, [
      Figures { sent: 1000 },
      Figures { sent: 1500 },
      Figures { sent: 2250, bounced: 90 },
    ]),
    until_yesterday("iCloud", 1000, [Figures { sent: 200 }, Figures { sent: 250, complaints: 1 }]),
  ])
}

// It began at 4,000, and rose on each of `dates`. Only the last of them had bounces.
pub fn rising(name: Str, dates: [Date], list: Volume = 100_000, bounced: Count = 0) -> Provider {
  var history = History()
  for i, sent in [4000, 6000, 9000, 13_500, 20_250, 30_375][..dates.size] {
    figures = Figures { sent, bounced: if i == dates.size - 1 { bounced } else { 0 } }
    history.record(dates[i], sent, figures) catch _ { panic("the day is new") }
  }

  Provider { name, daily_total: list, first_volume: 4000, history }
}

// Gmail alone, which has risen on each of the last `days` days.
pub fn rising_for(days: Size, list: Volume = 100_000, bounced: Count = 0) -> Warmup {
  warmup_of([rising("Gmail", last_days(days), list: list, bounced: bounced)])
}

// Mail goes on Tuesdays and Thursdays, and last went on Thursday, February 25.
pub fn twice_weekly(bounced: Count = 0, breaks: List<Break> = []) -> Warmup {
  dates = [february(16), february(18), february(23), february(25)]
  Warmup {
    ..warmup_of([rising("Gmail", dates, bounced: bounced)]),
    weekdays: [:tuesday, :thursday],
    breaks,
  }
}

pub fn saved_text(warmup: Warmup) -> Text { "\{\"warmup\":{json.encode(warmup)}}" }

// Tabs share what's saved unless they name different browsers.
pub fn open_with(warmup: Warmup, browser: Str = "tab") -> BrowserTab {
  tab = open_tab("/", browser: browser)
  tab.store(:unsent, "warm-up", saved_text(warmup))
  tab
}

// The new address's messages, the old one's and the day's total.
pub fn split(tab: BrowserTab) -> List<Text> { tab.texts(css(".sum dd")) }

// The day that the plan is for, as in "Tue, Mar 2".
pub fn plan_day(tab: BrowserTab) -> Text { tab.texts(css(".summary h2 small"))[0] }

pub fn completion(tab: BrowserTab) -> Text { tab.texts(css(".finish"))[0] }

// The rows of the Calendar tab's forecast.
pub fn forecast_days(tab: BrowserTab) -> List<Text> { tab.texts(css(".forecast tbody tr")) }

pub fn decisions(tab: BrowserTab) -> List<Text> { tab.texts(css(".allowances .verdict")) }

pub fn allowances(tab: BrowserTab) -> List<Text> { tab.texts(css(".allowances .on-new")) }

// The first provider's, as in "Hold 15,187".
pub fn decision(tab: BrowserTab) -> Text { "{decisions(tab)[0]} {allowances(tab)[0]}" }

pub fn reasons(tab: BrowserTab) -> List<Text> { tab.texts(css(".allowances .why")) }

// `figures` has sent, delayed, bounced and complaints, with spaces between them.
pub fn fill_line(tab: BrowserTab, provider: Str, figures: Str) {
  for i, figure in figures.split(' ').list() {
    tab.type("{provider} {["Sent", "Delayed", "Bounced", "Complaints"][i]}", figure)
  }
}

// Types the next day of `three_providers`, without saving it.
pub fn fill_day(tab: BrowserTab, gmail: Str = "6750 0 0 0") {
  tab.click("Log a day")
  fill_line(tab, "Gmail", gmail)
  fill_line(tab, "Yahoo", "1125 0 0 0")
  fill_line(tab, "iCloud", "0")
}

// Picks from the menu of a row in Log. `day` is as in "Feb 28".
pub fn choose_in_log(tab: BrowserTab, provider: Str, day: Str, item: Str) {
  for target in ["Log", "Change {day} for {provider}", item] { tab.click(target) }
}

pub fn open_correction(tab: BrowserTab, provider: Str, day: Str) {
  choose_in_log(tab, provider, day, "Correct this day")
}

// Opens setup with `button` and types a warm-up, without beginning it.
pub fn fill_setup(tab: BrowserTab, button: Str = "New warm-up", address: Str = "mine@new.example") {
  tab.click(button)
  tab.type("New address", address)
  tab.type("Old address", "hello@old.example")
  tab.type("Starting volume", "800")
  tab.type("Gmail", "2,000")
  tab.type("Others", "500")
}

pub fn is_form_open(tab: BrowserTab) -> Bool { tab.is_visible(css(".form-dialog")) }

pub fn problems(tab: BrowserTab) -> List<Text> { tab.texts(css(".form-dialog [role=alert]")) }

// Types some late complaints, without adding them.
pub fn fill_late(tab: BrowserTab, provider: Str, day: Str, count: Str) {
  tab.click("Late complaints")
  tab.type("Provider", provider)
  tab.type("Sent on", day)
  tab.type("New complaints", count)
}

// The dates in the Log tab's list of late complaints, as in "Arrived Mar 1".
pub fn arrivals(tab: BrowserTab) -> List<Text> {
  tab.click("Log")
  tab.texts(css(".late-list small"))
}

// Chooses a backup with this text, without answering any question.
pub fn restore(tab: BrowserTab, text: Str) {
  tab.click("Settings")
  tab.add_file("backup.json", "application/json", text.bytes)
  tab.type(css("input[type=file]"), "backup.json")
}
