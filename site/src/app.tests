import test_tabs { BrowserTab, css, open_blank_tab, open_tab, wait }
import ./rules/dates { shifted }
import ./rules/entry { Figures }
import ./rules/helpers { provider_of, warmup_of }
import ./page_helpers {
  allowances, decisions, fill_day, fill_late, last_days, march, open_with, reasons, split,
  three_providers, until_yesterday,
}
import ./rules/warmup { Break }

with test_tabs

test "a first visit shows an example that has every kind of decision" {
  expect decisions(open_tab("/")) == ["Rise", "Rise", "Fall", "Hold", "Moved"]
}

test "the plan has each provider's decision, and the parts add up" {
  tab = open_with(three_providers())
  expect split(tab) == ["8,125", "6,875", "15,000"]
  expect tab.is_visible("54% goes from the new address.")
  expect decisions(tab) == ["Rise", "Fall", "Hold"]
  expect tab.texts(css(".allowances td:nth-child(n+4)")).chunks(4).map(row => row.join(" "))
    == ["4,500 6,750 3,250 10,000", "2,250 1,125 2,875 4,000", "250 250 750 1,000"]
  expect reasons(tab) == [
    "Every rate is within its limit.",
    "Feb 28 had 90 bounces in 2,250 (4.00%). That's clearly over the 2.00% limit. The volume drops to 50% of 2,250. It can rise again on Mar 6.",
    "Feb 28 had 1 complaint in 250 (0.40%). That's over the 0.10% limit, but could be chance. It can rise again on Mar 6.",
  ]
}

test "the rarer decisions are explained too" {
  unlucky = Figures { sent: 300, complaints: 1 }
  tab = open_with(warmup_of([
    provider_of("New", 5000),
    until_yesterday("Small", 5000, [Figures { sent: 400 }]),
    until_yesterday("Close", 50_000, [Figures { sent: 10_000, complaints: 8 }]),
    until_yesterday("Cut", 5000, [Figures { sent: 2000, delayed: 900 }, Figures { sent: 1000 }]),
    until_yesterday("Dripping", 5000, [unlucky; 5]),
  ]))
  expect decisions(tab) == ["Start", "Rise", "Hold", "Hold", "Fall"]
  expect allowances(tab) == ["1,000", "500", "10,000", "1,000", "150"]
  expect reasons(tab) == [
    "Nothing is logged yet, so this is the starting volume.",
    "Clean so far, but it takes 1,000 messages to tell and there are only 400. So this is half a step.",
    "Feb 28 had 8 complaints in 10,000 (0.08%). With more still to come, that's heading over the 0.10% limit. It can rise again on Mar 2.",
    "Feb 27 had 900 delays in 2,000 (45.00%). That's clearly over the 5.00% limit. The volume has already been cut. It can rise again on Mar 5.",
    "The last few days together had 5 complaints in 1,500 (0.34%). That's clearly over the 0.10% limit. The volume drops to 50% of 300. It can rise again on Mar 6.",
  ]
}

test "the completion date names the slowest providers, and the days lost" {
  expect open_with(three_providers()).texts(css(".completion p")) == [
    "Tue, Mar 9",
    "That's in 8 days, if every day from here is clean. Yahoo and iCloud will be last. 5 days behind a flawless run.",
  ]
}

test "a move that's over says so" {
  days = [Figures { sent: 1000 }, Figures { sent: 1500 }, Figures { sent: 1500 }]
  tab = open_with(warmup_of([until_yesterday("Gmail", 1500, days)]))
  expect tab.texts(css(".completion :is(h2, .finish, .slip)"))
    == ["Completed", "Sat, Feb 27", "No days lost."]
  expect split(tab) == ["1,500", "0", "1,500"]
}

test "a page that's left open moves on to the next day, but waiting doesn't lift what's over a limit" {
  tab = open_with(three_providers())
  wait(24h + 1m)
  expect tab.texts(css(".summary h2"))[0] == "Send today Tue, Mar 2"
  expect split(tab) == ["8,125", "6,875", "15,000"]
  expect tab.texts(css(".finish")) == ["Wed, Mar 10"]
}

test "a tiny share isn't shown as nothing" {
  tab = open_with(warmup_of([provider_of("Gmail", 500_000)]))
  expect tab.is_visible("Under 1% goes from the new address.")
}

test "every section, and the day's form, fits a phone" {
  set_time_limit(2m)
  tab = open_tab("/")
  tab.resize(360, 740)
  for section in ["Allowances", "Calendar", "Trends", "Log", "Settings"] {
    tab.click(section)
    expect not tab.overflows_horizontally(css("html"))
  }

  tab.click("Log a day")
  expect not tab.overflows_horizontally(css(".form-dialog"))
}

test "today is the person's own day" {
  tab = open_blank_tab()
  tab.set_time_zone("Pacific/Pago_Pago")
  tab.visit("/")
  expect tab.texts(css(".summary h2"))[0] == "Send today Sun, Feb 28"
}

test "a saved log that can't be read is reported" {
  tab = open_tab("/")
  notice = "The log that's saved in this browser can't be read, so this is the example."
  expect not tab.is_visible(notice)
  tab.store(:unsent, "warm-up", `{"warmup":{"providers":[]}}`)
  expect tab.is_visible(notice)
}

test "a day that the browser can't save is reported" {
  tab = open_with(three_providers())
  tab.set_storage_full(true)
  fill_day(tab)
  tab.click("Save day")
  expect tab.has_text(css("body"), "Your changes couldn't be saved on this device.")
}

test "a year's log for eight providers still works" {
  set_time_limit(2m)
  var warmup = warmup_of(List.filled_by(8, i => provider_of("Provider {i}", 1000)))
  for day in last_days(365) {
    for edit provider in warmup.providers {
      provider.history.record(day, 1000, Figures { sent: 1000 })
    }
  }

  tab = open_with(warmup)
  fill_late(tab, "Provider 7", "Sat, Feb 27", "9")
  tab.click("Add complaints")
  expect split(tab) == ["7,500", "500", "8,000"]
  tab.click("Log")
  expect tab.has_text(css("main"), "of 2,920")
}

test "ten years of breaks, after a year of special mailings, still work" {
  set_time_limit(2m)
  var warmup = warmup_of(List.filled_by(8, i => provider_of("Provider {i}", 100_000)))
  for day in 0..366 { warmup.set_mailing(shifted(march(1), day), 1) }
  for year in 0..10 {
    first = shifted(march(1), year * 366)
    warmup.add_break(Break { first, last: shifted(first, 365) })
  }

  tab = open_with(warmup)
  tab.click("Calendar")
  expect split(tab) == ["1", "0", "1"] and tab.count(css(".mailings li")) == 366
  expect tab.has_text(css(".completion"), "That's in 3,")
}

fn adds_up(tab: BrowserTab) -> Bool {
  [on_new, on_old, total] =
    split(tab).map(text => text.replace(",", "").to_int() else -1) else return false
  on_new + on_old == total
}

test "whatever is clicked and typed, the page keeps going and the day adds up" {
  set_time_limit(3m)
  tab = open_with(three_providers())
  for _ in 0..3 {
    tab.run_random_steps(30)
    tab.reload()
    expect adds_up(tab)
  }
}
