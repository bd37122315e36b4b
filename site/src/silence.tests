// A provider that has gone too long without mail holds, and after longer still it falls.
import test_tabs { BrowserTab, css, wait }
import time { Date }
import ./page_helpers {
  allowances, april, completion, days_ending, decision, decisions, february, fill_line,
  forecast_days, last_days, march, open_with, reasons, rising, twice_weekly, until_yesterday,
}
import ./rules/dates { shifted }
import ./rules/entry { Count, Figures }
import ./rules/helpers { january, provider_of, warmup_of }
import ./rules/warmup { Break, Warmup, every_weekday }

with test_tabs

// Mail goes every day, but for a break that begins the day after the log.
fn open_with_break(last: Date, bounced: Count = 0) -> BrowserTab {
  breaks: List<Break> = [Break { first: february(26), last }]
  open_with(Warmup { ..twice_weekly(bounced: bounced, breaks: breaks), weekdays: every_weekday })
}

test "a longer break holds, cuts, and then cuts to the first day's volume" {
  (last, expected) = each(
    (march(10), "Rise 20,250"),
    (march(11), "Hold 13,500"),
    (march(24), "Hold 13,500"),
    (march(25), "Fall 6,750"),
    (april(8), "Fall 4,000"),
    (shifted(april(30), 81), "Fall 4,000"),  // This is July 20.
  )
  expect decision(open_with_break(last)) == expected
}

test "a hold's reason gives the gap" {
  expect reasons(open_with_break(march(11))) == [
    "This comes 15 days after its last logged mail, on Feb 25. That's beyond the longest gap of 14 days, so the volume holds. It can rise again on Mar 13.",
  ]
}

test "the longest gap is one of the limits" {
  tab = open_with_break(march(25))
  tab.click("Settings")
  tab.click("Change limits")
  for gap in ["6", "91"] {
    tab.type("Longest gap", gap)
    tab.click("Save limits")
    expect tab.is_visible("Longest gap has to be a whole number, from 7 to 90.")
  }

  tab.type("Longest gap", "30")
  tab.click("Save limits")
  for words in ["The longest gap is 30 days.", "Beyond 60 days its volume drops to 50%"] {
    expect tab.has_text(css(".rules"), words)
  }

  tab.click("Allowances")
  expect decision(tab) == "Rise 20,250"
  tab.click("Undo")
  expect decision(tab) == "Fall 6,750"
}

test "the forecast foresees what a coming break costs" {
  tab = open_with(twice_weekly(breaks: [Break { first: march(5), last: april(5) }]))
  tab.click("Calendar")
  expect forecast_days(tab)[..4] == [
    "Tue, Mar 2 20,250 79,750 100,000",
    "Thu, Mar 4 30,375 69,625 100,000",
    "Tue, Apr 6 Gmail is silent 15,187 84,813 100,000",
    "Thu, Apr 8 22,781 77,219 100,000",
  ]

  expect tab.count(css(".forecast .silence")) == 1

  // The flawless run has the same break.
  expect completion(tab) == "Thu, Apr 22" and tab.texts(css(".slip")) == ["No days lost."]
}

fn marked_days(tab: BrowserTab) -> List<Text> {
  tab.click("Calendar")
  forecast_days(tab).filter(row => row.contains("silent"))
}

test "Calendar marks a silence that only holds, and one whose reason is trouble" {
  expect marked_days(open_with_break(march(10))).is_empty()
  expect marked_days(open_with_break(march(11)))
    == ["Fri, Mar 12 Gmail is silent 13,500 86,500 100,000"]
  expect marked_days(open_with_break(march(25), bounced: 600))
    == ["Fri, Mar 26 Gmail is silent 6,750 93,250 100,000"]
}

test "Calendar names just the providers that are silent, until each has had mail" {
  long_ago = days_ending(january(31), 4)
  var warmup =
    warmup_of([rising("Gmail", long_ago), provider_of("New", 100_000), rising("Yahoo", long_ago)])

  // This one message goes to Yahoo.
  warmup.set_mailing(march(1), 1)
  expect marked_days(open_with(warmup)) == [
    "Mon, Mar 1 Gmail and Yahoo are silent 1 0 1",
    "Tue, Mar 2 Gmail is silent 17,875 282,125 300,000",
  ]
}

test "cuts for bounces and for silence don't stack, and the bounces win a tie" {
  tab = open_with_break(each(march(11), march(25)), bounced: 600)
  expect decision(tab) == "Fall 6,750" and reasons(tab)[0].starts_with("Feb 25 had 600 bounces")
}

test "a silence that cuts deeper than the bounces gives the reason, and they still hold it after" {
  tab = open_with_break(april(8), bounced: 600)
  expect decision(tab) == "Fall 4,000" and reasons(tab)[0].starts_with("This comes 43 days after")
  expect reasons(tab)[0].ends_with("It can rise again on Apr 14.")
}

test "each provider has its own gap, which is paid for once" {
  tab = open_with(warmup_of([
    rising("Gmail", last_days(4)),
    rising("Yahoo", days_ending(january(31), 4)),
  ]))
  expect decisions(tab) == ["Rise", "Fall"] and allowances(tab) == ["20,250", "6,750"]
  expect reasons(tab)[1]
    == "This comes 29 days after its last logged mail, on Jan 31. That's beyond the longest gap of 14 days, so the volume is cut from 13,500. It can rise again on Mar 2."

  tab.click("Log a day")
  fill_line(tab, "Gmail", "20250 0 0 0")
  fill_line(tab, "Yahoo", "6750 0 0 0")
  tab.click("Save day")
  expect decisions(tab) == ["Rise", "Rise"] and allowances(tab) == ["30,375", "10,125"]
  tab.click("Log")
  expect tab.texts(css(".log tbody tr"))[1]
    .starts_with("Mon, Mar 1 Yahoo Within limits 6,750 6,750 ")
}

test "the preview of a provider that's left out again counts its gap to the next sending day" {
  tab = open_with(warmup_of([
    provider_of("New", 9000),
    rising("Yahoo", days_ending(february(15), 4)),
  ]))
  expect decisions(tab) == ["Start", "Rise"]
  tab.click("Log a day")
  tab.type("Sent on", "2027-03-01")
  fill_line(tab, "Yahoo", "0")
  expect tab.texts(css(".preview"))[1] == "Hold 13,500"
}

test "mail that isn't logged looks like silence, even after completion" {
  set_time_limit(2m)
  tab = open_with(warmup_of([until_yesterday("Gmail", 4000, [Figures { sent: 4000 }])]))
  for (days, expected, heading) in [
    (13, "Moved 4,000", "Completed"),
    (1, "Hold 4,000", "Completed"),
    (14, "Fall 2,000", "Expected completion"),
  ] {
    wait(24h * days + 1m)
    expect decision(tab) == expected and tab.texts(css(".completion h2")) == [heading]
  }
}
