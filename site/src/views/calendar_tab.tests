import test_tabs { BrowserTab, css }
import ../page_helpers {
  april, completion, decisions, february, forecast_days, march, open_with, plan_day, problems,
  rising_for, saved_text, split, twice_weekly, until_yesterday,
}
import ../rules/dates { year_after }
import ../rules/entry { Figures }
import ../rules/helpers { provider_of, warmup_of }
import ../rules/policy { Policy }
import ../rules/provider { Provider }
import ../rules/warmup { Break, Warmup, every_weekday }

with test_tabs

fn open_calendar(warmup: Warmup) -> BrowserTab {
  tab = open_with(warmup)
  tab.click("Calendar")
  tab
}

fn toggle_weekdays(tab: BrowserTab, labels: [Str]) {
  tab.click("Change weekdays")
  for label in labels { tab.click(label) }
  tab.click("Save weekdays")
}

test "the weekdays can be changed, and the forecast's days follow" {
  tab = open_calendar(Warmup { ..twice_weekly(), weekdays: every_weekday })
  expect tab.is_visible("Mail goes on all seven weekdays.") and plan_day(tab) == "Mon, Mar 1"
  toggle_weekdays(tab, ["Monday", "Wednesday", "Friday", "Saturday", "Sunday"])
  expect tab.is_visible("Mail goes on Tuesdays and Thursdays.")
  expect tab.stored(:unsent, "warm-up") == saved_text(twice_weekly())
  expect forecast_days(tab) == [
    "Tue, Mar 2 20,250 79,750 100,000",
    "Thu, Mar 4 30,375 69,625 100,000",
    "Tue, Mar 9 45,563 54,437 100,000",
    "Thu, Mar 11 68,345 31,655 100,000",
    "Tue, Mar 16 100,000 0 100,000",
  ]

  tab.click("Undo")
  expect plan_day(tab) == "Mon, Mar 1"
}

test "no weekdays at all is refused" {
  tab = open_calendar(twice_weekly())
  toggle_weekdays(tab, ["Tuesday", "Thursday"])
  expect problems(tab) == ["Choose at least one weekday."]
  expect tab.stored(:unsent, "warm-up") == saved_text(twice_weekly())
}

fn add_break(tab: BrowserTab, first: Str, last: Str) {
  tab.click("Add a break")
  tab.type("First day", first)
  tab.type("Last day", last)
  tab.click("Save break")
}

test "a break puts the plan off, until it's removed" {
  tab = open_calendar(twice_weekly())
  expect tab.is_visible("There are no breaks.")
  add_break(tab, "2027-03-02", "2027-03-09")
  expect plan_day(tab) == "Thu, Mar 11" and split(tab)[0] == "20,250"
  expect completion(tab) == "Thu, Mar 25" and tab.is_visible(css(".reminder"))
  tab.click("Allowances")
  expect decisions(tab) == ["Rise"]

  tab.click("Calendar")
  tab.click("Remove the break of Tue, Mar 2 to Tue, Mar 9")
  expect plan_day(tab) == "Tue, Mar 2"
  tab.click("Undo")
  tab.reload()
  expect plan_day(tab) == "Thu, Mar 11"
}

test "breaks may overlap or be past, and a double click removes only one" {
  tab = open_calendar(twice_weekly())
  add_break(tab, "2027-03-04", "2027-03-04")
  add_break(tab, "2027-03-02", "2027-03-09")
  add_break(tab, "2026-02-25", "2027-02-25")
  expect tab.texts(css(".breaks li > div")) == [
    "Wed, Feb 25, 2026 to Thu, Feb 25 366 days",
    "Tue, Mar 2 to Tue, Mar 9 8 days",
    "Thu, Mar 4 1 day",
  ]

  expect split(tab)[0] == "20,250"
  tab.double_click(css(".breaks li:nth-child(2) button"))
  expect forecast_days(tab)[..2]
    == ["Tue, Mar 2 20,250 79,750 100,000", "Tue, Mar 9 30,375 69,625 100,000"]
}

test "a break that's backwards or too long is refused, and nothing changes" {
  (first, last, problem) = each(
    ("2027-03-09", "2027-03-02", "The last day can't be before the first."),
    ("2027-03-02", "2028-03-02", "A break can't be longer than 366 days."),
    ("2027-03-02", "", "Choose the first and last days."),
  )
  tab = open_calendar(twice_weekly())
  add_break(tab, first, last)
  expect problems(tab) == [problem] and tab.stored(:unsent, "warm-up") == saved_text(twice_weekly())
}

fn add_mailing(tab: BrowserTab, day: Str, total: Str) {
  tab.click("Add a special mailing")
  tab.type("Day", day)
  tab.type("Messages in all", total)
  tab.click("Save mailing")
}

test "a special mailing goes on a Saturday in a break, until it's taken back" {
  tab = open_calendar(twice_weekly(breaks: [Break { first: march(2), last: march(9) }]))
  add_mailing(tab, "2027-03-06", "30,000")
  expect plan_day(tab) == "Sat, Mar 6" and split(tab) == ["20,250", "9,750", "30,000"]
  expect completion(tab) == "Tue, Mar 23"
  expect forecast_days(tab)[..2]
    == ["Sat, Mar 6 20,250 9,750 30,000", "Thu, Mar 11 30,375 69,625 100,000"]

  match each("undo", "remove", "blank") {
    "undo" => tab.click("Undo")
    "remove" => tab.click("Remove the special mailing of 30,000 on Sat, Mar 6")
    else => {
      tab.click("Change total")
      expect tab.has_text(css(".form-dialog"), "Leave it blank to send nothing")
      tab.type("Messages in all", "")
      tab.click("Save total")
    }
  }

  expect plan_day(tab) == "Thu, Mar 11" and tab.is_visible("There are no special mailings.")
}

test "a special mailing is for any day up to a year ahead, and a day has only one" {
  tab = open_calendar(twice_weekly())
  for (day, total, problem) in [
    ("", "500", "Choose the day that the mail goes."),
    ("2028-03-02", "500", "That's more than a year ahead."),
    ("2028-03-01", "", "The total has to be a whole number from 1 to 100,000,000."),
  ] {
    add_mailing(tab, day, total)
    expect problems(tab) == [problem]
    tab.click("Cancel")
  }

  for (day, total) in [("2028-03-01", "500"), ("2027-02-20", "600"), ("2028-03-01", "700")] {
    add_mailing(tab, day, total)
  }

  expect tab.texts(css(".mailings li > div"))
    == ["Sat, Feb 20 600 in all", "Wed, Mar 1, 2028 700 in all"]
  tab.click("Add a special mailing")
  tab.type("Day", "2027-02-20")
  expect tab.is_visible("This replaces that day's special mailing of 600.")
}

test "a long forecast has pages, and gives the years of other years' days" {
  tab = open_calendar(Warmup {
    ..warmup_of([provider_of("Gmail", 100_000_000)]),
    policy: Policy { rise_percent: 10 },
    weekdays: [:monday],
  })

  expect forecast_days(tab).size == 25
  for _ in 0..4 { tab.click("Next page") }
  expect forecast_days(tab).last() == "Mon, Jun 25, 2029 100,000,000 0 100,000,000"
}

// Whether anything in the forecast is cut off, or has to be scrolled to.
fn is_cut_off(tab: BrowserTab) -> Bool {
  tab.overflows_horizontally(css("html, .calendar .panel, .forecast, .forecast td"))
}

test "the forecast's figures show whole on a phone, a tablet and a laptop" {
  set_time_limit(2m)
  tab = open_calendar(twice_weekly(breaks: [Break { first: march(5), last: april(5) }]))
  for width in [390, 800, 1280] {
    tab.resize(width, 800)
    expect tab.texts(css(".forecast tbody tr:nth-child(3) td"))
      == ["Tue, Apr 6 Gmail is silent", "15,187", "84,813", "100,000"]
    expect not is_cut_off(tab)
  }
}

// Its rows have years, six figures in each column and a long name that's silent, and it has pages.
test "the widest forecast of under a million shows whole at any width" {
  set_time_limit(3m)
  name = "Mecklenburg-Vorpommern Universitätsrechenzentrum"
  provider = until_yesterday(name, 999_999, [Figures { sent: 444_444 }])
  tab = open_calendar(Warmup {
    ..warmup_of([Provider { ..provider, first_volume: 80_000 }]),
    policy: Policy { rise_percent: 10 },
    weekdays: [:wednesday],
    breaks: [Break { first: march(1), last: year_after(february(28)) }],
  })

  expect forecast_days(tab)[0] == "Wed, Mar 1, 2028 {name} is silent 80,000 919,999 999,999"
  expect tab.is_visible("Next page")
  var cut_off = List<Int>()
  for width in 390..=1400 by 10 {
    tab.resize(width, 800)
    if is_cut_off(tab) { cut_off.push(width) }
  }

  expect cut_off == []
}

test "a double click removes only one special mailing" {
  tab = open_calendar(rising_for(4))
  add_mailing(tab, "2027-03-03", "500")
  add_mailing(tab, "2027-03-04", "600")
  tab.double_click(css(".mailings li:first-child button"))
  expect tab.texts(css(".mailings li > div")) == ["Thu, Mar 4 600 in all"]
}
