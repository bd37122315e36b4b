import test_tabs { BrowserTab, css, wait }
import ../page_helpers {
  allowances, decision, decisions, february, fill_day, fill_late, fill_line, is_form_open, march,
  open_correction, open_with, problems, rising_for, saved_text, split, three_providers,
}
import ../rules/entry { LateReport, Volume }
import ../rules/warmup { Warmup }

with test_tabs

test "logging today sets tomorrow's allowances, which outlast a reload" {
  tab = open_with(three_providers())
  fill_day(tab)
  expect tab.texts(css(".who small")) == ["6,750 allowed", "1,125 allowed", "250 allowed"]
  expect tab.texts(css(".preview")) == ["Rise 10,000", "Hold 1,125", "Hold 250"]
  tab.click("Save day")
  expect tab.is_visible("Logged Mon, Mar 1. Completion is now Wed, Mar 10.")

  tab.reload()
  expect tab.texts(css(".summary h2"))[0] == "Send tomorrow Tue, Mar 2"
  expect allowances(tab) == ["10,000", "1,125", "250"]
  expect split(tab) == ["11,375", "3,625", "15,000"]
}

test "each column is judged against its own limit" {
  tab = open_with(three_providers())
  fill_day(tab)
  for (figures, preview) in [
    ("6750 200 0 0", "Rise 10,000"),
    ("6750 0 200 0", "Fall 3,375"),
    ("6750 0 20 0", "Rise 10,000"),
    ("6750 0 0 20", "Fall 3,375"),
    ("6750 340 0 0", "Hold 6,750"),
  ] {
    fill_line(tab, "Gmail", figures)
    expect tab.texts(css(".preview"))[0] == preview
  }
}

test "a half-filled form is refused, and the focus goes to the first gap" {
  tab = open_with(three_providers())
  tab.click("Log a day")
  tab.click("Fill in Sent as planned")
  expect ["Gmail", "Yahoo", "iCloud"].map(name => tab.value("{name} Sent"))
    == ["6750", "1125", "250"]
  fill_line(tab, "Gmail", "6750 0 0 0")
  fill_line(tab, "iCloud", "250 0 251 0")
  tab.click("Save day")
  expect problems(tab) == ["Fill in Delayed, with 0 for none.", "Bounced can't be more than Sent."]
  expect tab.is_focused("Yahoo Delayed")
  tab.click("Cancel")
  expect split(tab) == ["8,125", "6,875", "15,000"]
}

test "a day has to have come, and to have had mail" {
  tab = open_with(three_providers())
  fill_day(tab)
  for (date, problem) in [
    ("2027-03-02", "That day hasn't come yet."),
    ("9999-12-31", "That day hasn't come yet."),
    ("", "Choose the day that the mail was sent."),
    ("0027-03-01", "Choose the day that the mail was sent."),  // This is a half-typed year.
    ("1027-03-01", "That's more than a year before the warm-up began. Check the date."),
  ] {
    tab.type("Sent on", date)
    tab.click("Save day")
    expect problems(tab) == [problem]
  }

  tab.type("Sent on", "2027-03-01")
  for name in ["Gmail", "Yahoo"] { fill_line(tab, name, "0") }
  tab.click("Save day")
  expect problems(tab) == ["Nothing was sent, and a day without mail doesn't belong in the log."]
}

test "a day can't be logged twice, but it can be corrected" {
  tab = open_with(three_providers())
  fill_day(tab)
  tab.type("Sent on", "2027-02-28")
  tab.click("Save day")
  expect problems(tab) == ["Sun, Feb 28 is already logged. Correct that day"]

  tab.click("Correct that day")
  tab.click("Discard")
  expect tab.value("Yahoo Bounced") == "90"
  tab.type("Yahoo Bounced", "9")
  tab.click("Save day")
  expect decisions(tab) == ["Rise", "Rise", "Hold"]
  expect allowances(tab) == ["6,750", "3,375", "250"]
}

test "a block of cells can be pasted from a spreadsheet" {
  tab = open_with(three_providers())
  tab.click("Log a day")
  tab.paste("Yahoo Sent", "1\t2\t3\t4\n1\t2\t3\t4\n1\t2\t3\t4\n")
  expect problems(tab) == ["Those cells don't fit here. Copy just the numbers."]
  tab.paste("Gmail Sent", "6,750\t0\t500\t0\r\n1125\t0\t0\t0\r\n250\t0\t0\t0\r\n")
  tab.click("Save day")
  expect allowances(tab) == ["3,375", "1,125", "250"]
}

test "Escape asks before it throws typing away" {
  tab = open_with(three_providers())
  tab.click("Log a day")
  tab.press("escape")
  expect not is_form_open(tab)

  fill_day(tab)
  tab.press("escape")
  tab.click("Keep editing")
  expect tab.value("Gmail Sent") == "6750"
  tab.press("escape")
  tab.click("Discard")
  expect not is_form_open(tab)
}

test "the browser asks before a reload throws typing away, and only then" {
  tab = open_with(three_providers())
  tab.click("Log a day")
  tab.reload()
  fill_day(tab)
  tab.click("Save day")
  tab.reload()
  expect tab.browser_messages() == []

  fill_day(tab)
  tab.reload()
  expect tab.browser_messages() == ["Leave site?"]
}

test "a day can be undone and redone" {
  tab = open_with(three_providers())
  fill_day(tab)
  tab.click("Save day")
  tab.click("Undo")
  expect allowances(tab)[0] == "6,750" and tab.is_disabled("Undo last change")
  tab.click("Redo")
  expect allowances(tab)[0] == "10,000"
}

test "the top bar undoes one change at a time, with the latest first" {
  tab = open_with(three_providers())
  fill_day(tab)
  tab.click("Save day")
  fill_late(tab, "Gmail", "Fri, Feb 26", "5")
  tab.click("Add complaints")
  expect allowances(tab)[0] == "1,000" and tab.is_visible("Undo")

  tab.click("Undo last change")
  expect allowances(tab)[0] == "10,000" and not tab.is_visible("Undo")
  tab.click("Undo last change")
  tab.reload()
  expect allowances(tab)[0] == "6,750"
}

test "the next morning, the page asks for yesterday" {
  tab = open_with(three_providers())
  expect tab.texts(css(".notice")) == []
  wait(24h + 1m)
  expect tab.texts(css(".notice"))
    == ["Yesterday isn't logged. If mail went out, log it before you use these allowances."]
  fill_day(tab)
  expect tab.value("Sent on") == "2027-03-01"
  tab.click("Save day")
  expect tab.texts(css(".notice")) == []
}

test "yesterday is filled in as it was planned, and not as this morning's complaints would have it" {
  tab = open_with(three_providers())
  wait(24h + 1m)
  fill_late(tab, "Gmail", "Fri, Feb 26", "9")
  tab.click("Add complaints")
  tab.click("Log a day")
  tab.click("Fill in Sent as planned")
  expect allowances(tab)[0] == "1,000" and tab.value("Gmail Sent") == "6750"
}

test "Next allowance lines up with the other headings" {
  tab = open_with(three_providers())
  fill_day(tab)
  boxes = tab.bounding_boxes(css(".line:first-child :is(label span, .heading)"))
  expect tab.is_visible("Next allowance") and boxes.size == 5
  expect boxes.all(box => box.y == boxes[0].y and box.height == boxes[0].height)
}

test "a correction says that the day's late complaints are counted on top" {
  tab = open_with(rising_for(4))
  fill_late(tab, "Gmail", "Sun, Feb 28", "12")
  tab.click("Add complaints")
  open_correction(tab, "Gmail", "Feb 28")
  expect tab.value("Gmail Complaints") == "0"
  expect tab.texts(css(".line .late"))
    == ["12 late complaints are counted on top of the Complaints typed here."]
  tab.click("Save day")
  tab.click("Allowances")
  expect decision(tab) == "Hold 13,500"

  open_correction(tab, "Gmail", "Feb 27")
  expect is_form_open(tab) and not tab.has_text(css(".form-dialog"), "late complaint")
}

test "a correction accounts for each of the day's complaints, even those that come while it's open" {
  batches: List<List<Volume>> = [[], [1], [4, 7]]
  reports = [each(batches), each(batches), each(batches)]
  var warmup = three_providers()
  for i, name in ["Gmail", "Yahoo", "iCloud"] {
    warmup.add_late(name, february(27), LateReport { arrived: march(1), count: 20 })
    for count in reports[i] {
      warmup.add_late(name, february(28), LateReport { arrived: march(1), count })
    }
  }

  tab = open_with(each(warmup, three_providers()))
  open_correction(tab, "Gmail", "Feb 28")
  tab.store(:unsent, "warm-up", saved_text(warmup))
  for i, (name, typed) in [("Gmail", "2"), ("Yahoo", "0"), ("iCloud", "1")] {
    late = reports[i].sum(count => Int(count))
    told = tab.texts(css(".line[aria-label={name}] .late")).map(it => Text(it.cut(' ').0))
    expect told == if late == 0 { [] } else { ["{late}"] }
    expect tab.value("{name} Complaints") == typed
  }
}

test "a day can be logged up to 366 days before the warm-up began" {
  tab = open_with(Warmup { ..rising_for(0), started: march(1) })
  tab.click("Log a day")
  fill_line(tab, "Gmail", "4000 0 0 0")
  tab.type("Sent on", "2026-02-27")
  tab.click("Save day")
  expect problems(tab) == ["That's more than a year before the warm-up began. Check the date."]
  tab.type("Sent on", "2026-02-28")
  tab.click("Save day")
  expect not is_form_open(tab) and tab.has_text(css("body"), "Logged Sat, Feb 28.")
}
