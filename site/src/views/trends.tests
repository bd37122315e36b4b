import test_tabs { BrowserTab, css, wait }
import ../rules/entry { Figures }
import ../rules/helpers { provider_of, warmup_of }
import ../page_helpers { fill_late, open_with, three_providers, until_yesterday }

with test_tabs

// An attribute of each day in a chart, or of the `part` inside it.
fn each_day(tab: BrowserTab, chart: Str, part: Str, name: Str) -> List<Text> {
  days = "[aria-label='{chart}'] .day"
  List.filled_by(tab.count(css(days)), i => {
    tab.attribute(css("{days}:nth-child({i + 1}) {part}"), name) else ""
  })
}

fn percent(style: Str) -> Int {
  (style.cut(':').1 else "").cut('%').0.trim().to_int() else -1
}

fn heights(tab: BrowserTab, chart: Str) -> List<Int> {
  each_day(tab, chart, ".bar", "style").map(percent)
}

fn tones(tab: BrowserTab, chart: Str) -> List<Text> { each_day(tab, chart, ".bar", "data-tone") }

fn tips(tab: BrowserTab, chart: Str) -> List<Text> { each_day(tab, chart, "", "data-tip") }

fn line_height(tab: BrowserTab, chart: Str) -> Int {
  percent(tab.attribute(css("[aria-label='{chart}'] .line"), "style") else "")
}

test "the overall chart has what was sent, and then what's planned up to the whole list" {
  tab = open_with(three_providers())
  chart = "Volume from the new address"
  expect tips(tab, chart)[..5] == [
    "Feb 26: 3,000 sent",
    "Feb 27: 4,700 sent",
    "Feb 28: 7,000 sent",
    "Mar 1: 8,125 planned",
    "Mar 2: 11,375 planned",
  ]
  expect heights(tab, chart) == [20, 31, 47, 54, 76, 76, 76, 76, 80, 87, 98, 100]
  expect tones(tab, chart)[2..4] == ["sent", "planned"]
  expect percent(tab.attribute(css(".split-bar div"), "style") else "") == 54
}

test "each provider's charts are drawn from its own days" {
  tab = open_with(three_providers())
  tab.click("Trends")
  expect tab.texts(css(".trend header")) == [
    "Gmail Rise Whole list from Mar 2",
    "Yahoo Fall Whole list from Mar 9",
    "iCloud Hold Whole list from Mar 9",
  ]
  expect heights(tab, "Yahoo volume") == [25, 38, 56, 28, 28, 28, 28, 28, 42, 63, 95, 100]
  expect heights(tab, "Gmail delayed") == [13, 27, 13] and line_height(tab, "Gmail delayed") == 67
  expect heights(tab, "Yahoo bounced") == [0, 0, 100] and line_height(tab, "Yahoo bounced") == 50
  expect tones(tab, "Yahoo bounced") == ["within", "within", "over"]
  expect tones(tab, "iCloud complaints") == ["within", "doubtful"]
}

test "late complaints are drawn on the day they were sent" {
  tab = open_with(three_providers())
  tab.click("Trends")
  fill_late(tab, "Gmail", "Fri, Feb 26", "3")
  tab.click("Add complaints")
  expect tips(tab, "Gmail complaints") == [
    "Feb 26: 4 complaints in 2,000 (0.20%), 3 late. Just over.",
    "Feb 27: 0 complaints in 3,000 (0.00%). Within limits.",
    "Feb 28: 2 complaints in 4,500 (0.05%). Within limits.",
  ]
  expect percent(tab.attribute(css(".day:first-child .late"), "style") else "") == 75
}

test "the key for late complaints is neutral, since they may be within the limit" {
  tab = open_with(three_providers())
  tab.click("Trends")
  expect tab.texts(css(".legend li:has([data-tone=neutral] .late)")) == ["Came late"]
}

test "days that are no longer judged are faded, and a provider with no days has no rates" {
  tab = open_with(warmup_of([
    until_yesterday("Gmail", 9000, [Figures { sent: 1000 }; 7]),
    provider_of("New", 1000),
  ]))
  tab.click("Trends")
  expect each_day(tab, "Gmail bounced", ".bar", "class").map(it => it.contains("faded"))
    == [true, true, false, false, false, false, false]
  expect heights(tab, "New bounced") == []
}

test "a provider that has moved says since when, and each chart says what its line is" {
  tab = open_with(warmup_of([until_yesterday("Gmail", 1000, [Figures { sent: 1000 }; 2])]))
  tab.click("Trends")
  expect tab.texts(css(".trend header")) == ["Gmail Moved Whole list since Feb 27"]
  expect tab.texts(css(".trend .line-key"))
    == ["Whole list 1,000", "Limit 5.00%", "Limit 2.00%", "Limit 0.10%"]
  expect tab.texts(css(".completion figcaption span")) == ["Feb 27", "Whole list 1,000", "Feb 28"]
}

test "the planned volumes can be read with the keyboard" {
  tab = open_with(three_providers())
  tab.focus("Copy plan")
  for key in ["tab", "right", "right", "right", "right"] { tab.press(key) }
  wait(1s)
  expect tab.texts(css("[role=tooltip]")) == ["Mar 2: 11,375 planned"]
}

test "the keyboard reaches every tooltip, with one stop of Tab for each chart" {
  tab = open_with(three_providers())
  for section in ["Allowances", "Calendar", "Log", "Settings", "Trends"] {
    tab.click(section)
    expect tab.count(css("[data-tip]:not(button, .chart .day)")) == 0
  }

  charts = ["Volume from the new address"] + ["Gmail", "Yahoo", "iCloud"].flat_map(name => {
    ["volume", "delayed", "bounced", "complaints"].map(it => "{name} {it}")
  })

  expect tab.count(css(".chart")) == charts.size
  for chart in charts {
    stop = css("[aria-label='{chart}'] [tabindex='0']")
    expect tab.count(stop) == 1
    tab.focus(stop)
    for day in 1..=tips(tab, chart).size {
      expect tab.is_focused(css("[aria-label='{chart}'] .day:nth-child({day})"))
      tab.press("right")
    }

    expect tab.count(stop) == 1 and tab.is_focused(stop)
  }
}
