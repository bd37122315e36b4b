import test_tabs { BrowserTab, css }
import ../page_helpers { allowances, is_form_open, open_with, problems, reasons, three_providers }

with test_tabs

fn open_limits() -> BrowserTab {
  tab = open_with(three_providers())
  tab.click("Settings")
  tab.click("Change limits")
  tab
}

test "new limits judge the log again, and the rules say what they are" {
  tab = open_limits()
  for (label, value) in [
    ("Complaint limit", "0.5"), ("Daily rise", "20"), ("Cut", "80"), ("Days judged", "3"),
  ] {
    tab.type(label, value)
  }

  tab.click("Save limits")
  expect tab.texts(css(".rules .stats dd")) == ["0.50%", "2.00%", "5.00%"]
  for words in [
    "last 3 sending days",
    "up by 20%. While those days have fewer than 200 messages in all, it goes up by 10%",
    "drops to 20% of",
    "40% of them come late",
  ] {
    expect tab.has_text(css(".rules"), words)
  }

  // iCloud's 0.40% is now within the limit, but is heading over it.
  tab.click("Allowances")
  expect allowances(tab) == ["5,400", "450", "250"]
  expect reasons(tab)[1].contains("The volume drops to 20% of 2,250.")
}

test "a setting that's out of range is refused, with its range" {
  tab = open_limits()
  tab.type("Days judged", "1")
  tab.click("Save limits")
  expect problems(tab) == ["Days judged has to be a whole number, from 2 to 14."]
  for limit in ["0", "0.005", "", "-1", "101"] {
    tab.type("Bounce limit", limit)
    tab.click("Save limits")
    expect problems(tab)
      == ["Bounce limit has to be a number with up to two decimals, from 0.01 to 100."]
    expect tab.is_focused("Bounce limit")
  }

  tab.click("Cancel")
  expect not is_form_open(tab) and tab.is_disabled("Undo last change")
}
