import test_tabs { BrowserTab }
import ../page_helpers {
  allowances, decisions, fill_day, open_with, problems, reasons, rising_for, split, three_providers,
}

with test_tabs

fn set_total(tab: BrowserTab, total: Str) {
  tab.click("Change total")
  tab.type("Messages in all", total)
  tab.click("Save total")
}

test "a total that doesn't divide evenly still adds up" {
  tab = open_with(three_providers())
  set_total(tab, "1,001")
  expect split(tab) == ["1,001", "0", "1,001"] and allowances(tab) == ["667", "267", "67"]
  expect reasons(tab)[0].ends_with("The allowance is 6,750, but this mailing is smaller.")
  expect tab.is_visible("This day only")

  set_total(tab, "99,999")
  expect split(tab) == ["8,125", "91,874", "99,999"]
  set_total(tab, "")
  expect split(tab) == ["8,125", "6,875", "15,000"]
  set_total(tab, "0")
  expect problems(tab) == ["The total has to be a whole number from 1 to 100,000,000."]
}

test "a small mailing is for its day only, and doesn't earn a rise" {
  tab = open_with(three_providers())
  set_total(tab, "3000")
  fill_day(tab)
  tab.click("Fill in Sent as planned")
  expect tab.value("Gmail Sent") == "2000"
  tab.type("iCloud Sent", "0")
  tab.click("Save day")
  expect split(tab)[2] == "15,000" and decisions(tab)[0] == "Hold" and allowances(tab)[0] == "6,750"
  expect reasons(tab)[0]
    == "The last allowance wasn't used. The most used lately is 4,500. It can rise again on Mar 3."
}

test "the plan can be copied as a message" {
  tab = open_with(three_providers())
  tab.click("Copy plan")
  expect (tab.copied() else "").lines() == [
    "Mon, Mar 1: 8,125 from news@new.example, 6,875 from news@old.example",
    "Gmail (rise): 6,750 new, 3,250 old",
    "Yahoo (fall): 1,125 new, 2,875 old",
    "iCloud (hold): 250 new, 750 old",
  ]
}

test "Undo goes back 50 changes, and no further" {
  set_time_limit(2m)
  tab = open_with(rising_for(4))
  for total in 1..=51 { set_total(tab, "{total}") }
  for _ in 0..50 { tab.click("Undo last change") }
  expect tab.is_disabled("Undo last change") and split(tab)[2] == "1"
}
