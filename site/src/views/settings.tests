import test_tabs { BrowserTab, css, open_tab }
import ../page_helpers { allowances, decisions, open_with, problems, split, three_providers }

with test_tabs

fn open_settings() -> BrowserTab {
  tab = open_with(three_providers())
  tab.click("Settings")
  tab
}

fn save_provider(tab: BrowserTab, name: Str, total: Str) {
  tab.type("Name", name)
  tab.type("Messages a day", total)
  tab.click("Save provider")
}

test "a provider that's added starts from its own first day" {
  tab = open_settings()
  tab.click("Add a provider")
  for (name, total, problem) in [
    (" ", "500", "Give the provider a name."),
    ("gmail", "500", "There's already a provider with that name."),
    ("AOL", "0", "Messages a day has to be a whole number from 1 to 100,000,000."),
  ] {
    save_provider(tab, name, total)
    expect problems(tab) == [problem]
  }

  save_provider(tab, "AOL", "5,000")
  expect tab.texts(css(".providers li"))[3] == "AOL 5,000 a day, starting from 200"
  expect split(tab) == ["8,325", "11,675", "20,000"]
}

test "neither a new name nor a larger list lifts a provider that's over a limit" {
  tab = open_settings()
  tab.click("Change Yahoo")
  tab.type("Starting volume", "9000")
  save_provider(tab, "Yahoo and AOL", "40000")
  tab.click("Allowances")
  expect decisions(tab) == ["Rise", "Fall", "Hold"] and allowances(tab) == ["6,750", "1,125", "250"]
  expect split(tab) == ["8,125", "42,875", "51,000"]
}

test "providers can be removed, all but the last" {
  tab = open_settings()
  for name in ["Gmail", "Yahoo", "iCloud"] {
    tab.click("Change {name}")
    tab.click("Remove it and its log")
  }

  expect problems(tab) == ["A warm-up needs at least one provider."]
  expect split(tab) == ["250", "750", "1,000"]
}

test "the addresses can be changed, but have to differ" {
  tab = open_settings()
  tab.click("Change addresses")
  for (address, problem) in [
    ("hello", "Give the new address, as in news@example.com."),
    ("News@old.example", "The two addresses are the same."),
  ] {
    tab.type("New address", address)
    tab.click("Save addresses")
    expect problems(tab) == [problem]
  }

  tab.type("New address", "hello@new.example")
  tab.click("Save addresses")
  expect tab.texts(css("hgroup > *")) == ["hello@new.example", "Taking over from news@old.example"]
}

test "the example's days earn nothing for the team's own address" {
  tab = open_tab("/")
  tab.click("Settings")
  tab.click("Change addresses")
  tab.type("New address", "ours@new.example")
  tab.click("Save addresses")
  tab.click("Allowances")
  expect allowances(tab) == ["400"; 5] and decisions(tab) == ["Start"; 5]
  expect not tab.is_visible("Start your own") and tab.texts(css(".notice")) == []
}

test "the example is still called one while it has its own new address" {
  tab = open_tab("/")
  tab.click("Settings")
  tab.click("Change addresses")
  tab.click("Save addresses")
  expect tab.is_visible("Start your own")
}
