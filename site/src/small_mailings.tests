// A mailing that's far smaller than its allowance says little, so it can't undo the warming.
import test_tabs { BrowserTab, css }
import ./page_helpers { decisions, february, open_with, reasons, split, until_yesterday }
import ./rules/entry { Figures, Volume }
import ./rules/helpers { warmup_of }

with test_tabs

// The earlier days each sent just their allowance. Yesterday had `allowed` and `figures`.
fn open_after(list: Volume, earlier: [Figures], allowed: Volume, figures: Figures) -> BrowserTab {
  var gmail = until_yesterday("Gmail", list, earlier + [Figures { sent: allowed }])
  gmail.history.record(february(28), allowed, figures)
  open_with(warmup_of([gmail]))
}

test "one bounce in a small mailing holds at the level reached" {
  earlier = [Figures { sent: 4000 }, Figures { sent: 6000 }]
  tab = open_after(100_000, earlier, 9000, Figures { sent: 30, bounced: 1 })
  expect decisions(tab) == ["Hold"] and split(tab) == ["6,000", "94,000", "100,000"]
  expect reasons(tab) == [
    "Feb 28 had 1 bounce in 30 (3.34%). That's over the 2.00% limit, but could be chance. It can rise again on Mar 6.",
  ]

  expect tab.texts(css(".finish")) == ["Fri, Mar 12"]
}

test "a small mailing holds a whole list, unless it's clearly over" {
  (bounced, decision, on_new) = each((1, "Hold", "72,000"), (3, "Fall", "10"))
  tab = open_after(72_000, [Figures { sent: 72_000 }; 4], 72_000, Figures { sent: 20, bounced })
  expect decisions(tab) == [decision] and split(tab)[0] == on_new
}

test "a small mailing after a cut doesn't deepen it" {
  earlier = [Figures { sent: 4000 }, Figures { sent: 6000, bounced: 300 }]
  tab = open_after(100_000, earlier, 3000, Figures { sent: 25 })
  expect decisions(tab) == ["Hold"] and split(tab)[0] == "3,000"
}

test "a hold is no more than was ever sent" {
  tab = open_after(100_000, [], 400, Figures { sent: 100, bounced: 3 })
  expect decisions(tab) == ["Hold"] and split(tab)[0] == "100"
}

test "a cut is a fall from the level reached, even if it's more than was last sent" {
  earlier = [Figures { sent: 4000, complaints: 40 }, Figures { sent: 6000 }]
  tab = open_after(100_000, earlier, 9000, Figures { sent: 30 })
  expect decisions(tab) == ["Fall"] and split(tab)[0] == "2,000"
  expect reasons(tab)[0].contains("The volume drops to 50% of 4,000.")
}
