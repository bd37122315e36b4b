// The page looks at the clock once a minute, so its date is old just after midnight, as it is just
// after the computer wakes. A test's clock can't jump, so these cross midnight.
import clock { FakeClock }
import test_tabs { css, wait }
import ./page_helpers { arrivals, decision, fill_late, fill_line, open_with, rising_for }

with test_tabs

// 09:00:30 on March 1.
const morning = 1_803_891_630_000

test "complaints that are added just after midnight get the new date"
    with Clock = FakeClock { ms: morning } {
  tab = open_with(rising_for(6))
  wait(63h - 20s)
  expect tab.texts(css(".summary h2"))[0] == "Send today Wed, Mar 3"
  fill_late(tab, "Gmail", "Tue, Feb 23", "30")
  tab.click("Add complaints")

  wait(1m)
  for sent in [45_563, 68_345, 100_000] {
    tab.click("Log a day")
    fill_line(tab, "Gmail", "{sent} 0 0 0")
    tab.click("Save day")
  }

  expect arrivals(tab) == ["Arrived Mar 4"]
  expect tab.texts(css(".log tbody tr > :nth-child(5)"))[..3] == ["100,000", "68,345", "45,563"]
  tab.click("Allowances")
  expect decision(tab) == "Fall 50,000"
}
