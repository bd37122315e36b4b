// Whatever this tab is in the middle of, it never erases what another has saved. That holds even if
// it didn't hear of it, as a frozen tab doesn't.
import test_tabs { BrowserTab, css, open_tab, wait }
import ./backup
import ./page_helpers {
  allowances, arrivals, decision, february, fill_day, fill_late, fill_line, fill_setup,
  is_form_open, last_days, march, open_correction, open_with, problems, reasons, restore, rising,
  rising_for, saved_text, three_providers,
}
import ./rules/entry { Figures, LateReport }
import ./rules/helpers { provider_of, warmup_of }
import ./rules/warmup { Break, Line, Mailing, Warmup, Weekday }

with test_tabs

// There's one for each form that changes the warm-up.
type Job =
  | log
  | correct
  | complain
  | set_limits
  | change_provider
  | set_addresses
  | set_total
  | set_weekdays
  | add_break
  | add_mailing

fn begin(tab: BrowserTab, job: Job) {
  if job is :set_limits | :change_provider | :set_addresses { tab.click("Settings") }
  if job is :set_weekdays | :add_break | :add_mailing { tab.click("Calendar") }
  match job {
    :log => fill_day(tab)
    :correct => {
      open_correction(tab, "Yahoo", "Feb 27")
      tab.type("Yahoo Delayed", "7")
    }
    :complain => fill_late(tab, "Gmail", "2027-02-27", "2")
    :set_limits => open_and_type(tab, "Change limits", "Daily rise", "20")
    :change_provider => open_and_type(tab, "Change Gmail", "Starting volume", "300")
    :set_addresses => open_and_type(tab, "Change addresses", "Old address", "mine@old.example")
    :set_total => open_and_type(tab, "Change total", "Messages in all", "5000")
    :set_weekdays => for target in ["Change weekdays", "Sunday"] { tab.click(target) }
    :add_break => {
      open_and_type(tab, "Add a break", "First day", "2027-03-04")
      tab.type("Last day", "2027-03-05")
    }
    :add_mailing => {
      open_and_type(tab, "Add a special mailing", "Day", "2027-03-06")
      tab.type("Messages in all", "800")
    }
  }
}

fn open_and_type(tab: BrowserTab, button: Str, field: Str, text: Str) {
  tab.click(button)
  tab.type(field, text)
}

fn save(tab: BrowserTab) { tab.click(css(".form-dialog button.primary")) }

// What `begin` types, and nothing else.
fn do_here(edit warmup: Warmup, job: Job) {
  today = march(1)
  match job {
    :log => warmup.log_day(today, [
      Line { provider: "Gmail", figures: Figures { sent: 6750 } },
      Line { provider: "Yahoo", figures: Figures { sent: 1125 } },
    ])
    :correct => warmup.log_day(february(27), [
      Line { provider: "Yahoo", figures: Figures { sent: 1500, delayed: 7 } },
    ])
    :complain => warmup.add_late("Gmail", february(27), LateReport { arrived: today, count: 2 })
    :set_limits => warmup.policy.rise_percent = 20
    :change_provider => warmup.providers[0].first_volume = 300
    :set_addresses => warmup.old_address = "mine@old.example"
    :set_total => warmup.set_mailing(today, 5000)
    :set_weekdays => warmup.weekdays = Weekday.all[..6]
    :add_break => warmup.add_break(Break { first: march(4), last: march(5) })
    :add_mailing => warmup.set_mailing(march(6), 800)
  }
}

// The other tab's work, with the same form but other figures.
fn done_elsewhere(job: Job, is_example: Bool = false) -> Warmup {
  var warmup = Warmup { ..three_providers(), is_example }
  today = march(1)
  bad_day = [Line { provider: "Gmail", figures: Figures { sent: 3000, bounced: 900 } }]
  match job {
    :log => warmup.log_day(today, bad_day)
    :correct => warmup.log_day(february(27), bad_day)
    :complain => warmup.add_late("Gmail", february(27), LateReport { arrived: today, count: 9 })
    :set_limits => warmup.policy.bounce_limit = 0.10
    :change_provider => warmup.put_provider("Gmail", "Gmail", 500, 1000)
    :set_addresses => warmup.new_address = "theirs@new.example"
    :set_total => warmup.set_mailing(today, 700)
    :set_weekdays => warmup.weekdays = [:monday, :sunday]
    :add_break => warmup.add_break(Break { first: march(5), last: march(8) })
    :add_mailing => warmup.set_mailing(march(6), 900)
  }

  warmup
}

fn saved(tab: BrowserTab) -> Text? { tab.stored(:unsent, "warm-up") }

// A new address may be another customer's warm-up, which no open form is about.
fn clashes(mine: Job, theirs: Job) -> Bool {
  theirs == :set_addresses or (mine == theirs and mine is not :complain | :add_break)
}

test "a form adds its change to another tab's, or is refused if the two clash" {
  (mine, theirs) = (each(Job.all), each(Job.all))
  elsewhere = done_elsewhere(theirs)
  var expected = copy elsewhere
  if not clashes(mine, theirs) { do_here(edit expected, mine) }

  for is_heard in [true, false] {
    tab = open_with(three_providers(), browser: "{is_heard}")
    begin(tab, mine)
    tab.store(:unsent, "warm-up", saved_text(elsewhere), is_heard: is_heard)
    save(tab)
    expect saved(tab) == saved_text(expected)
    expect problems(tab).size == if clashes(mine, theirs) { 1 } else { 0 }
  }
}

test "a provider isn't removed from a warm-up that has taken this one's place" {
  tab = open_with(three_providers())
  begin(tab, :change_provider)
  theirs = saved_text(done_elsewhere(:set_addresses))
  tab.store(:unsent, "warm-up", theirs)
  tab.click("Remove it and its log")
  expect saved(tab) == theirs
  expect problems(tab)
    == ["This was changed meanwhile, perhaps in another tab. Close it and open it again."]
}

test "removing a special mailing doesn't erase the total that another tab has given its day" {
  var warmup = three_providers()
  do_here(edit warmup, :add_mailing)
  tab = open_with(warmup)
  tab.click("Calendar")
  theirs = saved_text(done_elsewhere(:add_mailing))
  tab.store(:unsent, "warm-up", theirs, is_heard: false)
  tab.click("Remove the special mailing of 800 on Sat, Mar 6")
  expect saved(tab) == theirs
}

test "no way to undo or redo erases another tab's change" {
  presses = each(["Undo"], ["Undo last change"], ["Undo last change", "Redo"])
  tab = open_with(three_providers())
  begin(tab, :complain)
  save(tab)
  for target in presses[..presses.size - 1] { tab.click(target) }
  theirs = saved_text(done_elsewhere(:correct))
  tab.store(:unsent, "warm-up", theirs, is_heard: false)
  tab.click(presses[presses.size - 1])
  expect saved(tab) == theirs and tab.is_disabled("Undo last change") and tab.is_disabled("Redo")
}

test "a backup only replaces the example without a question if it's still the example" {
  tab = open_tab("/")
  tab.store(:unsent, "warm-up", saved_text(three_providers()), is_heard: false)
  restore(tab, backup.write(warmup_of([provider_of("Gmail", 1000)])))
  expect tab.is_visible("Replace the log for news@new.example?")
}

fn address(tab: BrowserTab) -> Text { tab.texts(css("h1"))[0] }

test "Replace doesn't erase a warm-up that another tab began while the question was open" {
  (first, second) = (open_with(rising_for(4)), open_tab("/"))
  text = backup.write(rising_for(6))
  restore(first, text)
  expect first.is_visible("Replace the log for news@new.example?")

  fill_setup(second, address: "theirs@new.example")
  for target in ["Begin", "Replace", "Log a day"] { second.click(target) }
  fill_line(second, "Gmail", "800 0 0 0")
  fill_line(second, "Others", "0")
  save(second)
  theirs = saved(second)
  first.click("Replace")
  expect saved(first) == theirs
  expect first.texts(css(".alert.danger")) == [
    "Another tab saved while you were being asked, so nothing has changed. To replace what's there now, restore the backup again.",
  ]

  restore(first, text)
  expect first.is_visible("Replace the log for theirs@new.example?")
  expect first.is_visible("It has 1 day. To keep them, cancel and save a backup first.")
  first.click("Replace")
  expect saved(first) == saved_text(rising_for(6)) and first.texts(css(".alert.danger")) == []
}

test "Begin doesn't erase a warm-up that another tab began while the form was open" {
  (first, second) = (open_tab("/"), open_tab("/"))
  fill_setup(first)
  fill_setup(second, address: "theirs@new.example")
  second.click("Begin")
  theirs = saved(second)
  for _ in 0..2 {
    first.click("Begin")
    expect saved(first) == theirs
    expect problems(first) == [
      "Another tab has saved since this was opened, so nothing has changed. Close it and open it again.",
    ]
  }

  first.click("Cancel")
  fill_setup(first)
  first.click("Begin")
  expect address(second) == "mine@new.example" and not is_form_open(first)
}

// There's one for each form or question that throws something away.
type Eraser = begin | replace_by_setup | replace_by_backup | remove_provider | take_over_example

// Goes as far as the last click, and returns its target.
fn prepare(tab: BrowserTab, eraser: Eraser) -> Text {
  match eraser {
    :begin | :replace_by_setup => fill_setup(tab)
    :replace_by_backup => restore(tab, backup.write(rising_for(6)))
    :remove_provider => for target in ["Settings", "Change Gmail"] { tab.click(target) }
    :take_over_example => {
      tab.click("Settings")
      open_and_type(tab, "Change addresses", "New address", "mine@new.example")
    }
  }

  if eraser == :replace_by_setup { tab.click("Begin") }
  match eraser {
    :begin => "Begin"
    :replace_by_setup | :replace_by_backup => "Replace"
    :remove_provider => "Remove it and its log"
    :take_over_example => "Save addresses"
  }
}

// The other tab's jobs on the log and on a provider are all for Gmail.
table would_erase(eraser: Eraser, theirs: Job) -> Bool {
  :begin or :replace_by_setup or :replace_by_backup | _ => true
  _                | :log or :correct or :complain      => true
  _                | :set_addresses                     => true
  :remove_provider | :change_provider                   => true
  _                | _                                  => false
}

test "nothing throws away what another tab has saved since it was opened" {
  (eraser, theirs, is_heard) = (each(Eraser.all), each(Job.all), each(true, false))
  is_example = eraser is :begin | :take_over_example
  tab = open_with(Warmup { ..three_providers(), is_example })
  last_click = prepare(tab, eraser)
  var expected = done_elsewhere(theirs, is_example: is_example)
  tab.store(:unsent, "warm-up", saved_text(expected), is_heard: is_heard)
  tab.click(last_click)

  is_refused = would_erase(eraser, theirs)
  if not is_refused and eraser == :remove_provider { expected.remove_provider("Gmail") }
  if not is_refused and eraser == :take_over_example {
    expected.set_addresses("mine@new.example", "news@old.example", march(1))
  }

  expect saved(tab) == saved_text(expected)
  expect tab.count(css(".alert.danger")) == if is_refused { 1 } else { 0 }
}

test "what another tab saved before setup or a restore was begun doesn't stop it" {
  tab = open_with(three_providers())
  theirs = saved_text(done_elsewhere(:log))
  tab.store(:unsent, "warm-up", theirs, is_heard: each(true, false))
  last_click = prepare(tab, each(Eraser.replace_by_setup, Eraser.replace_by_backup))
  expect tab.is_visible("It has 4 days. To keep them, cancel and save a backup first.")
  tab.click(last_click)
  expect saved(tab) != theirs and tab.count(css(".alert.danger")) == 0
}

test "a provider can be removed after another tab adds complaints about a different one" {
  first = open_with(warmup_of([rising("Gmail", last_days(4)), rising("Yahoo", last_days(4))]))
  second = open_tab("/")
  last_click = prepare(first, :remove_provider)
  fill_late(second, "Yahoo", "Sun, Feb 28", "30")
  second.click("Add complaints")

  first.click(last_click)
  expect not is_form_open(first) and arrivals(first) == ["Arrived Mar 1"]
  first.click("Allowances")
  expect providers(first) == ["Yahoo"] and decision(first) == "Fall 6,750"
}

fn providers(tab: BrowserTab) -> List<Text> {
  tab.texts(css(".allowances tbody tr > :first-child"))
}

test "the example's log moves with the date, which isn't taken for another tab's work" {
  tab = open_tab("/")
  last_click = prepare(tab, :remove_provider)
  wait(24h + 1m)
  tab.click(last_click)
  expect not is_form_open(tab)
  tab.click("Allowances")
  expect providers(tab) == ["Microsoft", "Yahoo", "iCloud", "Others"]
}

test "Replace is refused even if the other tab has undone what it saved" {
  (first, second) = (open_with(rising_for(4)), open_tab("/"))
  last_click = prepare(first, :replace_by_backup)
  fill_late(second, "Gmail", "Sun, Feb 28", "1")
  for target in ["Add complaints", "Undo"] { second.click(target) }
  expect saved(first) == saved_text(rising_for(4))

  first.click(last_click)
  expect first.texts(css(".alert.danger"))[0].starts_with("Another tab saved while you were being")
  first.click("Allowances")
  expect decision(first) == "Rise 20,250"
}

// A toast can be clicked while a form or a question is open.
test "this tab's own Undo of a new address stops setup, but not a restore" {
  (eraser, is_refused) = each((Eraser.replace_by_setup, true), (Eraser.replace_by_backup, false))
  tab = open_with(rising_for(4))
  tab.click("Settings")
  open_and_type(tab, "Change addresses", "New address", "typo@new.example")
  save(tab)
  last_click = prepare(tab, eraser)
  tab.click("Undo")
  tab.click(last_click)
  expect saved(tab) == saved_text(rising_for(if is_refused { 4 } else { 6 }))
  expect tab.count(css(".alert.danger")) == if is_refused { 1 } else { 0 }
}

test "a total isn't saved over a day's second special mailing, as an edited backup can have" {
  mailings = [500, 600].map(total => Mailing { date: march(1), total })
  tab = open_with(Warmup { ..three_providers(), mailings: mailings[..1] })
  begin(tab, :set_total)
  theirs = saved_text(Warmup { ..three_providers(), mailings })
  tab.store(:unsent, "warm-up", theirs)
  save(tab)
  expect saved(tab) == theirs and problems(tab).size == 1
}

test "of two tabs that log the same day, the second is stopped, and can't undo the first" {
  first = open_with(three_providers())
  second = open_tab("/")
  fill_day(first)
  fill_day(second, gmail: "6750 0 999 0")
  second.click("Save day")
  first.click("Save day")
  expect problems(first) == ["Mon, Mar 1 is already logged. Correct that day"]

  first.click("Correct that day")
  first.click("Discard")
  first.type("Gmail Bounced", "9")
  first.click("Save day")
  expect allowances(second)[0] == "10,000"
  expect second.is_disabled("Undo last change") and not second.is_visible("Undo")
}

test "a correction to nothing sent can't erase complaints that another tab has just added" {
  first = open_with(three_providers())
  second = open_tab("/")
  open_correction(first, "Gmail", "Feb 26")
  fill_line(first, "Gmail", "0 0 0 0")
  fill_late(second, "Gmail", "Fri, Feb 26", "5")
  second.click("Add complaints")

  first.click("Save day")
  expect problems(first)
    == ["With its late complaints, this day has more complaints than messages."]
  expect allowances(second)[0] == "1,000"
}

test "a correction doesn't put back a figure that another tab has corrected meanwhile" {
  (first, second) = (open_with(three_providers()), open_tab("/"))
  for tab in [first, second] { open_correction(tab, "Gmail", "Feb 28") }

  second.type("Gmail Bounced", "900")
  second.click("Save day")
  first.type("Yahoo Delayed", "1")
  first.click("Save day")
  second.click("Allowances")
  expect allowances(second)[0] == "2,250"
  expect first.value("Yahoo Delayed") == "1"
}

test "Undo doesn't erase what another tab saved while this one was frozen" {
  tab = open_with(three_providers())
  fill_day(tab)
  tab.click("Save day")
  theirs = (tab.stored(:unsent, "warm-up") else "").replace(`"bounced":90`, `"bounced":900`)
  tab.store(:unsent, "warm-up", theirs, is_heard: false)
  tab.click("Undo last change")
  expect tab.stored(:unsent, "warm-up") == theirs
}

test "complaints that two tabs add at once are all counted" {
  first = open_with(three_providers())
  second = open_tab("/")
  fill_late(first, "Gmail", "Fri, Feb 26", "2")
  fill_late(second, "Gmail", "Fri, Feb 26", "3")
  first.click("Add complaints")
  second.click("Add complaints")
  expect reasons(first)[0].starts_with("Feb 26 had 6 complaints")
}

test "figures for a provider that another tab has removed aren't given to the next one" {
  first = open_with(three_providers())
  second = open_tab("/")
  fill_day(second)
  first.click(prepare(first, :remove_provider))
  second.click("Save day")
  expect problems(second)
    == ["A provider was renamed or removed meanwhile. Close this and open it again."]
  expect allowances(second) == ["1,125", "250"]
}
