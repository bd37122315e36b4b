// The proofs stop at the rules. This takes the same steps through the forms and straight through
// the rules, and expects the page to save the same log and to show that log's plan.
import random
import test_tabs { BrowserTab, css, wait }
import time { Date }
import ./page_helpers {
  choose_in_log, decisions, fill_late, fill_line, is_form_open, march, open_correction, open_with,
  saved_text, split, three_providers,
}
import ./rules/dates { day_after }
import ./rules/entry { Figures, LateReport, Volume }
import ./rules/forecast { next_date }
import ./rules/plan { Plan, plan_for }
import ./rules/warmup { Line, Warmup }

with test_tabs

type Position = Int where 0 <= it <= 2
type DaysAgo = Int where 0 <= it <= 3
type Complaints = Int where 1 <= it <= 12

// How much of the plan went out, and its delays, bounces and complaints in every 10,000 messages.
table Outcome | percent: Int | delayed: Int | bounced: Int | complaints: Int {
  usual       | 100          | 150          | 60           | 3
  paused      | 0            | 0            | 0            | 0
  short       | 40           | 0            | 0            | 0
  too_many    | 130          | 150          | 60           | 3
  throttled   | 100          | 1500         | 60           | 3
  unlucky     | 100          | 150          | 210          | 3
  unwanted    | 100          | 150          | 60           | 60
}

type Step =
  | log(Outcome, Outcome, Outcome)
  | correct(Position, DaysAgo, Outcome)
  | complain(Position, DaysAgo, Complaints)
  | delete(Position, DaysAgo)
  | set_total(Volume)
  | next_morning

// Two weeks of logging, with one other step after each day's.
fn two_weeks(seed: Int) -> List<Step> {
  var rng = random.new(seed), steps = List<Step>()
  for _ in 0..14 {
    steps.push(:log(some_outcome(edit rng), some_outcome(edit rng), some_outcome(edit rng)))
    (position, ago) = (rng.below(3), rng.below(4))
    steps.push(match rng.below(5) {
      0 => :correct(position, ago, some_outcome(edit rng))
      1 => :delete(position, ago)
      2 => :set_total(1 + rng.below(30_000))
      else => :complain(position, ago, 1 + rng.below(12))
    })

    steps.push(:next_morning)
  }

  steps
}

// Most days are usual, or no volume would ever get to rise.
fn some_outcome(edit rng: random.Rng) -> Outcome {
  if rng.below(3) > 0 { :usual } else { Outcome.all[rng.below(Outcome.all.size)] }
}

fn type_line(tab: BrowserTab, provider: Str, planned: Int, outcome: Outcome) -> Line {
  sent = planned * outcome.percent / 100
  [delayed, bounced, complaints] = [outcome.delayed, outcome.bounced, outcome.complaints].map(
    rate => sent * rate / 10_000
  ) else panic("there are three rates")
  fill_line(tab, provider, "{sent} {delayed} {bounced} {complaints}")
  Line {
    provider,
    figures: if sent == 0 { none } else { Figures { sent, delayed, bounced, complaints } },
  }
}

// Saves the day's form, which has to be refused just when the day would be empty or the rules
// refuse it.
fn save_day(tab: BrowserTab, edit warmup: Warmup, date: Date, lines: [Line]) {
  var changed = copy warmup, is_valid = true
  changed.log_day(date, lines) catch _ { is_valid = false }
  is_valid = is_valid and changed.logged_dates().has(date)
  tab.click("Save day")
  expect is_form_open(tab) == not is_valid
  if is_valid { warmup = changed } else { tab.click("Cancel") }
}

// As in "Feb 28".
fn month_and_day(date: Date) -> Text { "{if date.month == 2 { "Feb" } else { "Mar" }} {date.day}" }

fn logged_day(warmup: Warmup, position: Position, ago: DaysAgo) -> (Text, Date)? {
  provider = warmup.providers[position]
  (provider.name, (try provider.history.entries.reversed().get(ago)).date)
}

fn take_step(tab: BrowserTab, edit warmup: Warmup, edit date: Date, step: Step) {
  match step {
    :log(first, second, third) => {
      if warmup.logged_dates().has(date) { return }
      tab.click("Log a day")
      tab.type("Sent on", "{date}")
      shares = plan_for(warmup, date).shares
      var lines = List<Line>()
      for i, outcome in [first, second, third] {
        lines.push(type_line(tab, shares[i].provider, shares[i].on_new, outcome))
      }

      save_day(tab, edit warmup, date, lines)
    }
    :correct(position, ago, outcome) => {
      (name, day) = logged_day(warmup, position, ago) else return
      open_correction(tab, name, month_and_day(day))
      save_day(tab, edit warmup, day, [type_line(tab, name, 2000, outcome)])
    }
    :complain(position, ago, count) => {
      (name, day) = logged_day(warmup, position, ago) else return
      fill_late(tab, name, "{day}", "{count}")
      tab.click("Add complaints")
      warmup.add_late(name, day, LateReport { arrived: date, count }) catch _ {
        tab.click("Cancel")
      }
    }
    :delete(position, ago) => {
      (name, day) = logged_day(warmup, position, ago) else return
      choose_in_log(tab, name, month_and_day(day), "Delete this day for every provider")
      warmup.remove_day(day)
    }
    :set_total(total) => {
      tab.click("Change total")
      tab.type("Messages in all", "{total}")
      tab.click("Save total")
      warmup.set_mailing(next_date(warmup, date), total)
    }
    :next_morning => {
      wait(24h + 1m)
      date = day_after(date)
    }
  }
}

fn expect_shown(tab: BrowserTab, plan: Plan) {
  tab.click("Allowances")
  expect split(tab) == [plan.on_new, plan.on_old, plan.total].map(it => it.with_commas())
  expect decisions(tab) == plan.shares.map(it => Text(it.verdict.label))
  expect tab.texts(css(".allowances td:nth-child(n+5)")) == plan.shares.flat_map(it => [
    it.on_new.with_commas(), it.on_old.with_commas(), it.total.with_commas(),
  ])
}

test "whatever the team does, the page saves what the rules say and shows their plan" {
  set_time_limit(3m)
  var warmup = three_providers(), date = march(1)
  tab = open_with(warmup)
  for step in two_weeks(each(0..4)) {
    take_step(tab, edit warmup, edit date, step)
    expect tab.stored(:unsent, "warm-up") == saved_text(warmup)
    expect_shown(tab, plan_for(warmup, next_date(warmup, date)))
  }
}
