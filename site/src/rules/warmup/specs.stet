// What the claims about a Warmup are written in. These restate the code on purpose, so don't merge
// them with it. bookkeeping.stet has those that are about one provider's history.
part of warmup

pub spec fn is_sending_day(warmup: Warmup, date: Date) -> Bool {
  is_usual = any weekday in warmup.weekdays { Int(weekday) + 1 == date.weekday() }
  is_outside_breaks = every it in warmup.breaks { date < it.first or it.last < date }
  (is_usual and is_outside_breaks) or any mailing in warmup.mailings { mailing.date == date }
}

// Whether `date` is the first sending day that's at least `wait` days after `from`.
pub spec fn is_first_sending_day(warmup: Warmup, from: Date, wait: Int, date: Date) -> Bool {
  time.days_between(from, date) >= wait and is_sending_day(warmup, date) and every other: Date {
    if time.days_between(from, other) >= wait and other < date { not is_sending_day(warmup, other) }
  }
}

pub spec fn is_logged(warmup: Warmup, date: Date) -> Bool {
  any provider in warmup.providers {
    any entry in provider.history.entries { entry.date == date }
  }
}

pub spec fn is_after_the_log(warmup: Warmup, date: Date) -> Bool {
  every provider in warmup.providers {
    every entry in provider.history.entries { entry.date < date }
  }
}

spec fn has_a_future_day(warmup: Warmup, today: Date) -> Bool {
  any provider in warmup.providers {
    any entry in provider.history.entries { time.days_between(today, entry.date) > 1 }
  }
}

// The settings are the same, and so are the providers, apart from what's logged for them.
pub spec fn differ_only_in_histories(before: Warmup, after: Warmup) -> Bool {
  identical(after, Warmup { ..before, providers: after.providers })
    and after.providers.size == before.providers.size
    and every i, was in before.providers {
      identical(after.providers[i], Provider { ..was, history: after.providers[i].history })
    }
}

pub spec fn are_for_different_providers(lines: [Line]) -> Bool {
  every later in 0..lines.size {
    every earlier in 0..later { lines[earlier].provider != lines[later].provider }
  }
}

pub spec fn can_log(warmup: Warmup, date: Date, line: Line) -> Bool {
  any provider in warmup.providers {
    provider.name == line.provider and bookkeeping.can_record(provider.history, date, line.figures)
  }
}

// A provider's day is what its own line says. A provider that has no line is left alone.
pub spec fn logs(
  warmup: Warmup,
  before: Provider,
  after: Provider,
  date: Date,
  lines: [Line],
) -> Bool {
  if every line in lines { line.provider != before.name } { return identical(after, before) }
  every line in lines {
    if line.provider == before.name {
      if line.figures is some(figures) {
        allowed = warmup.allowed_on(before, date)
        bookkeeping.records(before.history, after.history, date, allowed, figures)
      } else {
        bookkeeping.removes_day(before.history, after.history, date)
      }
    }
  }
}
