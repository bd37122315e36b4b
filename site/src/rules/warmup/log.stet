// Reads and changes the log, across all of the providers.
part of warmup

// One provider's part of a day's log. `figures` is none if nothing was sent to it.
pub data Line { provider: Text, figures: Figures? }

// Every day on which something was sent, oldest first.
pub fn Warmup.logged_dates(self) -> List<Date> {
  claim every date: Date { result.has(date) == is_logged(self, date) }
  claim every later in 0..result.size {
    every earlier in 0..later { result[earlier] < result[later] }
  }

  dates = @providers.flat_map(it => it.history.entries.map(entry => entry.date))
  prove every date in dates { is_logged(self, date) }
  Set.of(dates).keys().sorted()
}

// The day after the log, whether or not mail goes then.
pub fn Warmup.first_unlogged(self) -> Date {
  claim is_after_the_log(self, result)
  claim if every provider in @providers { provider.history.entries.is_empty() } {
    result == @started
  } else {
    any date: Date {
      is_logged(self, date) and time.days_between(date, result) == 1
    }
  }

  day_after(@logged_dates().last() else return @started)
}

// The day that the log is waiting for.
pub fn Warmup.first_awaited(self) -> Date {
  claim is_first_sending_day(self, @first_unlogged(), 0, result)

  @first_sending_day(@first_unlogged())
}

// The warm-up as the team knew it when it sent the mail of `date`.
pub fn Warmup.before(self, date: Date) -> Warmup {
  claim differ_only_in_histories(self, result)
  claim every i, provider in @providers {
    bookkeeping.looks_back(provider.history, result.providers[i].history, date)
  }

  Warmup { ..self, providers: @providers.map(it => it.before(date)) }
}

// What a provider was allowed on a day, going by what was known then.
pub fn Warmup.allowed_on(self, provider: Provider, date: Date) -> Volume {
  claim every entry in provider.history.entries {
    if entry.date == date { result == entry.allowed }
  }

  claim if every entry in provider.history.entries { entry.date != date } {
    result == provider.before(date).allowance(date, @policy).volume
  }

  // If nothing has happened since, it's the allowance that the plan shows.
  claim if bookkeeping.is_all_before(provider.history, date) {
    result == provider.allowance(date, @policy).volume
  }

  if provider.history.on(date) is some(entry) { return entry.allowed }
  provider.before(date).allowance(date, @policy).volume
}

// Logs a day, or corrects it. If any line is refused, none is kept.
pub fn Warmup.log_day(edit self, date: Date, lines: [Line]) {
  claim if fails { identical(self, old self) }
  claim differ_only_in_histories(old self, self)
  claim if are_for_different_providers(lines) {
    succeeds == every line in lines { can_log(old self, date, line) }
  }

  claim if succeeds and are_for_different_providers(lines) {
    every i, before in old @providers { logs(old self, before, @providers[i], date, lines) }
  }

  var providers = @providers
  for at, line in lines {
    invariant if are_for_different_providers(lines) {
      every i, before in @providers { logs(self, before, providers[i], date, lines[..at]) }
    }

    edit provider = providers[@position_of(line.provider)]
    if line.figures is some(figures) {
      provider.history.record(date, @allowed_on(provider, date), figures)
    } else {
      provider.history.record_nothing(date)
    }
  }

  @providers = providers
}

pub fn Warmup.remove_day(edit self, date: Date) {
  claim differ_only_in_histories(old self, self)
  claim every i, before in old @providers {
    bookkeeping.removes_day(before.history, @providers[i].history, date)
  }

  for edit provider in @providers { provider.history.remove(date) }
}

pub fn Warmup.add_late(edit self, name: Str, sent_on: Date, report: LateReport) {
  claim succeeds == any provider in old @providers {
    provider.name == name and bookkeeping.has_room_for(provider.history, sent_on, report)
  }

  claim differ_only_in_histories(old self, self)
  claim every i, before in old @providers {
    if succeeds and before.name == name {
      bookkeeping.adds_late(before.history, @providers[i].history, sent_on, report)
    } else {
      identical(@providers[i], before)
    }
  }

  @providers[@position_of(name)].history.add_late(sent_on, report)
}

pub fn Warmup.remove_late(edit self, name: Str, sent_on: Date, report: LateReport) {
  claim differ_only_in_histories(old self, self)
  claim every i, before in old @providers {
    if before.name == name {
      bookkeeping.removes_late(before.history, @providers[i].history, sent_on, report)
    } else {
      identical(@providers[i], before)
    }
  }

  position = @providers.find_where(it => it.name == name) else return
  @providers[position].history.remove_late(sent_on, report)
}
