// What a clock that was ahead leaves in the log. Its days are only reported, but its complaints are
// *redated*, which takes them to have just come.
part of warmup

// The logged days that are later than tomorrow, oldest first. A teammate's time zone may be a day
// ahead, but these can only come of a wrong clock.
pub fn Warmup.future_dates(self, today: Date) -> List<Date> {
  claim every date: Date {
    result.has(date) == (is_logged(self, date) and time.days_between(today, date) > 1)
  }

  claim every later in 0..result.size {
    every earlier in 0..later { result[earlier] < result[later] }
  }

  @logged_dates().filter(date => date > day_after(today))
}

// Complaints that are dated after tomorrow come of a clock that was ahead, and would hold the
// volume until then. But if a logged day is in the future too, it may be this clock that's wrong,
// and a date that's been changed can't be got back.
pub fn Warmup.redated_for_wrong_clock(self, today: Date) -> Warmup {
  claim if has_a_future_day(self, today) { identical(result, self) }
  claim differ_only_in_histories(self, result)
  claim has_a_future_day(self, today) or every i, provider in @providers {
    today.plus_days(1) is some(tomorrow)
      and bookkeeping.is_redated(provider.history, result.providers[i].history, tomorrow, today)
  }

  future = @future_dates(today)
  prove future.is_empty() or future.has(future[0])
  if not future.is_empty() { return self }
  @redated(day_after(today), today)
}

// A restore also redates the complaints that are dated tomorrow, as a backup from a time zone
// that's ahead can have. Today's plan would count them, but logging today wouldn't.
pub fn Warmup.redated_for_restore(self, today: Date) -> Warmup { @redated(today, today) }

// Takes the complaints that are dated after `limit` to have just come.
fn Warmup.redated(self, limit: Date, today: Date) -> Warmup {
  claim differ_only_in_histories(self, result)
  claim every i, provider in @providers {
    bookkeeping.is_redated(provider.history, result.providers[i].history, limit, today)
  }

  providers = @providers.map(it => Provider { ..it, history: it.history.redated(limit, today) })
  Warmup { ..self, providers }
}
