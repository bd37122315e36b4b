import ./dates { shifted }
import ./entry { LateReport, max_messages }
import ./helpers { january, provider_of, warmup_of }
import ./policy { Policy }
import ./warmup { Break, Weekdays }

fn volumes(forecast: Forecast) -> List<Int> { forecast.days.map(plan => plan.on_new) }

test "the move ends when the slowest provider does" {
  warmup = warmup_of([provider_of("Gmail", 5000), provider_of("Yahoo", 1500)])
  forecast = forecast_from(warmup, january(1))
  expect volumes(forecast) == [2000, 3000, 3750, 4875, 6500]
  expect forecast.outlooks.map(it => it.finish) == [january(5), january(2)]
  expect forecast.finish == january(5)
}

test "a late complaint puts the end off by the cut and the wait" {
  var warmup =
    warmup_of([provider_of("Gmail", 3000, [Figures { sent: 1000 }, Figures { sent: 1500 }])])
  expect forecast_from(warmup, january(3)).finish == january(4)

  warmup.add_late("Gmail", january(2), LateReport { arrived: january(3), count: 9 })
  forecast = forecast_from(warmup, january(3))
  expect volumes(forecast) == [750, 750, 750, 750, 750, 1125, 1688, 2532, 3000]
  expect forecast.outlooks[0]
    == Outlook { provider: "Gmail", finish: january(11), next_rise: january(8) }
  expect flawless_finish(warmup) == january(4)
}

test "a move that's over keeps its date, until a cut opens it again" {
  var warmup =
    warmup_of([provider_of("Gmail", 1500, [1000, 1500, 1500].map(n => Figures { sent: n }))])
  expect forecast_from(warmup, january(20)).finish == january(2)
  warmup.log_day(january(20), [
    Line { provider: "Gmail", figures: Figures { sent: 1500, bounced: 200 } },
  ])
  expect forecast_from(warmup, january(21)).finish == january(27)
}

test "the plan is for the day after the log, but never for the past" {
  warmup = warmup_of([provider_of("Gmail", 3000, [Figures { sent: 1000 }])])
  expect [1, 2, 9].map(day => next_date(warmup, january(day))) == [2, 2, 9].map(january)
  expect next_date(warmup_of([provider_of("Gmail", 3000)]), january(4)) == january(4)
}

test "the slowest possible move still ends" {
  provider = Provider { ..provider_of("Gmail", max_messages), first_volume: 1 }
  policy = Policy { rise_percent: 10, complaint_limit: 0.01, judged_days: 2 }
  expect forecast_from(Warmup { ..warmup_of([provider]), policy }, january(1)).days.size < 250
}

test "any history leads to an end, which holds if the days are clean" (
  days: List<Figures>,
  total: Volume,
  policy: Policy,
) {
  var warmup = Warmup {
    ..warmup_of([provider_of("Gmail", total, days[..min(days.size, 20)])]),
    policy,
  }

  forecast = forecast_from(warmup, january(21))
  expect forecast.days.last()?.on_old == 0

  if forecast.days.size > 1 {
    warmup.log_day(january(21), clean_lines(forecast.days[0]))
    expect forecast_from(warmup, january(22)).finish == forecast.finish
  }
}

type Bounces = Int where 0 <= it <= 60
type FewDays = List<Bounces> where it.size <= 8

// The days here are logged without `clean_lines`, so a slip there can't hide.
test "a team that follows the plan and stays clean gets just the days that were forecast" (
  gmail: FewDays,
  yahoo: FewDays,
  late: u8,
  mailing: (Bounces, Volume),
  calendar: (Weekdays, FewBreaks)?,
) {
  var warmup = warmup_of([
    provider_of(
      "Gmail",
      9000,
      [Figures { sent: 1000 }] + gmail.map(bounced => Figures { sent: 1000, bounced }),
    ),
    provider_of("Yahoo", 2000, yahoo.map(bounced => Figures { sent: 1500, bounced })),
  ])

  if late > 0 {
    warmup.add_late("Gmail", january(1), LateReport { arrived: january(10), count: late })
  }

  warmup.set_mailing(january(10 + mailing.0 % 5), mailing.1)
  if calendar is some((weekdays, breaks)) { set_calendar(edit warmup, weekdays, breaks) }
  forecast = forecast_from(warmup, next_date(warmup, january(10)))

  var first_rises: List<Date?> = [none, none], today = january(10)
  for expected in forecast.days {
    plan = plan_for(warmup, next_date(warmup, today))
    expect plan == expected
    today = day_after(plan.date)

    var lines = List<Line>()
    for i, share in plan.shares {
      if share.verdict == :rise and first_rises[i] is none { first_rises[i] = plan.date }
      if share.on_new == 0 { continue }
      lines.push(Line { provider: share.provider, figures: Figures { sent: share.on_new } })
    }

    warmup.log_day(plan.date, lines)
  }

  expect forecast.outlooks.map(it => it.next_rise) == first_rises
}

fn dates(forecast: Forecast) -> List<Int> { forecast.days.map(plan => plan.date.day) }

// January 1 is a Friday.
test "the forecast has the weekdays outside breaks, and the special mailings" {
  var warmup = Warmup {
    ..warmup_of([provider_of("Gmail", 5000)]),
    weekdays: [:tuesday, :sunday],
    breaks: [
      Break { first: january(5), last: january(10) },
      Break { first: january(9), last: january(12) },
    ],
  }

  warmup.set_mailing(january(7), 4000)
  expect dates(forecast_from(warmup, next_date(warmup, january(1)))) == [3, 7, 17, 19, 24]
}

test "the flawless run begins off the calendar if the log did, and has no special mailings" {
  var warmup = warmup_of([provider_of("Gmail", 2000, [Figures { sent: 1000 }])])
  warmup.weekdays = [:tuesday]
  warmup.breaks = [Break { first: january(12), last: january(12) }]
  warmup.set_mailing(january(2), 2000)
  expect flawless_finish(warmup) == january(19)
  expect forecast_from(warmup, next_date(warmup, january(2))).finish == january(5)
}

type Offset = Int where 0 <= it <= 60
type FewOffsets = List<Offset> where it.size <= 4
type FewBreaks = List<(Offset, Offset)> where it.size <= 4

// Each break has its days from January 1, and then its days from first to last.
fn set_calendar(edit warmup: Warmup, weekdays: Weekdays, breaks: FewBreaks) {
  warmup.set_weekdays(weekdays)
  for (offset, length) in breaks {
    first = shifted(january(1), offset)
    warmup.add_break(Break { first, last: shifted(first, length) })
  }
}

test "on any calendar the forecast ends, and has just the sending days until then" (
  weekdays: Weekdays,
  breaks: FewBreaks,
  mailings: FewOffsets,
) {
  var warmup = warmup_of([provider_of("Gmail", 20_000)])
  set_calendar(edit warmup, weekdays, breaks)
  for day in mailings { warmup.set_mailing(shifted(january(1), day), 9000) }
  forecast = forecast_from(warmup, next_date(warmup, january(1)))
  span = time.days_between(january(1), forecast.finish) + 1
  expected = List.filled_by(span, day => Int(day)).filter(day => {
    mailings.any(it => Int(it) == day)
      or (weekdays.any(it => Int(it) == (day + 4) % 7)
        and breaks.all(((first, length)) => day < first or day > first + length))
  })

  expect forecast.days.map(plan => time.days_between(january(1), plan.date)) == expected
}
