import ./dates { day_after, shifted }
import ./entry { Figures, LateReport }
import ./helpers { history_of, january }

// The allowance for the day after the last one logged.
fn after(history: History, daily_total: Volume = 50_000) -> Allowance {
  date = history.entries.last().map(last => day_after(last.date)) else january(1)
  decide(history, 200, daily_total, date, Policy {})
}

fn clean(sent: Volume) -> Figures { Figures { sent } }

test "the first day has the starting volume, unless the whole list is smaller" {
  expect after(History()) == Allowance { volume: 200, reason: :first_day }
  expect after(History(), daily_total: 80).volume == 80
}

test "a clean day earns a full step, rounded up, as far as the whole list" {
  expect after(history_of([clean(1001)])) == Allowance { volume: 1502, reason: :clean }
  expect after(history_of([clean(40_000)])) == Allowance { volume: 50_000, reason: :whole_list }
}

test "too few messages to judge earn half a step" {
  expect after(history_of([clean(400), clean(599)]))
    == Allowance { volume: 749, reason: :small_sample(999, 1000) }
  expect after(history_of([clean(400), clean(600)])).volume == 900
}

test "a step that would leave 5% of the list or less takes all of it" {
  for (list, volume, added) in [
    (20_249, 20_249, 0), (20_250, 20_250, 0), (20_251, 20_251, 1), (21_315, 21_315, 1065),
    (21_316, 20_250, 0),
  ] {
    next = after(history_of([clean(13_500)]), daily_total: list)
    expect next.volume == volume and next.added == added
  }
}

test "exactly 5% counts, for a start, a half step and a step" {
  expect decide(History(), 3800, 4000, january(1), Policy {})
    == Allowance { volume: 4000, reason: :first_day, added: 200 }
  expect after(history_of([clean(304)]), daily_total: 400)
    == Allowance { volume: 400, reason: :whole_list, added: 20 }
  expect after(history_of([clean(3800)]), daily_total: 6000)
    == Allowance { volume: 6000, reason: :whole_list, added: 300 }
}

test "one message is a sliver of a list of 20, but not of 19" {
  expect decide(History(), 19, 20, january(1), Policy {}).volume == 20
  expect decide(History(), 18, 19, january(1), Policy {}).volume == 18
}

test "a step from an allowance that wasn't used can finish the list" {
  var history = history_of([clean(13_500)])
  history.record(january(2), each(20_250, 21_000), clean(100))
  expect after(history, daily_total: 21_000)
    == Allowance { volume: 21_000, reason: :whole_list, added: 750 }
}

test "no hold finishes a list" {
  // These put a judged day just over, send it heading over, and put an old day over.
  (day, count) = each((6, 11), (6, 9), (1, 11))
  var history = history_of([clean(10_000); 6])
  history.add_late(january(day), LateReport { arrived: january(7), count })
  next = after(history, daily_total: 10_001)
  expect next.volume == 10_000 and next.added == 0
}

test "no cut finishes a list that has shrunk to just above it" {
  var history = history_of([clean(10_000); 6])
  flood(edit history, each(1, 6), 7)
  next = after(history, daily_total: 5001)
  expect next.volume == 5000 and next.added == 0
}

test "no silence finishes a list, even if it stops at the starting volume" {
  (gap, volume) = each((15, 10_000), (29, 5000), (90, 1000))
  next = after_gap(history_of([clean(10_000)]), gap, 1000, volume + 1)
  expect next.volume == volume and next.added == 0
}

test "one complaint in a small sample holds the volume, and doesn't cut it" {
  next = after(history_of([Figures { sent: 200, complaints: 1 }]))
  expect next.volume == 200 and next.reason is :maybe_chance(_)
}

test "each signal cuts the volume by itself" {
  for figures in [
    Figures { sent: 4000, complaints: 10 },
    Figures { sent: 4000, bounced: 99 },
    Figures { sent: 4000, delayed: 230 },
  ] {
    next = after(history_of([figures]))
    expect next.volume == 2000 and next.reason is :clearly_over(_)
  }
}

test "a bad day is paid for once, and holds the volume until it's no longer judged" {
  var days: List<Figures> = [Figures { sent: 4000, bounced: 400 }]
  var volumes = List<Int>()
  for _ in 0..7 {
    volume = after(history_of(days)).volume
    volumes.push(volume)
    days.push(clean(volume))
  }

  expect volumes == [2000, 2000, 2000, 2000, 2000, 3000, 4500]
}

test "of two bad days, the smaller sets the cut" {
  days = [Figures { sent: 4000, bounced: 400 }, Figures { sent: 2000, bounced: 200 }]
  expect after(history_of(days)).volume == 1000
}

test "days that could each be chance are a cut when they add up" {
  unlucky = Figures { sent: 300, complaints: 1 }
  expect after(history_of([unlucky, unlucky, unlucky])).volume == 300
  next = after(history_of([unlucky, unlucky, unlucky, unlucky, unlucky]))
  expect next.volume == 150 and next.reason is :over_together(_, Sample { count: 5, sent: 1500 })
}

test "complaints that are heading over hold the volume until enough of them are in" {
  close = Figures { sent: 10_000, complaints: 8 }
  next = after(history_of([close]))
  expect next.volume == 10_000 and next.reason is :heading_over(_)
  expect after(history_of([close, clean(10_000)])).volume == 15_000
}

test "the share of complaints that's still to come shrinks up to the day before the plan's" {
  (complaints, first_rise) = each((60, 2), (61, 3), (84, 3), (85, 4), (94, 4), (95, 5), (99, 6))
  history = history_of([Figures { sent: 100_000, complaints }])
  for day in 2..=7 {
    volume = decide(history, 200, 500_000, january(day), Policy {}).volume
    expect volume == if day < first_rise { 100_000 } else { 150_000 }
  }
}

test "late complaints take back the rises that were built on their day" {
  var history = history_of([clean(2000), clean(3000), clean(4500)])
  expect after(history).volume == 6750
  history.add_late(january(1), LateReport { arrived: january(4), count: 6 })
  expect after(history).volume == 1000
}

test "late complaints about a day that's no longer judged hold or cut until a later day is logged" {
  (count, volume) = each((3, 1000), (40, 500))
  var history = history_of([clean(1000); 6])
  history.add_late(january(1), LateReport { arrived: january(7), count: 1 })
  expect after(history).volume == 1500
  history.add_late(january(1), LateReport { arrived: january(7), count })
  expect after(history).volume == volume
  expect if count == 3 {
    after(history).reason is :old_day_over(_)
  } else {
    after(history).reason is :flooded(_)
  }

  history.record(january(7), volume, clean(volume))
  expect after(history).volume == volume
  history.record(january(8), volume, clean(volume))
  expect after(history).volume == volume * 3 / 2
}

test "sending too much earns nothing, and sending too little earns only what was shown" {
  for (sent, volume) in [(9000, 4500), (2400, 3600), (100, 3000)] {
    var history = history_of([clean(2000)])
    history.record(january(2), 3000, clean(sent))
    expect after(history).volume == volume
  }
}

test "sending too much earns nothing on the days after, either" {
  for first in [1000, 5000] {
    var history = History()
    history.record(january(1), 1000, clean(first))
    for day in 2..=5 {
      history.record(january(day), after(history).volume, clean(10))
    }

    expect after(history).volume == 1500
  }
}

test "a pause doesn't wash out a bad day" {
  var history = history_of([Figures { sent: 4000, bounced: 400 }])
  history.record(january(30), 2000, clean(2000))
  expect after(history).volume == 2000
}

fn after_gap(history: History, gap: Int, first_volume: Volume, daily_total: Volume) -> Allowance {
  last = history.entries[history.entries.size - 1].date
  decide(history, first_volume, daily_total, shifted(last, gap), Policy {})
}

test "a silence holds, and then cuts once for each longest gap, rounding down each time" {
  for (gap, volume) in [
    (14, 15_005), (15, 10_003), (28, 10_003), (29, 5001), (42, 5001), (43, 2500), (56, 2500),
    (57, 1250), (71, 1000), (2_000_000, 1000),
  ] {
    expect after_gap(history_of([clean(10_003)]), gap, 1000, 50_000).volume == volume
  }
}

test "a silence doesn't lift a level that's below the first day's volume" {
  expect after_gap(history_of([clean(300)]), 90, 1000, 50_000).volume == 300
}

test "a silent provider hasn't moved, even if its ceiling is above its whole list" {
  next = after_gap(history_of([clean(9000)]), each(15, 29), 1000, 4000)
  expect next.volume == 4000 and next.reason is :silent(_)
}

test "trouble that only holds gives the reason until the silence cuts" {
  history = history_of([Figures { sent: 10_000, bounced: 201 }])
  expect after_gap(history, 28, 1000, 50_000).reason is :maybe_chance(_)
  expect after_gap(history, 29, 1000, 50_000).reason is :silent(_)
}

test "a flood during a silence shares its cut, that morning and the next" {
  var history = history_of([clean(8000); 6])
  date = shifted(january(6), 29)
  history.add_late(january(1), LateReport { arrived: date, count: 400 })
  next = after_gap(history, 29, 1000, 50_000)
  expect next.volume == 4000 and next.reason is :flooded(_)
  history.record(date, 4000, clean(4000))
  expect after(history).volume == 4000
}

test "a silence that stopped at the first day's volume still pays for a flood about a judged day" {
  var history = history_of([clean(8000), clean(3000), clean(3000), clean(3000), clean(3000)])
  date = shifted(january(5), 29)
  history.add_late(january(1), LateReport { arrived: date, count: 400 })
  expect after_gap(history, 29, 2500, 50_000).volume == 2500
  history.record(date, 2500, clean(2500))
  expect after(history).volume == 2500 and after(history).reason is :old_day_over(_)
}

test "the volume never falls to nothing, and can climb back from one" {
  expect after(history_of([Figures { sent: 2, complaints: 2 }])).volume == 1
  expect after(history_of([clean(1)])).volume == 2
}

test "days that add up are cut from the lowest volume at which they do" {
  for (complaints, volume) in [(1, 250), (2, 200)] {
    small = Figures { sent: 400, complaints }
    next = after(history_of([small, Figures { sent: 500, complaints: 2 }, small, small, small]))
    expect next.volume == volume and next.reason is :over_together(_, _)
  }
}

test "late complaints about a larger day don't ease the cut that smaller days call for" {
  unwanted = Figures { sent: 300, complaints: 2 }
  bouncing = Figures { sent: 300, bounced: 10, complaints: 1 }

  // The larger day goes just over, goes clearly over, or tips a second rate over.
  for (small, count) in [(unwanted, 1), (unwanted, 9), (bouncing, 2)] {
    var history = history_of([small, small, small, small, Figures { sent: 450, bounced: 9 }])
    expect after(history).volume == 150
    history.add_late(january(5), LateReport { arrived: january(6), count })
    expect after(history).volume == 150
  }
}

test "every kind of hold keeps the level reached, as far as the whole list" {
  for (day, count) in [(6, 11), (6, 9), (2, 11)] {
    var history = history_of([clean(10_000); 6])
    history.record(january(7), 15_000, clean(20))
    history.add_late(january(day), LateReport { arrived: january(8), count })
    next = after(history)
    expect match (day, count) {
      (6, 11) => next.reason is :maybe_chance(_)
      (6, _) => next.reason is :heading_over(_)
      else => next.reason is :old_day_over(_)
    }

    expect next.volume == 10_000 and after(history, daily_total: 8000).volume == 8000
  }
}

type Thousands = Int where 1 <= it <= 9
type Days = List<Thousands> where 1 <= it.size <= 9

test "a flood about a day of any age cuts once at most, and always if that day is old" (
  days: Days,
  pause: Bool,
) {
  for flooded in 1..=days.size {
    var history = history_of(days.map(it => clean(it * 1000)))
    history.add_late(january(flooded), LateReport { arrived: january(days.size + 1), count: 400 })

    // The team then follows the plan, and every day is clean.
    var volume: Volume = days[days.size - 1] * 1000, cuts = 0
    if flooded <= days.size - 5 { expect after(history).volume == volume / 2 }
    for day in 1..=7 {
      if after(history).volume < volume { cuts += 1 }
      volume = after(history).volume
      history.record(january(days.size + day + if pause { 2 } else { 0 }), volume, clean(volume))
    }

    expect cuts <= 1
  }
}

fn flood(edit history: History, sent_on: Int, arrived: Int) {
  history.add_late(january(sent_on), LateReport { arrived: january(arrived), count: 400 })
}

test "a flood that cut while its day was judged doesn't cut again when that day is old" {
  var history = history_of([clean(4000), clean(3000), clean(3000), clean(3000), clean(3000)])
  flood(edit history, 1, 6)
  expect after(history).volume == 2000
  history.record(january(6), 2000, clean(2000))
  expect after(history).volume == 2000 and after(history).reason is :old_day_over(_)
}

test "a flood that's entered after that date's mail is logged still cuts" {
  for allowed in [3000, 4500] {
    var history = history_of([clean(8000), clean(3000), clean(3000), clean(3000), clean(3000)])
    history.record(january(6), allowed, clean(allowed))
    flood(edit history, 1, 6)
    expect after(history).volume == 1500
  }
}

test "floods on one date share a cut, and one on the next date brings another" {
  var history = history_of([clean(8000); 7])
  flood(edit history, 1, 8)
  flood(edit history, 2, 8)
  expect after(history).volume == 4000
  history.record(january(8), 4000, clean(4000))
  flood(edit history, 2, 9)
  expect after(history).volume == 2000
}

test "a flood's cut is from the allowance, from one message up to the level reached" {
  for (allowed, volume) in [(1, 1), (1500, 750), (9000, 1000)] {
    var history = history_of([clean(1000); 5])
    history.record(january(6), allowed, clean(20))
    flood(edit history, 1, 7)
    expect after(history).volume == volume
  }
}

test "of a flood's cut and a judged day's, the deeper is made" {
  for (bad_day, volume) in [(2000, 1000), (8000, 3000)] {
    var history = history_of([clean(8000); 5])
    history.record(january(2), 8000, Figures { sent: bad_day, bounced: 900 })
    history.record(january(6), 6000, clean(6000))
    flood(edit history, 1, 7)
    expect after(history).volume == volume
  }
}
