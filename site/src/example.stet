// The warm-up that a first visit shows. It's made by following the real plan each day, with a
// little trouble along the way, and it always ends yesterday.
import time { Date }
import ./rules/dates { shifted }
import ./rules/entry { Figures, LateReport, Volume }
import ./rules/history { History }
import ./rules/plan { Share, plan_for }
import ./rules/provider { Provider }
import ./rules/warmup { Line, Warmup }

const days_logged = 11

const lists: List<(Text, Volume)> = [
  ("Gmail", 72_000),
  ("Microsoft", 31_000),
  ("Yahoo", 26_000),
  ("iCloud", 18_000),
  ("Others", 4000),
]

// Each has a provider, the day of sending, the day of arrival and a count.
const late_complaints: List<(Text, Int, Int, Volume)> = [
  ("Gmail", 6, 8, 1),
  ("Gmail", 8, 10, 2),
  ("Yahoo", 8, 11, 13),
]

// A day's delays, bounces and complaints, for each 10,000 messages.
table trouble(provider: Str, day: Int) -> (Int, Int, Int) {
  "Microsoft" | 3  => (1400, 70, 0)
  "iCloud"    | 10 => (120, 215, 2)
  _           | _  => usual_trouble(day + Int(provider[0]))
}

fn usual_trouble(seed: Int) -> (Int, Int, Int) {
  (90 + seed * 53 % 140, 40 + seed * 37 % 60, 2 + seed % 3)
}

pub fn example(today: Date) -> Warmup {
  build(shifted(today, -days_logged)) catch _ { panic("the example keeps the rules") }
}

fn build(start: Date) -> Warmup {
  var warmup = Warmup {
    new_address: "news@mail.fernhill.example",
    old_address: "news@fernhill.example",
    started: start,
    providers: lists.map(((name, daily_total)) => {
      Provider { name, daily_total, first_volume: 400, history: History() }
    }),
    is_example: true,
  }

  for day in 0..days_logged {
    date = shifted(start, day)
    warmup.log_day(date, plan_for(warmup, date).shares.map(share => line_for(share, day)))
    for (provider, sent, arrived, count) in late_complaints {
      if arrived != day + 1 { continue }
      report = LateReport { arrived: shifted(start, arrived), count }
      warmup.add_late(provider, shifted(start, sent), report)
    }
  }

  warmup
}

fn line_for(share: Share, day: Int) -> Line {
  (delayed, bounced, complaints) = trouble(share.provider, day)
  sent = share.on_new
  figures = Figures {
    sent,
    delayed: sent * delayed / 10_000,
    bounced: sent * bounced / 10_000,
    complaints: sent * complaints / 10_000,
  }

  Line { provider: share.provider, figures }
}
