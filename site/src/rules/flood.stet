// A flood is the late complaints that came on one date about one day that's no longer judged, when
// those alone are clearly over that day's limit.
import time { Date }
import ./decision_table { allowed_before, came_on, heeds_every_cut, is_beyond_chance, is_flood }
import ./entry { Entry, Volume }
import ./history { History }
import ./policy { Policy }
import ./promises
import ./rates { Sample }

// `from` is the allowance to cut, which is that of the last day before the complaints came.
pub data Flood { entry: Entry, batch: Sample, from: Volume }

// Of the floods that still count, the one that calls for the deepest cut.
pub fn worst_flood(history: History, policy: Policy) -> Flood? {
  claim if result is some(worst) {
    any i, entry in history.entries {
      any report in entry.late {
        is_flood(history, i, report.arrived, policy)
          and worst.from == allowed_before(history, report.arrived)
      }
    }
  }

  claim every i, entry in history.entries {
    every report in entry.late {
      if is_flood(history, i, report.arrived, policy) {
        result is some(worst) and worst.from <= allowed_before(history, report.arrived)
      }
    }
  }

  var worst: Flood? = none
  for position in 0..max(0, history.entries.size - policy.judged_days) {
    for report in history.entries[position].late {
      flood = flood_at(history, position, report.arrived, policy) else continue
      if worst is some(so_far) and so_far.from <= flood.from { continue }
      worst = flood
    }
  }

  worst
}

// A flood counts until a day after its arrival is logged.
fn flood_at(history: History, position: Size, arrived: Date, policy: Policy) -> Flood? {
  require position < history.entries.size - policy.judged_days
  claim (result is not none) == is_flood(history, position, arrived, policy)
  claim if result is some(flood) {
    flood.entry == history.entries[position]
      and flood.batch.count == came_on(flood.entry, arrived)
      and flood.from == allowed_before(history, arrived)
  }

  entries = history.entries
  (entry, eve, last) = (entries[position], entries[entries.size - 2], entries[entries.size - 1])
  if arrived < last.date { return none }

  count = entry.late.filter(report => report.arrived == arrived).sum(report => report.count)
  batch = Sample { count, sent: entry.figures.sent }
  if not batch.is_clearly_over(policy.complaint_limit) { return none }
  if arrived > last.date { return Flood { entry, batch, from: last.allowed } }

  // Complaints that came on their day's last morning of being judged may have had their cut then.
  was_judged = position == entries.size - policy.judged_days - 1
  was_cut = last.allowed < eve.allowed and last.allowed <= policy.cut_from(entry.level())
  if was_judged and was_cut { none } else { Flood { entry, batch, from: eve.allowed } }
}

// What the promises need to know of the table's floods.
pub proof fn facts_about_floods(history: History, last: Entry, policy: Policy) {
  require history.entries.last() == last

  spec size = history.entries.size
  claim every i, entry in history.entries {
    every report in entry.late {
      if is_flood(history, i, report.arrived, policy) {
        from = allowed_before(history, report.arrived)
        promises.is_bad_news(entry, last, policy)
          and promises.is_flooded(entry, last, policy)
          and (from == last.allowed or from == history.entries[size - 2].allowed)
      }
    }
  }
}

// One report that's far over is a flood if its day is old, and makes a judged day far over.
pub proof fn cuts_answer_floods(history: History, policy: Policy, volume: Int) {
  require volume >= 1 and heeds_every_cut(volume, history, policy)
  require promises.falls_when_far_over(history, policy, volume)
  claim promises.falls_when_flooded(history, policy, volume)

  last = history.entries.last() else return
  size = history.entries.size
  prove every entry in history.entries {
    every report in entry.late {
      if (report.count - 2) * 10_000 > 2 * entry.figures.sent * policy.complaint_limit.units {
        is_beyond_chance(
          came_on(entry, report.arrived),
          entry.figures.sent,
          policy.complaint_limit.units,
        )
      }
    }
  } by {
    far_over_is_beyond_chance(
      came_on(entry, report.arrived),
      entry.figures.sent,
      policy.complaint_limit.units,
    )
  }

  prove every i, entry in history.entries {
    every report in entry.late {
      if report.arrived > last.date
          and (report.count - 2) * 10_000 > 2 * entry.figures.sent * policy.complaint_limit.units {
        allowed_before(history, report.arrived) == last.allowed
          and if i < size - policy.judged_days {
            is_flood(history, i, report.arrived, policy)
          } else {
            promises.exceeds(entry, policy, 2, 2)
          }
      }
    }
  }
}

proof fn far_over_is_beyond_chance(count: Int, sent: Int, limit: Int) {
  require sent >= 1 and limit >= 1
  claim if (count - 2) * 10_000 > 2 * sent * limit { is_beyond_chance(count, sent, limit) }
}
