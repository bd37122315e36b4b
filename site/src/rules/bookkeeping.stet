// What each change to a provider's history is proved to do. The promises about an allowance rest on
// these figures. Like those, these share no helper with the code that they judge.
import time { Date }
import ./entry { Entry, Figures, LateReport }
import ./history { History }

// No other day is lost, changed or made up.
spec fn keeps_other_days(before: History, after: History, date: Date) -> Bool {
  (every was in before.entries { was.date == date or after.entries.has(was) })
    and (every now in after.entries { now.date == date or before.entries.has(now) })
}

// Whether a day's late complaints would still have messages to be about, if it had these figures.
// With none, nothing was sent.
pub spec fn can_record(history: History, date: Date, figures: Figures?) -> Bool {
  every entry in history.entries {
    if entry.date == date {
      if figures is some(it) {
        it.complaints + entry.late.sum(report => report.count) <= it.sent
      } else {
        entry.late.is_empty()
      }
    }
  }
}

// The day has these figures. If it's new, it has this allowance and no late complaints, and if it's
// a correction, it has the allowance and the late complaints that it had.
pub spec fn records(
  before: History,
  after: History,
  date: Date,
  allowed: Int,
  figures: Figures,
) -> Bool {
  is_new = every was in before.entries { was.date != date }
  keeps_other_days(before, after, date) and any now in after.entries {
    now.date == date
      and now.figures == figures
      and if is_new {
        now.allowed == allowed and now.late.is_empty()
      } else {
        any was in before.entries {
          was.date == date and now.allowed == was.allowed and now.late == was.late
        }
      }
  }
}

pub spec fn removes_day(before: History, after: History, date: Date) -> Bool {
  keeps_other_days(before, after, date) and every now in after.entries { now.date != date }
}

// Only the late complaints may differ, and only those of the day `sent_on`.
spec fn differ_only_in_late(before: History, after: History, sent_on: Date) -> Bool {
  after.entries.size == before.entries.size and every i, was in before.entries {
    now = after.entries[i]
    now.date == was.date
      and now.allowed == was.allowed
      and now.figures == was.figures
      and (was.date == sent_on or now.late == was.late)
  }
}

// Whether mail went on that day, with enough messages left for these complaints to be about.
pub spec fn has_room_for(history: History, sent_on: Date, report: LateReport) -> Bool {
  any entry in history.entries {
    so_far = entry.figures.complaints + entry.late.sum(it => it.count)
    entry.date == sent_on and so_far + report.count <= entry.figures.sent
  }
}

// The report is added once, to the day that its messages were sent, and nothing else changes.
pub spec fn adds_late(before: History, after: History, sent_on: Date, report: LateReport) -> Bool {
  differ_only_in_late(before, after, sent_on) and every i, was in before.entries {
    if was.date == sent_on { after.entries[i].late == was.late + [report] }
  }
}

// One such report goes from that day, if it has one, and nothing else changes.
pub spec fn removes_late(
  before: History,
  after: History,
  sent_on: Date,
  report: LateReport,
) -> Bool {
  differ_only_in_late(before, after, sent_on) and every i, was in before.entries {
    if was.date == sent_on { is_one_fewer(was.late, after.entries[i].late, report) }
  }
}

pub spec fn is_one_fewer(before: [LateReport], after: [LateReport], report: LateReport) -> Bool {
  if before.has(report) { is_permutation(after + [report], before) } else { after == before }
}

// `known` has the days before `date` and no others, with the complaints that had come by then.
pub spec fn looks_back(history: History, known: History, date: Date) -> Bool {
  known.entries.size <= history.entries.size and every i, entry in history.entries {
    (entry.date < date) == (i < known.entries.size)
      and if entry.date < date {
        then = known.entries[i]
        then.date == entry.date
          and then.allowed == entry.allowed
          and then.figures == entry.figures
          and then.late == entry.late.filter(report => report.arrived <= date)
      } else {
        true
      }
  }
}

// Whether the history has only earlier days, and only complaints that had come by `date`.
pub spec fn is_all_before(history: History, date: Date) -> Bool {
  every entry in history.entries {
    entry.date < date and every report in entry.late { report.arrived <= date }
  }
}

// The reports that are dated after `limit` now have `date`, and nothing else changes.
pub spec fn is_entry_redated(was: Entry, now: Entry, limit: Date, date: Date) -> Bool {
  now.date == was.date
    and now.allowed == was.allowed
    and now.figures == was.figures
    and now.late.size == was.late.size
    and every i, report in was.late {
      now.late[i].count == report.count
        and now.late[i].arrived == if report.arrived > limit { date } else { report.arrived }
    }
}

// Complaints that are dated after `limit` move to today, or to the last logged day if that's later.
pub spec fn is_redated(before: History, after: History, limit: Date, today: Date) -> Bool {
  last = before.entries.last() else return after.entries.is_empty()
  after.entries.size == before.entries.size and every i, was in before.entries {
    is_entry_redated(was, after.entries[i], limit, max(today, last.date))
  }
}
