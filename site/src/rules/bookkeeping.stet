// What each change to a provider's history is proved to do. The promises about an allowance rest on
// these figures. Like those, these share no helper with the code that they judge.
import time { Date }
import ./entry { LateReport }
import ./history { History }

// Only the late complaints may differ, and only those of the day `sent_on`.
spec fn differ_only_in_late(before: History, after: History, sent_on: Date) -> Bool {
  after.entries.size == before.entries.size and every i, was in before.entries {
    now = after.entries[i]
    now.date == was.date
      and now.allowed == was.allowed
      and now.figures == was.figures
      and (was.date == sent_on or now.late == was.late)
  }
}

// Whether mail went on that day, with enough messages left for these complaints to be about.
pub spec fn has_room_for(history: History, sent_on: Date, report: LateReport) -> Bool {
  any entry in history.entries {
    so_far = entry.figures.complaints + entry.late.sum(it => it.count)
    entry.date == sent_on and so_far + report.count <= entry.figures.sent
  }
}

// The report is added once, to the day that its messages were sent, and nothing else changes.
pub spec fn adds_late(before: History, after: History, sent_on: Date, report: LateReport) -> Bool {
  differ_only_in_late(before, after, sent_on) and every i, was in before.entries {
    if was.date == sent_on { after.entries[i].late == was.late + [report] }
  }
}

// One such report goes from that day, if it has one, and nothing else changes.
pub spec fn removes_late(
  before: History,
  after: History,
  sent_on: Date,
  report: LateReport,
) -> Bool {
  differ_only_in_late(before, after, sent_on) and every i, was in before.entries {
    if was.date == sent_on { is_one_fewer(was.late, after.entries[i].late, report) }
  }
}

pub spec fn is_one_fewer(before: [LateReport], after: [LateReport], report: LateReport) -> Bool {
  if before.has(report) { is_permutation(after + [report], before) } else { after == before }
}
