// Bad news never earns a provider more mail. This compares two logs, which no claim about one
// allowance can do.
import ./allowance { decide }
import ./entry { Entry, Volume }
import ./history { History }
import ./policy { Policy }

// It's the same day's mail, with as much trouble of every kind, or more.
spec fn is_as_bad(before: Entry, after: Entry) -> Bool {
  after.date == before.date
    and after.allowed == before.allowed
    and after.figures.sent == before.figures.sent
    and after.figures.delayed >= before.figures.delayed
    and after.figures.bounced >= before.figures.bounced
    and after.figures.complaints >= before.figures.complaints
    and after.late.sum(it => it.count) >= before.late.sum(it => it.count)
    and every report in before.late { after.late.has(report) }
}

spec fn are_as_bad(before: [Entry], after: [Entry]) -> Bool {
  after.size == before.size and every i, was in before { is_as_bad(was, after[i]) }
}

pub proof fn more_trouble_never_earns_more(
  before: History,
  after: History,
  first_volume: Volume,
  daily_total: Volume,
  policy: Policy,
) {
  require are_as_bad(before.entries, after.entries)
  claim decide(after, first_volume, daily_total, policy).volume
    <= decide(before, first_volume, daily_total, policy).volume
}
