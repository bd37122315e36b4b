// One day of mail from the new address to one provider.
import json { Json }
import time { Date }
import ./bookkeeping

// The most messages that one provider can be sent in a day.
pub const max_messages = 100_000_000

pub type Count = Int where 0 <= it <= max_messages
pub type Volume = Int where 1 <= it <= max_messages

// The three kinds of trouble that have a limit, with the most serious first.
pub table Signal | label: Str   | one: Str    | many: Str {
  complaints     | "Complaints" | "complaint" | "complaints"
  bounced        | "Bounced"    | "bounce"    | "bounces"
  delayed        | "Delayed"    | "delay"     | "delays"
}

// What the team logs in the morning. `complaints` are the ones that had arrived by then.
pub data Figures { sent: Volume, delayed: Count = 0, bounced: Count = 0, complaints: Count = 0 }
  where delayed <= sent and bounced <= sent and complaints <= sent

// Complaints that arrived after their day was logged.
pub data LateReport { arrived: Date, count: Volume }

// `allowed` is kept, and not worked out again, so that later news can't rewrite what the plan was.
pub type Entry {
  pub readonly date: Date,
  pub readonly allowed: Volume,
  pub readonly figures: Figures,
  pub readonly late: List<LateReport> = [],
}
  // There are never more complaints than messages.
  claim @figures.complaints + @late.sum(report => report.count) <= @figures.sent

pub Entry is Json

pub fn Entry.new(date: Date, allowed: Volume, figures: Figures) -> Entry {
  Entry { date, allowed, figures }
}

pub fn Entry.late_complaints(self) -> Int { @late.sum(report => report.count) }

pub fn Entry.count(self, signal: Signal) -> Count {
  claim if signal == :complaints { result == @figures.complaints + @late.sum(it => it.count) }

  match signal {
    :complaints => @figures.complaints + @late_complaints()
    :bounced => @figures.bounced
    :delayed => @figures.delayed
  }
}

// The volume that the day stands for. No rise builds on more than was allowed.
pub fn Entry.level(self) -> Volume { min(@figures.sent, @allowed) }

// The change would leave a day with more complaints than messages.
pub data TooManyComplaints {}

pub fn Entry.add_late(edit self, report: LateReport) {
  claim fails == (old @count(:complaints) + report.count > @figures.sent)
  claim if fails { identical(self, old self) }
  claim if succeeds {
    identical(self, Entry { ..old self, late: old @late + [report] })
  }

  if @count(:complaints) + report.count > @figures.sent { fail TooManyComplaints {} }
  @late.push(report)
}

// Takes back one report that was entered by mistake, and leaves any other that's just like it.
pub fn Entry.remove_late(edit self, report: LateReport) {
  claim identical(self, Entry { ..old self, late: @late })
  claim bookkeeping.is_one_fewer(old @late, @late, report)

  _ = @late.remove(@late.find(report) else return)
}

// Replaces the morning's figures. The complaints that came later still count.
pub fn Entry.correct(edit self, figures: Figures) {
  claim fails == (figures.complaints + old @late_complaints() > figures.sent)
  claim identical(self, if fails { old self } else { Entry { ..old self, figures } })

  if figures.complaints + @late_complaints() > figures.sent { fail TooManyComplaints {} }
  @figures = figures
}

// The entry as it stood on `date`, without the complaints that arrived afterward.
pub fn Entry.as_known_on(self, date: Date) -> Entry {
  claim result.date == @date

  Entry { ..self, late: @late.filter(report => report.arrived <= date) }
}

// Gives `date` to the late complaints that are dated after `limit`.
pub fn Entry.redated(self, limit: Date, date: Date) -> Entry {
  claim bookkeeping.is_entry_redated(self, result, limit, date)

  late = @late.map(it => if it.arrived > limit { LateReport { ..it, arrived: date } } else { it })
  Entry { ..self, late }
}
