// One day of mail from the new address to one provider.
import json { Json }
import time { Date }

// The most messages that one provider can be sent in a day.
pub const max_messages = 100_000_000

pub type Count = Int where 0 <= it <= max_messages
pub type Volume = Int where 1 <= it <= max_messages

// The three kinds of trouble that have a limit, with the most serious first.
pub table Signal | label: Str   | one: Str    | many: Str {
  complaints     | "Complaints" | "complaint" | "complaints"
  bounced        | "Bounced"    | "bounce"    | "bounces"
  delayed        | "Delayed"    | "delay"     | "delays"
}

// What the team logs in the morning. `complaints` are the ones that had arrived by then.
pub data Figures { sent: Volume, delayed: Count = 0, bounced: Count = 0, complaints: Count = 0 }
  where delayed <= sent and bounced <= sent and complaints <= sent

// Complaints that arrived after their day was logged.
pub data LateReport { arrived: Date, count: Volume }

// `allowed` is kept, and not worked out again, so that later news can't rewrite what the plan was.
pub type Entry {
  pub readonly date: Date,
  pub readonly allowed: Volume,
  pub readonly figures: Figures,
  pub readonly late: List<LateReport> = [],
}
  // There are never more complaints than messages.
  claim @figures.complaints + @late.sum(report => report.count) <= @figures.sent

pub Entry is Json

pub fn Entry.new(date: Date, allowed: Volume, figures: Figures) -> Entry {
  Entry { date, allowed, figures }
}

pub fn Entry.late_complaints(self) -> Int { @late.sum(report => report.count) }

pub fn Entry.count(self, signal: Signal) -> Count {
  match signal {
    :complaints => @figures.complaints + @late_complaints()
    :bounced => @figures.bounced
    :delayed => @figures.delayed
  }
}

// The volume that the day stands for. Sending more than was allowed earns nothing.
pub fn Entry.level(self) -> Volume { min(@figures.sent, @allowed) }
