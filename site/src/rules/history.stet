// All that has been sent to one provider from the new address.
import json { Json }
import time { Date }
import ./bookkeeping
import ./decision_table
import ./entry { Entry, Figures, LateReport, TooManyComplaints, Volume }

// A day on which nothing went to the provider has no entry, since it says nothing about trust.
pub type History { pub readonly entries: List<Entry> = [] }
  // The oldest day comes first, and no day is there twice.
  // allow(slow-guard): a warm-up lasts some weeks, and has one entry a day.
  claim every later in 0..@entries.size {
    every earlier in 0..later { @entries[earlier].date < @entries[later].date }
  }

pub History is Json

pub data NothingSent {}

pub fn History.new() -> History { History {} }

pub fn History.on(self, date: Date) -> Entry? { @entries.first_where(entry => entry.date == date) }

// The last `days` days with logged mail, oldest first.
pub fn History.latest(self, days: Size) -> [Entry] { @entries[max(0, @entries.size - days)..] }

// The last allowance, or the largest volume of the last `days` logged days if that's less. A hold
// keeps this, a rise builds on it, and a cut is never above it.
pub fn History.level_reached(self, days: Size) -> Volume {
  require days >= 1 and not @entries.is_empty()
  spec last = @entries[@entries.size - 1]
  claim result == decision_table.level_of(@latest(days), last)
  claim last.level() <= result <= last.allowed
  claim any i, entry in @entries { i >= @entries.size - days and result <= entry.level() }

  most_used = @latest(days).map(entry => entry.level()).max() else panic("a day has been judged")
  min(most_used, @entries[@entries.size - 1].allowed)
}

// Logs a day, or corrects it. A day that's already there keeps the allowance that it had.
pub fn History.record(edit self, date: Date, allowed: Volume, figures: Figures) {
  claim succeeds == bookkeeping.can_record(old self, date, figures)
  claim if succeeds { bookkeeping.records(old self, self, date, allowed, figures) }
  claim if fails { identical(self, old self) }

  at = @entries.find_where(entry => entry.date >= date) else @entries.size
  if at < @entries.size and @entries[at].date == date {
    @entries[at].correct(figures)
  } else {
    @entries.insert(at, Entry(date, allowed, figures))
  }
}

// Logs that nothing was sent on a day. Like any correction, it can't lose the day's late
// complaints.
pub fn History.record_nothing(edit self, date: Date) {
  claim succeeds == bookkeeping.can_record(old self, date, none)
  claim if succeeds { bookkeeping.removes_day(old self, self, date) }
  claim if fails { identical(self, old self) }

  if @on(date) is some(entry) and not entry.late.is_empty() { fail TooManyComplaints {} }
  @remove(date)
}

pub fn History.remove(edit self, date: Date) {
  claim bookkeeping.removes_day(old self, self, date)

  at = @entries.find_where(entry => entry.date == date) else return
  _ = @entries.remove(at)
}

// Complaints that have just come. A backup from a time zone that's ahead may have tomorrow logged,
// and complaints that were dated before that day would pass for old news.
pub fn History.fresh_report(self, count: Volume, today: Date) -> LateReport {
  claim result.count == count and result.arrived >= today
  claim every entry in @entries { result.arrived >= entry.date }
  claim result.arrived == today or result.arrived == @entries.last()?.date

  LateReport { arrived: @arrival(today), count }
}

fn History.arrival(self, today: Date) -> Date { max(today, @entries.last()?.date else today) }

// Takes the complaints that are dated after `limit` to have just come.
pub fn History.redated(self, limit: Date, today: Date) -> History {
  claim bookkeeping.is_redated(self, result, limit, today)

  date = @arrival(today)
  History { entries: @entries.map(entry => entry.redated(limit, date)) }
}

pub fn History.add_late(edit self, sent_on: Date, report: LateReport) {
  // The complaints count against the day that their messages were sent, and against no other,
  // whichever day they arrived on.
  claim if succeeds { bookkeeping.adds_late(old self, self, sent_on, report) }
  claim every i, before in old @entries {
    if succeeds and before.date == sent_on {
      @entries[i].count(:complaints) == before.count(:complaints) + report.count
    } else {
      identical(@entries[i], before)
    }
  }

  // They're refused only if that day has no messages left to complain about.
  claim succeeds == bookkeeping.has_room_for(old self, sent_on, report)
  claim if fails { identical(self, old self) }

  at = @entries.find_where(entry => entry.date == sent_on) else fail NothingSent {}
  @entries[at].add_late(report)
}

pub fn History.remove_late(edit self, sent_on: Date, report: LateReport) {
  claim bookkeeping.removes_late(old self, self, sent_on, report)

  at = @entries.find_where(entry => entry.date == sent_on) else return
  @entries[at].remove_late(report)
}

// What the team knew when it sent the mail of `date`.
pub fn History.before(self, date: Date) -> History {
  claim bookkeeping.looks_back(self, result, date)
  claim if bookkeeping.is_all_before(self, date) { identical(result, self) }

  end = @entries.find_where(entry => entry.date >= date) else @entries.size
  History { entries: @entries[..end].map(entry => entry.as_known_on(date)) }
}
