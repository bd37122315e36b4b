// The warm-up as files: a backup that can be restored, and the log for a spreadsheet.
import csv
import json
import time { Date }
import ./rules/bookkeeping
import ./rules/dates { day_after, longest_year }
import ./log_rows { late_rows, log_rows }
import ./rules/warmup { Warmup, differ_only_in_histories, is_after_the_log }

pub fn write(warmup: Warmup) -> Text { json.pretty(json.encode(warmup)) }

// Setup takes a first day that's up to a year off, and its time zone may have been a day ahead.
const furthest_start = longest_year + 1

pub type BadBackup = unreadable | future_day(Date)

// A backup may come from a time zone that's a day ahead, but a later day than that can't be real.
pub fn read(text: Str, today: Date) -> Warmup {
  // Any day that's planned from the restored log is stored with the allowance that its plan gave.
  claim if succeeds {
    every date: Date {
      if date >= today and is_after_the_log(result, date) {
        every provider in result.providers {
          if provider.allowance(date, result.policy) returns planned {
            if result.allowed_on(provider, date) returns stored { stored == planned.volume }
          }
        }
      }
    }
  }

  // It's the log in the file, except that complaints which are dated after today have just come.
  claim if succeeds {
    json.try_decode<Warmup>(text) is some(written)
      and differ_only_in_histories(written, result)
      and every i, provider in written.providers {
        bookkeeping.is_redated(provider.history, result.providers[i].history, today, today)
      }
  }

  warmup = json.try_decode<Warmup>(text) else fail BadBackup.unreadable
  if warmup.future_dates(today).first() is some(date) { fail BadBackup.future_day(date) }
  if late_rows(warmup).any(row => row.report.arrived > day_after(today)) {
    fail BadBackup.unreadable
  }

  if time.days_between(today, warmup.started) > furthest_start { fail BadBackup.unreadable }
  restored = warmup.redated_for_restore(today)

  // So no complaint is dated after a day that can be planned.
  prove every date: Date {
    if date >= today and is_after_the_log(restored, date) {
      every provider in restored.providers { bookkeeping.is_all_before(provider.history, date) }
    }
  }

  restored
}

pub fn log_as_csv(warmup: Warmup, planned: Date) -> Text {
  var writer = csv.Writer.for_people(',')
  writer.write_row([
    "Sent on", "Provider", "Allowed", "Sent", "Delayed", "Bounced", "Complaints", "Of which late",
    "Standing",
  ])
  for row in log_rows(warmup, planned) {
    counts = [row.allowed, row.sent, row.delayed, row.bounced, row.complaints, row.late]
    writer.write_cell("{row.date}")
    writer.write_cell(row.provider)
    for count in counts { writer.write_cell("{count}") }
    writer.write_cell(row.standing)
    writer.end_row()
  }

  // Excel needs this mark to read the file as UTF-8.
  "\u{feff}{writer.take_text()}"
}
