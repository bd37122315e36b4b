// The warm-up as files: a backup that can be restored, and the log for a spreadsheet.
import csv
import json
import time { Date }
import ./rules/dates { day_after }
import ./log_rows { late_rows, log_rows }
import ./rules/warmup { Warmup, is_after_the_log }

pub fn write(warmup: Warmup) -> Text { json.pretty(json.encode(warmup)) }

pub type BadBackup = unreadable | future_day(Date)

// A backup may come from a time zone that's a day ahead, but a later day than that can't be real.
pub fn read(text: Str, today: Date) -> Warmup {
  // Any day that's planned from the restored log is stored with the allowance that its plan gave.
  claim if succeeds {
    every date: Date {
      if date >= today and is_after_the_log(result, date) {
        every provider in result.providers {
          result.allowed_on(provider, date) == provider.allowance(date, result.policy).volume
        }
      }
    }
  }

  warmup = json.try_decode<Warmup>(text) else fail BadBackup.unreadable
  if warmup.future_dates(today).first() is some(date) { fail BadBackup.future_day(date) }
  if late_rows(warmup).any(row => row.report.arrived > day_after(today)) {
    fail BadBackup.unreadable
  }

  if time.days_between(today, warmup.started) > 367 { fail BadBackup.unreadable }
  warmup
}

pub fn log_as_csv(warmup: Warmup, planned: Date) -> Text {
  var writer = csv.Writer.for_people(',')
  writer.write_row([
    "Sent on", "Provider", "Allowed", "Sent", "Delayed", "Bounced", "Complaints", "Of which late",
    "Standing",
  ])
  for row in log_rows(warmup, planned) {
    counts = [row.allowed, row.sent, row.delayed, row.bounced, row.complaints, row.late]
    writer.write_cell("{row.date}")
    writer.write_cell(row.provider)
    for count in counts { writer.write_cell("{count}") }
    writer.write_cell(row.standing)
    writer.end_row()
  }

  // Excel needs this mark to read the file as UTF-8.
  "\u{feff}{writer.take_text()}"
}
