// The log as one flat list, with a row for each provider on each day.
import fields
import time { Date }
import ./rules/entry { Entry, LateReport }
import ./rules/policy { Policy }
import ./rules/standing { worst_standing }
import ./rules/warmup { Warmup }
import ./wording { standing_text }

// `complaints` includes the `late` ones.
pub data LogRow {
  date: Date,
  provider: Text,
  allowed: Int,
  sent: Int,
  delayed: Int,
  bounced: Int,
  complaints: Int,
  late: Int,
  standing: Text,
}

pub LogRow is fields.Fields

// `position` is the report's place among those of its day.
pub data LateRow { provider: Text, sent_on: Date, position: Size, report: LateReport }

// The latest day comes first. Each is judged as it is by the plan for `planned`.
pub fn log_rows(warmup: Warmup, planned: Date) -> List<LogRow> {
  var rows = warmup.providers.flat_map(provider => {
    provider.history.entries.map(entry => row_of(provider.name, entry, planned, warmup.policy))
  })

  rows.sort_by(row => -row.date.day_number())
  rows
}

fn row_of(provider: Str, entry: Entry, planned: Date, policy: Policy) -> LogRow {
  LogRow {
    date: entry.date,
    provider,
    allowed: entry.allowed,
    sent: entry.figures.sent,
    delayed: entry.count(:delayed),
    bounced: entry.count(:bounced),
    complaints: entry.count(:complaints),
    late: entry.late_complaints(),
    standing: standing_text(worst_standing(entry, planned, policy)),
  }
}

// The latest to arrive comes first.
pub fn late_rows(warmup: Warmup) -> List<LateRow> {
  var rows = List<LateRow>()
  for provider in warmup.providers {
    for entry in provider.history.entries {
      for position, report in entry.late {
        rows.push(LateRow { provider: provider.name, sent_on: entry.date, position, report })
      }
    }
  }

  rows.sort_by(row => -row.report.arrived.day_number())
  rows
}
