// The log as one flat list, with a row for each provider on each day.
import fields
import time { Date }
import ./rules/entry { Entry, LateReport }
import ./rules/policy { Policy }
import ./rules/standing { worst_standing }
import ./rules/warmup { Warmup }
import ./wording { standing_text }

// `complaints` includes the `late` ones.
pub data LogRow {
  date: Date,
  provider: Text,
  allowed: Int,
  sent: Int,
  delayed: Int,
  bounced: Int,
  complaints: Int,
  late: Int,
  standing: Text,
}

pub LogRow is fields.Fields

pub data LateRow { provider: Text, sent_on: Date, report: LateReport }

// The latest day comes first.
pub fn log_rows(warmup: Warmup) -> List<LogRow> {
  var rows = warmup.providers.flat_map(provider => {
    entries = provider.history.entries
    entries.map(
      entry => row_of(provider.name, entry, entries[entries.size - 1].date, warmup.policy)
    )
  })

  rows.sort_by(row => -row.date.day_number())
  rows
}

fn row_of(provider: Str, entry: Entry, latest: Date, policy: Policy) -> LogRow {
  LogRow {
    date: entry.date,
    provider,
    allowed: entry.allowed,
    sent: entry.figures.sent,
    delayed: entry.count(:delayed),
    bounced: entry.count(:bounced),
    complaints: entry.count(:complaints),
    late: entry.late_complaints(),
    standing: standing_text(worst_standing(entry, latest, policy)),
  }
}

// The latest to arrive comes first.
pub fn late_rows(warmup: Warmup) -> List<LateRow> {
  var rows = List<LateRow>()
  for provider in warmup.providers {
    for entry in provider.history.entries {
      for report in entry.late {
        rows.push(LateRow { provider: provider.name, sent_on: entry.date, report })
      }
    }
  }

  rows.sort_by(row => -row.report.arrived.day_number())
  rows
}
