// Every figure that has been logged.
import icons { Icon }
import time { Date }
import extra/data_table { DataTable }
import widgets/menus
import ../forms/dialogs
import ../rules/entry { Signal }
import ../log_rows { LogRow, log_rows }
import ../rules/rates { Sample }
import ../state
import ../wording { short_date, weekday_date }

const columns = [
  data_table.column("date", "Sent on"),
  data_table.column("provider", "Provider", filter: true, cell_class: "card-top"),
  data_table.column("standing", "Standing", filter: true),
  data_table.column("allowed", "Allowed"),
  data_table.column("sent", "Sent"),
  data_table.column("delayed", "Delayed"),
  data_table.column("bounced", "Bounced"),
  data_table.column("complaints", "Complaints"),
  data_table.actions_column("Actions"),
]

pub view LogTable() {
  live rows = log_rows(state.warmup, state.plan.date)
  live future = state.warmup.future_dates(state.today)
  live table = data_table.table(@rows, row => "{row.date} {row.provider}", columns)

  <div class="panel">
    <DataTable
      table={@table}
      label="Log"
      class="log"
      empty="Nothing is logged yet. Once the first mail has gone, choose Log a day."
    >
      view cell(row, field) {
        match field {
          "date" => {
            "{weekday_date(row.date)}"
            // Without its year, a day from a wrong clock could pass for the real one.
            if @future.has(row.date) { ", {row.date.year}" }
          }
          "allowed" => "{row.allowed.with_commas()}"
          "sent" => <Sent row={row}/>
          "delayed" => <Rate count={row.delayed} sent={row.sent} signal={:delayed}/>
          "bounced" => <Rate count={row.bounced} sent={row.sent} signal={:bounced}/>
          "complaints" => <Rate
            count={row.complaints}
            sent={row.sent}
            signal={:complaints}
            late={row.late}
          />
          "actions" => <RowMenu row={row}/>
          else => "{@table.cell_text(row, field)}"
        }
      }
    </DataTable>
  </div>
}

view Sent(row: LogRow) {
  <span class="figure" class.over={row.sent > row.allowed}>
    {row.sent.with_commas()}
    if row.sent > row.allowed { <small>" too many"</small> }
  </span>
}

view Rate(count: Int, sent: Int, signal: Signal, late: Int = 0) {
  sample = Sample { count, sent }

  <span class="figure" class.over={sample.is_over(state.warmup.policy.limit(signal))}>
    if late > 0 { <small>"({late.with_commas()} late) "</small> }
    "{count.with_commas()} "
    <small class="rate">"{sample.rate()}%"</small>
  </span>
}

view RowMenu(row: LogRow) {
  <menus.Menu
    class="ghost icon small"
    aria-label="Change {short_date(row.date)} for {row.provider}"
  >
    view label() { <Icon name={icons.ellipsis}/> }
    <menus.MenuItem on.click={dialogs.open(:correct_day(row.date))}>
      "Correct this day"
    </menus.MenuItem>
    <menus.MenuItem on.click={delete_day(row.date)}>
      "Delete this day for every provider"
    </menus.MenuItem>
  </menus.Menu>
}

fn delete_day(date: Date) {
  state.change("Deleted {weekday_date(date)}.", warmup => warmup.remove_day(date))
}
