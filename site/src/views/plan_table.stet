// Each provider's decision, and the reason for it.
import fields
import extra/data_table { Query }
import ./badges { VerdictBadge }
import ../rules/forecast { Outlook }
import ../rules/plan { Share }
import ../rules/provider { Provider, Verdict }
import ../state
import ../wording { explain, short_date }

data Row {
  provider: Text,
  verdict: Verdict,
  why: Text,
  last_sent: Int?,
  on_new: Int,
  on_old: Int,
  total: Int,
}

Row is fields.Fields

const columns = [
  data_table.column("provider", "Provider", sortable: false),
  data_table.column("verdict", "Decision", sortable: false, cell_class: "card-top"),
  data_table.column("why", "Why", sortable: false, cell_class: "wrap"),
  data_table.column("last_sent", "Last sent", sortable: false),
  data_table.column("on_new", "New address", sortable: false),
  data_table.column("on_old", "Old address", sortable: false),
  data_table.column("total", "Total", sortable: false),
]

live rows = List.filled_by(state.plan.shares.size, i => {
  row_for(state.warmup.providers[i], state.plan.shares[i], state.forecast.outlooks[i])
})

fn row_for(provider: Provider, share: Share, outlook: Outlook) -> Row {
  var why = explain(share.allowance, share.verdict, state.warmup.policy)
  if share.verdict is :hold | :fall and outlook.next_rise is some(date) {
    why += " It can rise again on {short_date(date)}."
  }

  if provider.history.entries.last() is some(last) and last.figures.sent > last.allowed {
    why += " Only {last.allowed.with_commas()} were allowed on {short_date(last.date)}, and no rise builds on the rest."
  }

  if share.on_new < share.allowance.volume {
    why += " The allowance is {share.allowance.volume.with_commas()}, but this mailing is smaller."
  }

  Row {
    provider: share.provider,
    verdict: share.verdict,
    why,
    last_sent: provider.history.entries.last()?.figures.sent,
    on_new: share.on_new,
    on_old: share.on_old,
    total: share.total,
  }
}

pub view PlanTable() {
  live table = data_table.table(@rows, row => row.provider, columns, Query { page_size: 1000 })

  <data_table.Table table={@table} label="Allowances" class="allowances">
    view cell(row, field) {
      match field {
        "provider" => <strong>{row.provider}</strong>
        "verdict" => <VerdictBadge verdict={row.verdict}/>
        "why" => <span class="why">{row.why}</span>
        "on_new" => <strong class="on-new">{row.on_new.with_commas()}</strong>
        "on_old" => "{row.on_old.with_commas()}"
        "total" => "{row.total.with_commas()}"
        else => if row.last_sent is some(sent) { {sent.with_commas()} } else { "—" }
      }
    }
  </data_table.Table>
}
