// The late complaints as they were entered, so that a wrong one can be taken back.
import ../log_rows { LateRow, late_rows }
import ./removable_row { RemovableRow }
import ../state
import ../wording { counted, short_date }

pub view LateList() {
  live rows = late_rows(state.warmup)

  <section class="panel late-list">
    <h2>"Complaints that came late"</h2>
    if @rows.is_empty() { <p class="hint">"None has come late so far."</p> }
    <ul class="list" tabindex="-1">
      for i, row in @rows key i {
        words = describe(row)
        <RemovableRow
          title={words}
          detail="Arrived {short_date(row.report.arrived)}"
          name={words}
          on.remove={remove(row, value)}
        />
      }
    </ul>
  </section>
}

fn describe(row: LateRow) -> Text {
  "{counted(row.report.count, :complaints)} against {row.provider} on {short_date(row.sent_on)}"
}

fn remove(row: LateRow, news: Str) {
  // Complaints from a clock that was ahead go by today's date, which may no longer be the row's.
  state.read_clock()
  entry = state.warmup.provider(row.provider)?.history.on(row.sent_on) else return
  report = entry.late.get(row.position) else return
  state.change(news, warmup => warmup.remove_late(row.provider, row.sent_on, report))
}
