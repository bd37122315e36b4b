// The late complaints as they were entered, so that a wrong one can be taken back.
import ../log_rows { LateRow, late_rows }
import ../state
import ../wording { counted, short_date }

pub view LateList() {
  live rows = late_rows(state.warmup)

  <section class="panel late-list">
    <h2>"Complaints that came late"</h2>
    if @rows.is_empty() { <p class="hint">"None has come late so far."</p> }
    <ul class="list" tabindex="-1">
      for i, row in @rows key i {
        <li>
          <div>{describe(row)} <small>"Arrived {short_date(row.report.arrived)}"</small></div>
          // The second click of a double click would land on the row that has moved up.
          <button
            class="ghost small"
            aria-label="Remove {describe(row)}"
            on.click={if event.click_count <= 1 { remove(row) }}
          >
            "Remove"
          </button>
        </li>
      }
    </ul>
  </section>
}

fn describe(row: LateRow) -> Text {
  "{counted(row.report.count, :complaints)} against {row.provider} on {short_date(row.sent_on)}"
}

fn remove(row: LateRow) {
  // Complaints from a clock that was ahead go by today's date, which may no longer be the row's.
  state.read_clock()
  entry = state.warmup.provider(row.provider)?.history.on(row.sent_on) else return
  report = entry.late.get(row.position) else return
  state.change("Removed {describe(row)}.", warmup => {
    warmup.remove_late(row.provider, row.sent_on, report)
  })
}
