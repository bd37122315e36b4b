// The morning's job, which is to log a day's figures for every provider.
import time { Date }
import extra/data_table/clipboard_text
import ./day_draft { Column, DraftLine, blank_draft, draft_of }
import ./day_line { LineFields, cell_id }
import ./dialogs { FormDialog }
import ../rules/dates { longest_year }
import ../rules/entry { TooManyComplaints }
import ../rules/plan { plan_for }
import ../state
import ../rules/warmup { Line, Refusal }
import ../wording { refusal_text, weekday_date }

// `correcting` is the day to correct, or none for a new one.
pub view DayForm(correcting: Date?) {
  var date: Date? = correcting else min(state.today, state.warmup.first_awaited())
  var first_lines = first_draft(correcting)
  var lines = first_draft(correcting)
  var was_submitted = false
  var problem: Text? = none

  live is_changed = @lines != @first_lines
  live is_taken = correcting is none and @date is some(day) and state.warmup.logged_dates().has(day)

  fn submit() {
    @was_submitted = true
    @problem = none
    day = @date else return refuse("Choose the day that the mail was sent.")
    if correcting is none and date_problem(day) is some(message) { return refuse(message) }
    if @is_taken { return Window.focus("sent-on") }

    var logged = List<Line>()
    for row, line in @lines {
      logged.push(line.read() catch mistake { return Window.focus(cell_id(row, mistake.column)) })
    }

    if logged.all(line => line.figures is none) {
      return refuse("Nothing was sent, and a day without mail doesn't belong in the log.")
    }

    save(day, logged)
  }

  fn save(day: Date, logged: [Line]) {
    verb = if correcting is none { "Logged" } else { "Corrected" }
    state.change(
      "{verb} {weekday_date(day)}.",
      warmup => warmup.log_day(day, logged),
    ) catch failure {
      return refuse(match failure {
        Refusal(refusal) => refusal_text(refusal)
        TooManyComplaints(_) =>
          "With its late complaints, this day has more complaints than messages."
      })
    }

    dialogs.close()
  }

  fn refuse(message: Str) { @problem = message }

  fn fill_in_sent() {
    day = @date else return
    shares = plan_for(state.warmup.before(day), day).shares
    for edit line in @lines {
      share = shares.first_where(it => it.provider == line.provider) else continue
      line.cells[Int(Column.sent)] = "{share.on_new}"
    }
  }

  fn paste(row: Size, column: Column, event: TextEvent) {
    block = clipboard_text.read(event.text)
    if block.sum(cells => cells.size) <= 1 { return }
    event.prevent_default()
    fits = day_draft.paste(edit @lines, row, column, block)
    @problem = if fits { none } else { some("Those cells don't fit here. Copy just the numbers.") }
  }

  <FormDialog
    title={if correcting is some(day) { "Correct {weekday_date(day)}" } else { "Log a day" }}
    submit="Save day"
    is_changed={@is_changed}
    problem={@problem}
    is_wide
    on.submit={submit()}
  >
    if correcting is none {
      <div class="when">
        <label>
          "Sent on" <input id="sent-on" type="date" max={state.today} value={edit @date}/>
        </label>
        <button type="button" on.click={fill_in_sent()}>"Fill in Sent as planned"</button>
      </div>
    }
    if @is_taken and @date is some(day) {
      <p class="alert warning" role="alert">
        <span>"{weekday_date(day)} is already logged."</span>
        <button
          type="button"
          class="link"
          on.click={dialogs.leave_for(:correct_day(day), @is_changed)}
        >
          "Correct that day"
        </button>
      </p>
    }
    <div class="lines">
      for row, line in @lines {
        <LineFields
          line={edit @lines[row]}
          row={row}
          date={if @is_taken { none } else { @date }}
          shows_mistake={@was_submitted}
          on.paste={paste(row, value.0, value.1)}
        />
      }
    </div>
    <p class="hint">
      "Count only this day's messages. Complaints about earlier mail go under Late complaints. "
      "You can paste a block of cells from a spreadsheet."
    </p>
  </FormDialog>
}

fn first_draft(correcting: Date?) -> List<DraftLine> {
  if correcting is some(day) { draft_of(state.warmup, day) } else { blank_draft(state.warmup) }
}

fn date_problem(day: Date) -> Text? {
  if day > state.today { return "That day hasn't come yet." }
  if time.days_between(day, state.warmup.started) > longest_year {
    return "That's more than a year before the warm-up began. Check the date."
  }

  none
}
