// One provider's fields in the day's form, and the decision that they lead to.
import time { Date }
import ../views/badges { VerdictBadge }
import ../rules/dates { day_after, year_after }
import ./day_draft { Column, DraftLine }
import ../rules/forecast { next_date }
import ../rules/plan { Share, plan_for }
import ../state

pub fn cell_id(row: Size, column: Column) -> HtmlName { "cell-{row}-{column.name}" }

pub view LineFields(
  edit line: DraftLine,
  row: Size,
  date: Date?,
  shows_mistake: Bool,
  on.paste: (Column, TextEvent),
) {
  live mistake = if shows_mistake { @line.mistake() } else { none }

  // The draft's count is from when the form opened, and another tab may have added more.
  live late = late_complaints(@line.provider, date) else 0

  <div class="line" role="group" aria-label={@line.provider}>
    <div class="who">
      <strong>{@line.provider}</strong>
      if date is some(day) and state.warmup.provider(@line.provider) is some(provider) {
        <small>"{state.warmup.allowed_on(provider, day).with_commas()} allowed"</small>
      }
    </div>
    for column in Column.all {
      <label>
        <span>{column.label}</span>
        <input
          id={cell_id(row, column)}
          inputmode="numeric"
          autocomplete="off"
          autofocus={row == 0 and column == :sent}
          aria-label="{@line.provider} {column.label}"
          aria-invalid={@mistake?.column == column}
          value={edit @line.cells[Int(column)]}
          on.paste={on.paste((column, event))}
        />
      </label>
    }
    if row == 0 { <span class="heading">"Next allowance"</span> }
    <div class="preview">
      if date is some(day) and preview(@line, day) is some(share) {
        <VerdictBadge verdict={share.verdict}/>
        <span>" {share.allowance.volume.with_commas()}"</span>
      }
    </div>
    if @late > 0 {
      <p class="hint late">
        "{@late.with_noun("late complaint is", "late complaints are")} counted on top of the "
        "Complaints typed here."
      </p>
    }
    if @mistake is some(it) { <p class="mistake" role="alert">{it.message}</p> }
  </div>
}

fn late_complaints(provider: Str, date: Date?) -> Int? {
  state.warmup.provider(provider)?.history.on(try date)?.late_complaints()
}

// What the provider's next allowance would be if the line were saved as it stands.
fn preview(line: DraftLine, date: Date) -> Share? {
  // A mistyped year may have no sending day after it.
  if date > year_after(state.today) { return none }
  var warmup = copy state.warmup
  warmup.log_day(date, [line.read()]) catch _ { return none }

  // Even if this line has no mail, another's will put the day in the log.
  next = next_date(warmup, max(state.today, day_after(date)))
  plan_for(warmup, next).shares.first_where(share => share.provider == line.provider)
}
