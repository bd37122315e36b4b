// Adds a stretch of days on which the usual mail doesn't go.
import time { Date }
import ./dialogs { FormDialog }
import ../rules/warmup { Break, longest_break }
import ../state
import ../wording { break_dates, days }

pub view BreakForm() {
  var first: Date? = none
  var last: Date? = none
  var problem: Text? = none

  fn submit() {
    (some(from), some(to)) = (@first, @last) else return refuse("Choose the first and last days.")
    if to < from { return refuse("The last day can't be before the first.") }
    if time.days_between(from, to) >= longest_break {
      return refuse("A break can't be longer than {days(longest_break)}.")
    }

    added = Break { first: from, last: to }
    news = "Added the break of {break_dates(added, state.today)}."
    state.change(news, warmup => warmup.add_break(added))
    dialogs.close()
  }

  fn refuse(message: Str) { @problem = message }

  <FormDialog
    title="Add a break"
    submit="Save break"
    is_changed={@first is not none or @last is not none}
    problem={@problem}
    on.submit={submit()}
  >
    <div class="field-pairs">
      <label>"First day" <input type="date" value={edit @first}/></label>
      <label>"Last day" <input type="date" value={edit @last}/></label>
    </div>
    <p class="hint">"Both days are part of the break. A special mailing still goes during one."</p>
  </FormDialog>
}
