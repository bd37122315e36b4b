// Sets the size of one day's mailing, when it doesn't go to the whole list.
import time { Date }
import ./dialogs { FormDialog }
import ../state
import ./typed
import ../wording { not_a_volume, weekday_date }

fn saved_total(date: Date) -> Text {
  mailing = state.warmup.mailings.first_where(it => it.date == date) else return ""
  "{mailing.total}"
}

pub view MailingForm(date: Date) {
  var total = saved_total(date)
  var problem: Text? = none

  fn submit() {
    size = typed.volume(@total)
    if size is none and not @total.is_blank() {
      @problem = not_a_volume("The total")
      return
    }

    day = date
    state.change(
      "Saved the total for {weekday_date(day)}.",
      warmup => warmup.set_mailing(day, size),
    )
    dialogs.close()
  }

  <FormDialog
    title="The total for {weekday_date(date)}"
    submit="Save total"
    is_changed={@total != saved_total(date)}
    problem={@problem}
    on.submit={submit()}
  >
    <label>
      "Messages in all" <input inputmode="numeric" autocomplete="off" value={edit @total}/>
    </label>
    <p class="hint">
      "Leave it blank for the usual {state.warmup.usual_total().with_commas()}. Any other total is "
      "shared among the providers in their usual proportions, for this day only. It doesn't raise "
      "any allowance."
    </p>
  </FormDialog>
}
