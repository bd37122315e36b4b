// Gives one day its own total, which makes it a special mailing.
import time { Date }
import ../rules/dates { year_after }
import ./dialogs { FormDialog }
import ../state
import ./typed
import ../wording { calendar_date, not_a_volume, weekday_date }

const sharing = "shared among the providers in their usual proportions, for this day only. It "
  + "doesn't raise any allowance, and it goes whatever the weekdays and breaks say."

fn saved_total(date: Date) -> Text {
  mailing = state.warmup.mailing_on(date) else return ""
  "{mailing.total}"
}

pub view MailingForm(date: Date) {
  var total = saved_total(date)
  var problem: Text? = none

  fn submit() {
    size = typed.volume(@total)
    if size is none and not @total.is_blank() {
      @problem = not_a_volume("The total")
      return
    }

    day = date
    state.change(
      "Saved the total for {weekday_date(day)}.",
      warmup => warmup.set_mailing(day, size),
    )
    dialogs.close()
  }

  <FormDialog
    title="The total for {weekday_date(date)}"
    submit="Save total"
    is_changed={@total != saved_total(date)}
    problem={@problem}
    on.submit={submit()}
  >
    <label>
      "Messages in all" <input inputmode="numeric" autocomplete="off" value={edit @total}/>
    </label>
    <p class="hint">
      if state.warmup.usually_sends_on(date) {
        "Leave it blank for the usual {state.warmup.usual_total().with_commas()}. "
      } else {
        "Leave it blank to send nothing, as the weekdays and breaks say. "
      }
      "Any other total is {sharing}"
    </p>
  </FormDialog>
}

pub view NewMailingForm() {
  var date: Date? = none
  var total = ""
  var problem: Text? = none

  fn submit() {
    day = @date else return refuse("Choose the day that the mail goes.")
    if day > year_after(state.today) { return refuse("That's more than a year ahead.") }
    size = typed.volume(@total) else return refuse(not_a_volume("The total"))

    // Only now is it known which day's total this could put back.
    if dialogs.refuse_if_overtaken(:mailing(day)) { return }
    news = "Saved the special mailing on {calendar_date(day, state.today)}."
    state.change(news, warmup => warmup.set_mailing(day, size))
    dialogs.close()
  }

  fn refuse(message: Str) { @problem = message }

  <FormDialog
    title="Add a special mailing"
    submit="Save mailing"
    is_changed={@date is not none or not @total.is_blank()}
    problem={@problem}
    on.submit={submit()}
  >
    <div class="field-pairs">
      <label>"Day" <input type="date" max={year_after(state.today)} value={edit @date}/></label>
      <label>
        "Messages in all" <input inputmode="numeric" autocomplete="off" value={edit @total}/>
      </label>
    </div>
    if @date is some(day) and state.warmup.mailing_on(day) is some(mailing) {
      <p class="alert warning">
        "This replaces that day's special mailing of {mailing.total.with_commas()}."
      </p>
    }
    <p class="hint">"The total is {sharing}"</p>
  </FormDialog>
}
