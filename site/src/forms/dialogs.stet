// Which form is open, and the frame that all the forms share.
import router
import time { Date }
import widgets/dialog
import ../rules/provider { Provider }
import ../rules/warmup { Warmup }
import ../state

pub type Form =
  | log_day
  | correct_day(Date)
  | late_complaints
  | policy
  | provider(Text?)
  | addresses
  | setup
  | weekdays
  | new_break
  | new_mailing
  | mailing(Date)

// A form saves all of its fields, even those that weren't touched. So it would put back whatever
// has changed in them since it was opened.
fn Form.is_overtaken(self, was: Warmup, now: Warmup) -> Bool {
  // This may be another customer's warm-up.
  if now.new_address != was.new_address { return true }

  match self {
    :log_day | :late_complaints | :provider(none) | :new_break | :new_mailing => false
    :setup => has_another_tab_saved()
    :correct_day(date) => was.providers.any(before => {
      after = now.provider(before.name) else return false
      after.history.on(date)?.figures != before.history.on(date)?.figures
    })
    :policy => now.policy != was.policy
    :provider(some(name)) => {
      (some(before), some(after)) = (was.provider(name), now.provider(name)) else return false
      after.daily_total != before.daily_total or after.first_volume != before.first_volume
    }
    :addresses => now.old_address != was.old_address
    :weekdays => now.weekdays != was.weekdays
    :mailing(date) => {
      now.mailings.filter(it => it.date == date) != was.mailings.filter(it => it.date == date)
    }
  }
}

const discard_question = "Discard what you've typed?"
const overtaken = "This was changed meanwhile, perhaps in another tab. Close it and open it again."

const setup_overtaken = "Another tab has saved since this was opened, so nothing has changed. "
  + "Close it and open it again."

pub var current: Form? = none
var opened_on: Warmup? = none
var saves_when_opened = 0
var is_refused = false

fn has_another_tab_saved() -> Bool { state.outside_saves != @saves_when_opened }

pub fn open(form: Form) {
  state.read_clock()

  // Other forms are about the warm-up that was on the screen, but setup replaces whichever is
  // saved.
  if form == :setup { state.catch_up() }
  @current = form
  @opened_on = state.warmup
  @saves_when_opened = state.outside_saves
  @is_refused = false
}

pub fn close() { @current = none }

// If the open form may not change the warm-up, it says why.
pub fn may_save() -> Bool { may_save_as(@current else panic("a form is open")) }

// The same, when the open form turns out to change what `form` would.
pub fn may_save_as(form: Form) -> Bool {
  was = @opened_on else panic("a form is open")
  state.catch_up()
  @is_refused = form.is_overtaken(was, state.warmup)
  not @is_refused
}

// The same, when it throws away the logs of the providers that `is_erased` picks.
pub fn may_erase(is_erased: fn(Provider) -> Bool) -> Bool {
  if not may_save() { return false }
  was = @opened_on else panic("a form is open")
  @is_refused = has_another_tab_saved()
    and was.providers.filter(is_erased).flat_map(it => it.history.entries)
      != state.warmup.providers.filter(is_erased).flat_map(it => it.history.entries)
  not @is_refused
}

// Goes on to another form, or to none, but asks first if there's typing to lose.
pub action leave_for(next: Form?, is_changed: Bool) {
  skip if running

  if is_changed {
    if not await dialog.confirm(discard_question, accept: "Discard", decline: "Keep editing") {
      return
    }
  }

  if next is some(form) { open(form) } else { close() }
}

// A click outside does nothing, and Escape or a reload asks first if there's typing to lose.
pub view FormDialog(
  title: Str,
  submit: Str,
  is_changed: Bool,
  problem: Text?,
  on.submit,
  children: view(),
  is_wide: Bool = false,
) {
  task keep_typing {
    run while is_changed

    await router.ask_before_leaving(discard_question)
  }

  <dialog.AlertDialog
    aria-labelledby="form-title"
    class="form-dialog"
    class.is-wide={is_wide}
    on.close={leave_for(none, is_changed)}
  >
    <form novalidate on.submit={if may_save() { on.submit() }}>
      <h2 id="form-title">{title}</h2>
      children()
      refusal = if @current == :setup { setup_overtaken } else { overtaken }
      shown = if @is_refused { some(refusal) } else { problem }
      if shown is some(message) { <p class="alert danger problem" role="alert">{message}</p> }
      <footer>
        <button type="button" on.click={close()}>"Cancel"</button>
        <button class="primary">{submit}</button>
      </footer>
    </form>
  </dialog.AlertDialog>
}
