// Which form is open, and the frame that all the forms share.
import router
import time { Date }
import widgets/dialog
import ../state
import ../two_tabs { Stake, Watch }

pub type Form =
  | log_day
  | correct_day(Date)
  | late_complaints
  | policy
  | provider(Text?)
  | addresses
  | setup
  | weekdays
  | new_break
  | new_mailing
  | mailing(Date)

// What saving each form writes over, which another tab may have changed meanwhile.
fn Form.stake(self) -> Stake {
  match self {
    :log_day | :late_complaints | :provider(none) | :new_break | :new_mailing => :nothing
    :correct_day(date) => :day(date)
    :policy => :policy
    :provider(some(name)) => :provider(name)
    :addresses => :addresses
    :setup => :everything(:setup)
    :weekdays => :weekdays
    :mailing(date) => :mailing(date)
  }
}

const discard_question = "Discard what you've typed?"

pub var current: Form? = none
var latest_watch: Watch? = none

// The open form shows this in place of its own problem.
var refusal: Text? = none

pub fn open(form: Form) {
  state.read_clock()
  @latest_watch = two_tabs.start_watch(form.stake())
  @current = form
  @refusal = none
}

pub fn close() { @current = none }

// The open form's watch on other tabs.
pub fn watch() -> Watch { @latest_watch else panic("a form is open") }

// Has the open form say so if another tab's work is at stake, and returns whether it did. The frame
// does this before each submit, so a form only has to if it finds that more is at stake.
pub fn refuse_if_overtaken(stake: Stake) -> Bool {
  @refusal = watch().refusal(stake)
  @refusal is not none
}

// Goes on to another form, or to none, but asks first if there's typing to lose.
pub action leave_for(next: Form?, is_changed: Bool) {
  skip if running

  if is_changed {
    if not await dialog.confirm(discard_question, accept: "Discard", decline: "Keep editing") {
      return
    }
  }

  if next is some(form) { open(form) } else { close() }
}

// A click outside does nothing, and Escape or a reload asks first if there's typing to lose.
pub view FormDialog(
  title: Str,
  submit: Str,
  is_changed: Bool,
  problem: Text?,
  on.submit,
  children: view(),
  is_wide: Bool = false,
) {
  task keep_typing {
    run while is_changed

    await router.ask_before_leaving(discard_question)
  }

  fn submit_unless_overtaken() {
    form = @current else panic("a form is open")
    if not refuse_if_overtaken(form.stake()) { on.submit() }
  }

  <dialog.AlertDialog
    aria-labelledby="form-title"
    class="form-dialog"
    class.is-wide={is_wide}
    on.close={leave_for(none, is_changed)}
  >
    <form novalidate on.submit={submit_unless_overtaken()}>
      <h2 id="form-title">{title}</h2>
      children()
      shown = @refusal else problem
      if shown is some(message) { <p class="alert danger problem" role="alert">{message}</p> }
      <footer>
        <button type="button" on.click={close()}>"Cancel"</button>
        <button class="primary">{submit}</button>
      </footer>
    </form>
  </dialog.AlertDialog>
}
