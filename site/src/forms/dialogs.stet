// Which form is open, and the frame that all the forms share.
import time { Date }
import widgets/dialog

pub type Form =
  | log_day
  | correct_day(Date)
  | late_complaints
  | policy
  | provider(Text?)
  | addresses
  | setup
  | mailing(Date)

pub var current: Form? = none

pub fn open(form: Form) { @current = form }

pub fn close() { @current = none }

// Goes on to another form, or to none, but asks first if there's typing to lose.
pub action leave_for(next: Form?, is_changed: Bool) {
  skip if running

  if is_changed {
    question = "Discard what you've typed?"
    if not await dialog.confirm(question, accept: "Discard", decline: "Keep editing") { return }
  }

  @current = next
}

// A click outside does nothing, and Escape asks first if there's typing to lose.
pub view FormDialog(
  title: Str,
  submit: Str,
  is_changed: Bool,
  problem: Text?,
  on.submit,
  children: view(),
  is_wide: Bool = false,
) {
  <dialog.AlertDialog
    aria-labelledby="form-title"
    class="form-dialog"
    class.is-wide={is_wide}
    on.close={leave_for(none, is_changed)}
  >
    <form novalidate on.submit={on.submit()}>
      <h2 id="form-title">{title}</h2>
      children()
      if problem is some(message) { <p class="alert danger problem" role="alert">{message}</p> }
      <footer>
        <button type="button" on.click={close()}>"Cancel"</button>
        <button class="primary">{submit}</button>
      </footer>
    </form>
  </dialog.AlertDialog>
}
