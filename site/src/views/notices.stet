// What someone should know before they trust the plan.
import ../rules/dates { shifted }
import ../forms/dialogs
import ../state
import ../wording { days, long_date, weekday_date }

pub view Notices() {
  missing = state.warmup.first_awaited()
  yesterday = shifted(state.today, -1)
  future = state.warmup.future_dates(state.today)

  if state.is_unreadable {
    <p class="alert danger notice" role="alert">
      "The log that's saved in this browser can't be read, so this is the example."
    </p>
  }
  if state.warmup.is_example {
    <p class="alert primary example">
      <span>
        <strong>"This is an example. "</strong>
        "Log each day's mail from a new address, and see how much each provider should get next."
      </span>
      <button on.click={dialogs.open(:setup)}>"Start your own"</button>
    </p>
  }
  if future.first() is some(first) {
    <p class="alert warning notice">
      "The log has {days(future.size)} in the future, "
      if future.size > 1 { "starting with " }
      "{long_date(first)}. Check this device's clock. If it's right, delete "
      "{if future.size == 1 { "that day" } else { "them" }} in Log."
    </p>
  }
  if missing <= yesterday {
    <p class="alert warning notice">
      if missing == yesterday {
        "Yesterday isn't logged. "
      } else {
        "Nothing is logged from {weekday_date(missing)} on. "
      }
      "If mail went out, log it before you use these allowances."
    </p>
  }
}
