// The two answers that the team comes for: how to split the next mailing, and when it will be over.
import icons { Icon }
import locale
import time { Date }
import widgets/toasts
import ../rules/forecast { flawless_finish }
import ./chart { Chart }
import ./series { overall_volume }
import ../forms/dialogs
import ../state
import ../wording { days, distance, plan_text, reminder, weekday_date }

pub view Summary() {
  <div class="summary">
    <Split/>
    <Completion/>
  </div>
}

view Split() {
  plan = state.plan
  percent = plan.on_new * 100 / plan.total

  <section class="panel" aria-label="The next mailing">
    <h2>"Send {distance(plan.date, state.today)} " <small>{weekday_date(plan.date)}</small></h2>
    <dl class="sum">
      <div class="on-new"><dt>"New address"</dt><dd>{plan.on_new.with_commas()}</dd></div>
      <div class="on-old"><dt>"Old address"</dt><dd>{plan.on_old.with_commas()}</dd></div>
      <div class="total">
        <dt>
          if plan.total == state.warmup.usual_total() { "Day's total" } else { "This day only" }
        </dt>
        <dd>{plan.total.with_commas()}</dd>
      </div>
    </dl>
    <div class="split-bar" aria-hidden="true">
      <div style.width="{percent}%"></div>
    </div>
    if reminder(plan, state.today) is some(words) { <p class="reminder">{words}</p> }
    <footer>
      <p>
        "{if percent == 0 and plan.on_new > 0 { "Under 1" } else { "{percent}" }}% goes from the new address."
      </p>
      <button class="ghost small" on.click={change_total()}>
        <Icon name={icons.pencil}/>"Change total"
      </button>
      <button class="ghost small" on.click={copy_plan()}>
        <Icon name={icons.clipboard}/>"Copy plan"
      </button>
    </footer>
  </section>
}

fn change_total() {
  // Opening a form reads the clock too, but by then the plan's date has been chosen.
  state.read_clock()
  dialogs.open(:mailing(state.plan.date))
}

action copy_plan() {
  skip if running

  state.read_clock()
  if await Clipboard.write(plan_text(state.plan, state.warmup, state.today)) {
    toasts.show("Copied the plan.", kind: :success)
  } else {
    toasts.show("This browser wouldn't copy it.", kind: :error)
  }
}

view Completion() {
  live flawless = flawless_finish(state.warmup)
  finish = state.forecast.finish
  is_over = finish < state.plan.date
  slowest = state.forecast.outlooks.filter(it => it.finish == finish).map(it => it.provider)

  <section class="panel completion" aria-label="Completion">
    <header>
      <h2>
        if is_over { "Completed" } else { "Expected completion" }
      </h2>
      <p class="finish">{weekday_date(finish)}</p>
    </header>
    <Chart
      id="overall"
      series={overall_volume(state.warmup, state.forecast)}
      label="Volume from the new address"
    />
    <p>
      if is_over {
        "Every list has moved. Keep logging while late complaints can still come. "
      } else {
        "That's {distance(finish, state.today)}, if every day from here is clean. "
        "{locale.list(slowest)} will be last. "
      }
      if @flawless is some(best) { <strong class="slip">{slip(finish, best)}</strong> }
    </p>
  </section>
}

fn slip(finish: Date, flawless: Date) -> Text {
  lost = time.days_between(flawless, finish)
  if lost > 0 { "{days(lost)} behind a flawless run." } else { "No days lost." }
}
