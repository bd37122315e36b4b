// Takes complaints that arrived after their day was logged, and shows what they'll change.
import time { Date }
import ../views/badges { VerdictBadge }
import ./dialogs { FormDialog }
import ../rules/entry { Entry, Volume }
import ../rules/provider { Provider }
import ../rules/standing { sample_of }
import ../state
import ./typed
import ../wording { counted, short_date, weekday_date }

pub view LateForm() {
  var name = state.warmup.providers[0].name

  // There's no default, since the latest day is the tempting answer and often the wrong one.
  var sent_on: Date? = none
  var count = ""
  var problem: Text? = none

  live provider = state.warmup.provider(@name)
  live entries = @provider?.history.entries else []
  live entry = @entries.first_where(it => it.date == @sent_on)

  fn submit() {
    (some(history), some(date)) = (@provider?.history, @entry?.date)
      else return refuse("Choose the day that the messages were sent.")
    number = typed.volume(@count) else return refuse("Give the number of complaints, from 1 up.")
    (target, report) = (@name, history.fresh_report(number, state.today))
    news = "Counted {counted(number, :complaints)} against {target} on {short_date(date)}."
    state.change(news, warmup => warmup.add_late(target, date, report)) catch _ {
      return refuse("That day would have more complaints than messages.")
    }

    dialogs.close()
  }

  fn refuse(message: Str) { @problem = message }

  <FormDialog
    title="Late complaints"
    submit="Add complaints"
    is_changed={not @count.is_blank()}
    problem={@problem}
    on.submit={submit()}
  >
    <p class="hint">
      "A complaint counts against the day its message was sent, however late it comes."
    </p>
    <label>
      "Provider"
      <select value={edit @name} on.change={@sent_on = @entry?.date}>
        for it in state.warmup.providers key it.name { <option value={it.name}>{it.name}</option> }
      </select>
    </label>
    <label>
      "Sent on"
      <select value={edit @sent_on}>
        <option value="">
          if @entries.is_empty() { "No day is logged yet" } else { "Choose a day" }
        </option>
        for it in reverse @entries key it.date {
          <option value={it.date}>{weekday_date(it.date)}</option>
        }
      </select>
    </label>
    <label>
      "New complaints" <input inputmode="numeric" autocomplete="off" value={edit @count}/>
    </label>
    if @provider is some(provider) and @entry is some(entry) {
      <Effect provider={provider} entry={entry} count={typed.volume(@count)}/>
    }
  </FormDialog>
}

view Effect(provider: Provider, entry: Entry, count: Volume?) {
  before = sample_of(entry, :complaints)

  <div class="effect" role="status">
    <p>
      "{short_date(entry.date)} has {counted(before.count, :complaints)} in "
      "{before.sent.with_commas()} so far ({before.rate()}%)."
    </p>
    if with_complaints(provider, entry.date, count) is some(after) {
      changed = after.history.on(entry.date) else return
      was = provider.allowance(state.plan.date, state.warmup.policy)
      next = after.allowance(state.plan.date, state.warmup.policy)
      <p>"These make it {sample_of(changed, :complaints).rate()}%."</p>
      <p>
        <VerdictBadge verdict={after.verdict(next, state.warmup.policy)}/>
        if next.volume == was.volume {
          " The allowance stays at {next.volume.with_commas()}."
        } else {
          " The allowance goes from {was.volume.with_commas()} to {next.volume.with_commas()}."
        }
      </p>
    }
  </div>
}

fn with_complaints(provider: Provider, date: Date, count: Volume?) -> Provider? {
  report = provider.history.fresh_report(try count, state.today)
  var changed = provider
  changed.history.add_late(date, report) catch _ { return none }
  changed
}
