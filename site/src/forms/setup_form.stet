// Begins a new warm-up in place of the one that's there.
import ./address_form { AddressFields }
import ./dialogs { FormDialog }
import ../rules/policy { Policy }
import ./setup { Setup }
import ../state
import ./weekdays_form { WeekdayFields }

pub view SetupForm() {
  var draft = Setup { first_day: state.today }
  var problem: Text? = none

  action submit() {
    skip if running

    // A team keeps its limits from one customer to the next, but not those it tried on the example.
    policy = if state.warmup.is_example { Policy {} } else { state.warmup.policy }
    begun = @draft.begin(state.today, policy) catch mistake {
      @problem = mistake.message
      return
    }

    @problem = none
    match await dialogs.watch().ask_to_replace(:setup) {
      :canceled => {}
      :refused(words) => @problem = words
      :replace => {
        state.change("Began the warm-up.", warmup => warmup = begun)
        dialogs.close()
      }
    }
  }

  <FormDialog
    title="Start a warm-up"
    submit="Begin"
    is_changed={@draft != Setup { first_day: state.today }}
    problem={@problem}
    on.submit={submit()}
  >
    <AddressFields addresses={edit @draft.addresses}/>
    <div class="field-pairs">
      <label>"First day" <input type="date" value={edit @draft.first_day}/></label>
      <label>"Starting volume" <input inputmode="numeric" value={edit @draft.first_volume}/></label>
    </div>
    <WeekdayFields ticks={edit @draft.weekdays}/>
    <fieldset>
      <legend>"Messages a day to each provider"</legend>
      <div class="field-pairs lists">
        for i, list in @draft.lists {
          <label>
            {list.provider} <input inputmode="numeric" value={edit @draft.lists[i].daily_total}/>
          </label>
        }
      </div>
    </fieldset>
    <p class="hint">
      "Leave out any that has no subscribers. You can add others, and set your limits, under Settings."
    </p>
  </FormDialog>
}
