import ./dialogs { FormDialog }
import ../rules/warmup { Weekday }
import ./setup { Ticks, ticked_weekdays }
import ../state

fn saved_ticks() -> Ticks {
  var ticks = [false; 7]
  for weekday in state.warmup.weekdays { ticks[Int(weekday)] = true }
  ticks
}

pub view WeekdaysForm() {
  var ticks = saved_ticks()
  var problem: Text? = none

  fn submit() {
    weekdays = ticked_weekdays(@ticks) catch mistake {
      @problem = mistake.message
      return
    }

    state.change("Saved the weekdays.", warmup => warmup.set_weekdays(weekdays))
    dialogs.close()
  }

  <FormDialog
    title="Weekdays"
    submit="Save weekdays"
    is_changed={@ticks != saved_ticks()}
    problem={@problem}
    on.submit={submit()}
  >
    <WeekdayFields ticks={edit @ticks}/>
    <p class="hint">"The days that are already logged stay as they are."</p>
  </FormDialog>
}

pub view WeekdayFields(edit ticks: Ticks) {
  <fieldset>
    <legend>"Mail goes on"</legend>
    <div class="ticks">
      for weekday in Weekday.all {
        <label><input type="checkbox" checked={edit @ticks[Int(weekday)]}/>{weekday.label}</label>
      }
    </div>
  </fieldset>
}
