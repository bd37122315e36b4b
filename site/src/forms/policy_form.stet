import ./dialogs { FormDialog }
import ./policy_draft { Setting, draft_of }
import ../state

pub view PolicyForm() {
  var draft = draft_of(state.warmup.policy)
  var problem: Text? = none

  fn submit() {
    policy = policy_draft.read(@draft) catch mistake {
      setting = mistake.setting
      kind = if setting is :complaint_limit | :bounce_limit | :delay_limit {
        "a number with up to two decimals"
      } else {
        "a whole number"
      }

      @problem = "{setting.label} has to be {kind}, from {setting.range}."
      return Window.focus(setting.name)
    }

    state.change("Saved the limits.", warmup => warmup.policy = policy)
    dialogs.close()
  }

  <FormDialog
    title="Limits and pace"
    submit="Save limits"
    is_changed={@draft != draft_of(state.warmup.policy)}
    problem={@problem}
    on.submit={submit()}
  >
    <div class="field-pairs">
      for setting in Setting.all {
        <label>
          {setting.label}
          <span class="input">
            <input
              id={setting.name}
              aria-label={setting.label}
              inputmode="decimal"
              autocomplete="off"
              value={edit @draft[Int(setting)]}
            />
            <span>{setting.unit}</span>
          </span>
        </label>
      }
    </div>
    <p class="hint">"New limits apply to the days that are already logged, too."</p>
  </FormDialog>
}
