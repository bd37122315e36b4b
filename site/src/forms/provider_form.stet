// Adds a provider, or changes or removes one.
import unicode
import ../rules/allowance { sliver_percent }
import ./dialogs { FormDialog }
import ../state
import ./typed
import ../wording { not_a_volume, refusal_text }

data Draft { name: Text = "", daily_total: Text = "", first_volume: Text = "200" }

fn draft_of(name: Text?) -> Draft {
  provider = state.warmup.provider(name else return Draft {}) else return Draft {}
  Draft {
    name: provider.name,
    daily_total: "{provider.daily_total}",
    first_volume: "{provider.first_volume}",
  }
}

// `editing` is the provider's name, or none for a new one.
pub view ProviderForm(editing: Text?) {
  var draft = draft_of(editing)
  var problem: Text? = none

  fn submit() {
    name: Text = unicode.trim(@draft.name)
    if name.is_empty() { return refuse("Give the provider a name.") }
    total = typed.volume(@draft.daily_total) else return refuse(not_a_volume("Messages a day"))
    first = typed.volume(@draft.first_volume) else return refuse(not_a_volume("Starting volume"))
    former = editing
    state.change(
      "Saved {name}.",
      warmup => warmup.put_provider(former, name, total, first),
    ) catch refusal {
      return refuse(refusal_text(refusal))
    }

    dialogs.close()
  }

  fn remove(name: Str) {
    if dialogs.refuse_if_overtaken(:provider_and_its_log(name)) { return }
    state.change(
      "Removed {name} and its log.",
      warmup => warmup.remove_provider(name),
    ) catch refusal {
      return refuse(refusal_text(refusal))
    }

    dialogs.close()
  }

  fn refuse(message: Str) { @problem = message }

  <FormDialog
    title={if editing is none { "Add a provider" } else { "Change provider" }}
    submit="Save provider"
    is_changed={@draft != draft_of(editing)}
    problem={@problem}
    on.submit={submit()}
  >
    <label>"Name" <input autocomplete="off" value={edit @draft.name}/></label>
    <div class="field-pairs">
      <label>"Messages a day" <input inputmode="numeric" value={edit @draft.daily_total}/></label>
      <label>"Starting volume" <input inputmode="numeric" value={edit @draft.first_volume}/></label>
    </div>
    <p class="hint">
      "Messages a day counts both addresses together. The starting volume is the allowance for the "
      "provider's first day, unless it would leave {sliver_percent}% or less on the old address."
    </p>
    if editing is some(name) {
      <div>
        <button type="button" class="danger small" on.click={remove(name)}>
          "Remove it and its log"
        </button>
      </div>
    }
  </FormDialog>
}
