import ./dialogs { FormDialog }
import ./setup { Addresses }
import ../state

fn saved_addresses() -> Addresses {
  Addresses { new_address: state.warmup.new_address, old_address: state.warmup.old_address }
}

pub view AddressForm() {
  var draft = saved_addresses()
  var problem: Text? = none

  fn submit() {
    addresses = @draft.checked() catch mistake {
      @problem = mistake.message
      return
    }

    empties_log = state.warmup.is_example and addresses.new_address != state.warmup.new_address
    if empties_log and dialogs.refuse_if_overtaken(:addresses_and_every_log) { return }
    today = state.today
    state.change("Saved the addresses.", warmup => {
      warmup.set_addresses(addresses.new_address, addresses.old_address, today)
    })

    dialogs.close()
  }

  <FormDialog
    title="Addresses"
    submit="Save addresses"
    is_changed={@draft != saved_addresses()}
    problem={@problem}
    on.submit={submit()}
  >
    <AddressFields addresses={edit @draft}/>
    <p class="hint">
      if state.warmup.is_example {
        "Your own new address starts with an empty log, and keeps these providers and limits."
      } else {
        "The log and the allowances stay. An address that hasn't sent this mail needs a new warm-up."
      }
    </p>
  </FormDialog>
}

pub view AddressFields(edit addresses: Addresses) {
  <label>
    "New address" <input inputmode="email" autocomplete="off" value={edit @addresses.new_address}/>
  </label>
  <label>
    "Old address" <input inputmode="email" autocomplete="off" value={edit @addresses.old_address}/>
  </label>
}
