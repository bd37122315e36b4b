import ./dialogs { FormDialog }
import ./setup { Addresses }
import ../state

fn saved_addresses() -> Addresses {
  Addresses { new_address: state.warmup.new_address, old_address: state.warmup.old_address }
}

pub view AddressForm() {
  var draft = saved_addresses()
  var problem: Text? = none

  fn submit() {
    addresses = @draft.checked() catch mistake {
      @problem = mistake.message
      return
    }

    state.change("Saved the addresses.", warmup => {
      warmup.set_addresses(addresses.new_address, addresses.old_address)
    })

    dialogs.close()
  }

  <FormDialog
    title="Addresses"
    submit="Save addresses"
    is_changed={@draft != saved_addresses()}
    problem={@problem}
    on.submit={submit()}
  >
    <AddressFields addresses={edit @draft}/>
  </FormDialog>
}

pub view AddressFields(edit addresses: Addresses) {
  <label>
    "New address" <input inputmode="email" autocomplete="off" value={edit @addresses.new_address}/>
  </label>
  <label>
    "Old address" <input inputmode="email" autocomplete="off" value={edit @addresses.old_address}/>
  </label>
}
