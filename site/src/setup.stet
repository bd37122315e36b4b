// What it takes to begin a warm-up, while it's being typed.
import ./typed

pub data Mistake { message: Text }

pub data Addresses { new_address: Text = "", old_address: Text = "" }

pub fn Addresses.checked(self) -> Addresses fails Mistake {
  new_address = address(@new_address, "new")
  old_address = address(@old_address, "old")
  if new_address.equals_no_case_ascii(old_address) {
    fail Mistake { message: "The two addresses are the same." }
  }

  Addresses { new_address, old_address }
}

fn address(text: Str, which: Str) -> Text {
  typed.address(text)
    else fail Mistake { message: "Give the {which} address, as in news@example.com." }
}
