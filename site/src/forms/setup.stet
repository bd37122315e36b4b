// What it takes to begin a warm-up, while it's being typed.
import time { Date }
import ../rules/dates { longest_year }
import ../rules/entry { Volume }
import ../rules/history { History }
import ../rules/policy { Policy }
import ../rules/provider { Provider }
import ./typed
import ../rules/warmup { Warmup, Weekday, Weekdays }
import ../wording { not_a_volume }

pub data Mistake { message: Text }

pub data Addresses { new_address: Text = "", old_address: Text = "" }

pub fn Addresses.checked(self) -> Addresses fails Mistake {
  new_address = address(@new_address, "new")
  old_address = address(@old_address, "old")
  if new_address.equals_no_case_ascii(old_address) {
    fail Mistake { message: "The two addresses are the same." }
  }

  Addresses { new_address, old_address }
}

fn address(text: Str, which: Str) -> Text {
  typed.address(text)
    else fail Mistake { message: "Give the {which} address, as in news@example.com." }
}

// There's a tick for each Weekday.
pub type Ticks = [Bool; 7]

pub fn ticked_weekdays(ticks: Ticks) -> Weekdays fails Mistake {
  Weekdays.of(Weekday.all.filter(weekday => ticks[Int(weekday)]))
    else fail Mistake { message: "Choose at least one weekday." }
}

pub data ListSize { key provider: Text, daily_total: Text = "" }

pub data Setup {
  addresses: Addresses = Addresses {},
  first_day: Date?,
  first_volume: Text = "200",
  weekdays: Ticks = [true; 7],
  lists: List<ListSize> = [
    ListSize { provider: "Gmail" },
    ListSize { provider: "Microsoft" },
    ListSize { provider: "Yahoo" },
    ListSize { provider: "iCloud" },
    ListSize { provider: "Others" },
  ],
}

pub fn Setup.begin(self, today: Date, policy: Policy) -> Warmup fails Mistake {
  Addresses { new_address, old_address } = @addresses.checked()
  started = @first_day else fail Mistake { message: "Choose the first day." }
  if time.days_between(today, started).abs() > longest_year {
    fail Mistake { message: "The first day has to be within a year of today." }
  }

  first_volume = volume(@first_volume, "Starting volume")
  weekdays = ticked_weekdays(@weekdays)
  var providers = List<Provider>()
  for list in @lists {
    if list.daily_total.is_blank() or typed.count(list.daily_total) == 0 { continue }
    daily_total = volume(list.daily_total, list.provider)
    providers.push(Provider { name: list.provider, daily_total, first_volume, history: History() })
  }

  if providers.is_empty() {
    fail Mistake { message: "Give at least one provider's messages a day." }
  }

  Warmup { new_address, old_address, started, providers, policy, weekdays }
}

fn volume(text: Str, label: Str) -> Volume {
  typed.volume(text) else fail Mistake { message: not_a_volume(label) }
}
