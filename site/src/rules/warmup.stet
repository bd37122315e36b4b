// Everything that's known about one move from an old address to a new one. The parts have its
// methods, by subject, and share these imports.
part warmup/calendar, warmup/log, warmup/providers, warmup/wrong_clock, warmup/specs

import json { Json }
import time { Date }
import unicode
import ./bookkeeping
import ./dates { day_after }
import ./entry { Figures, LateReport, Volume }
import ./history { History }
import ./policy { Policy }
import ./provider { Provider }

pub data Warmup {
  new_address: Text,
  old_address: Text,
  started: Date,
  providers: List<Provider>,
  policy: Policy = Policy {},
  weekdays: Weekdays = every_weekday,
  breaks: List<Break> = [],
  mailings: List<Mailing> = [],
  is_example: Bool = false,
} where not providers.is_empty() and have_own_names(providers)

pub Warmup is Json

// A provider is known by its name.
fn have_own_names(providers: [Provider]) -> Bool {
  Set.of(providers.map(it => it.name)).size == providers.size
}

// The example becomes the team's own when it's given their new address, and then begins today.
pub fn Warmup.set_addresses(edit self, new_address: Str, old_address: Str, today: Date) {
  claim @new_address == new_address and @old_address == old_address
  claim @is_example == (old @is_example and new_address == old @new_address)

  // Made-up days never pass for real ones, and real ones are never lost.
  claim if @is_example == old @is_example {
    identical(self, Warmup { ..old self, new_address: @new_address, old_address: @old_address })
  } else {
    @started == today and every provider in @providers { provider.history.entries.is_empty() }
  }

  if @is_example and new_address != @new_address {
    for edit provider in @providers { provider.history = History() }
    @started = today
    @is_example = false
  }

  (@new_address, @old_address) = (new_address, old_address)
}
