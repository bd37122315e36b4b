// Finds, adds, changes and removes providers.
part of warmup

pub type Refusal = no_such_provider | name_taken | last_provider

pub fn Warmup.provider(self, name: Str) -> Provider? {
  @providers.first_where(it => it.name == name)
}

fn Warmup.position_of(self, name: Str) -> Size {
  @providers.find_where(it => it.name == name) else fail Refusal.no_such_provider
}

pub fn Warmup.usual_total(self) -> Int { @providers.sum(it => Int(it.daily_total)) }

// Adds a provider, or changes the one that's called `former_name`, which keeps its history.
pub fn Warmup.put_provider(
  edit self,
  former_name: Str?,
  name: Str,
  daily_total: Volume,
  first_volume: Volume,
) {
  spec is_free = every other in old @providers {
    other.name == former_name or unicode.name_key(other.name) != unicode.name_key(name)
  }

  spec is_known = former_name is none or any it in old @providers { it.name == former_name }
  claim succeeds == (is_free and is_known)
  claim if fails { identical(self, old self) }
  claim identical(self, Warmup { ..old self, providers: @providers })
  claim if succeeds and former_name is none {
    @providers
      == old @providers + [Provider { name, daily_total, first_volume, history: History() }]
  }

  // A new name or size doesn't wipe out a provider's bad days.
  claim if succeeds and former_name is some(former) {
    @providers.size == old @providers.size and every i, before in old @providers {
      changed = Provider { name, daily_total, first_volume, history: before.history }
      @providers[i] == if before.name == former { changed } else { before }
    }
  }

  key = unicode.name_key(name)
  if @providers.any(it => it.name != former_name and unicode.name_key(it.name) == key) {
    fail Refusal.name_taken
  }

  if former_name is some(former) {
    edit provider = @providers[@position_of(former)]
    provider = Provider { name, daily_total, first_volume, history: provider.history }
  } else {
    @providers.push(Provider { name, daily_total, first_volume, history: History() })
  }
}

pub fn Warmup.remove_provider(edit self, name: Str) {
  claim succeeds == (old @providers.size > 1 and any it in old @providers { it.name == name })
  claim if fails { identical(self, old self) }
  claim identical(self, Warmup { ..old self, providers: @providers })
  claim if succeeds { @providers == (old @providers).filter(it => it.name != name) }

  position = @position_of(name)
  if @providers.size == 1 { fail Refusal.last_provider }
  _ = @providers.remove(position)
}
