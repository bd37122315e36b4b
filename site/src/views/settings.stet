import icons { Icon }
import ../forms/dialogs
import ./files_panel { FilesPanel }
import ./rules_panel { RulesPanel }
import ../state

pub view Settings() {
  <div class="columns settings">
    <div class="stack">
      <RulesPanel/>
      <Addresses/>
    </div>
    <div class="stack">
      <Providers/>
      <FilesPanel/>
    </div>
  </div>
}

view Providers() {
  <section class="panel providers">
    <header class="panel-head">
      <h2>"Providers"</h2>
      <button on.click={dialogs.open(:provider(none))}>"Add a provider"</button>
    </header>
    <ul class="list">
      for provider in state.warmup.providers key provider.name {
        <li>
          <div>
            {provider.name}
            <small>
              "{provider.daily_total.with_commas()} a day, starting from {provider.first_volume.with_commas()}"
            </small>
          </div>
          <button
            class="ghost icon"
            aria-label="Change {provider.name}"
            on.click={dialogs.open(:provider(provider.name))}
          >
            <Icon name={icons.pencil}/>
          </button>
        </li>
      }
    </ul>
  </section>
}

view Addresses() {
  <section class="panel">
    <header class="panel-head">
      <h2>"Addresses"</h2>
      <button on.click={dialogs.open(:addresses)}>"Change addresses"</button>
    </header>
    <p class="hint">"From {state.warmup.old_address} to {state.warmup.new_address}"</p>
  </section>
}
