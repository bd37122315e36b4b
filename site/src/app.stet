import icons { Icon }
import ./plan_table { PlanTable }
import ./state
import ./summary { Summary }

view Page() {
  <div class="shell">
    <header>
      <span class="brand"><Icon name={icons.mail_check}/>"Sender Warm-Up Log"</span>
      <div class="row"></div>
    </header>
    <main class="flow">
      <header>
        <hgroup>
          <h1>{state.warmup.new_address}</h1>
          <p>"Taking over from {state.warmup.old_address}"</p>
        </hgroup>
      </header>
      <Summary/>
      <div class="panel"><PlanTable/></div>
    </main>
  </div>
}
