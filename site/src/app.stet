import browser
import icons { Icon }
import widgets/dialog
import widgets/tabs
import widgets/toasts
import widgets/tooltips
import ./backup
import ./forms/address_form { AddressForm }
import ./forms/break_form { BreakForm }
import ./views/calendar_tab { CalendarTab }
import ./forms/day_form { DayForm }
import ./forms/dialogs
import ./forms/late_form { LateForm }
import ./views/late_list { LateList }
import ./views/log_table { LogTable }
import ./forms/mailing_form { MailingForm, NewMailingForm }
import ./views/notices { Notices }
import ./views/plan_table { PlanTable }
import ./forms/policy_form { PolicyForm }
import ./forms/provider_form { ProviderForm }
import ./views/settings { Settings }
import ./forms/setup_form { SetupForm }
import ./state
import ./views/summary { Summary }
import ./views/trends { Trends }
import ./forms/weekdays_form { WeekdaysForm }

// The computer may have just woken, so nothing is saved, restored or handed out by a date that was
// read before the person asked for it.
claim before Storage.set { Clock.now called }
claim before backup.read { Clock.now called }
claim before Clipboard.write { Clock.now called }
claim before Files.download { Clock.now called }

table Section | label: Str {
  plan        | "Allowances"
  calendar    | "Calendar"
  trends      | "Trends"
  log         | "Log"
  settings    | "Settings"
}

view Page() {
  <div class="shell">
    <TopBar/>
    <main class="flow">
      <header>
        <hgroup>
          <h1>{state.warmup.new_address}</h1>
          <p>"Taking over from {state.warmup.old_address}"</p>
        </hgroup>
        <button on.click={dialogs.open(:late_complaints)}>
          <Icon name={icons.mail_warning}/>"Late complaints"
        </button>
        <button class="primary" on.click={dialogs.open(:log_day)}>
          <Icon name={icons.plus}/>"Log a day"
        </button>
      </header>
      <Notices/>
      <Summary/>
      <Sections/>
    </main>
    <OpenForm/>
    <dialog.ConfirmDialog/>
    <toasts.ToastList/>
    <tooltips.Tooltips delay={100ms}/>
  </div>
}

view Sections() {
  var section = Section.plan

  <tabs.Tabs
    id="sections"
    aria-label="Sections"
    items={Section.all}
    selected={@section}
    on.select={@section = value}
  >
    view label(it) { {it.label} }
  </tabs.Tabs>
  <tabs.Panel id="sections" class="stack">
    match @section {
      :plan => <div class="panel"><PlanTable/></div>
      :calendar => <CalendarTab/>
      :trends => <Trends/>
      :log => {
        <LogTable/>
        <LateList/>
      }
      :settings => <Settings/>
    }
  </tabs.Panel>
}

view TopBar() {
  <header>
    <span class="brand"><Icon name={icons.mail_check}/>"Sender Warm-Up Log"</span>
    <div class="row">
      <button
        class="ghost icon"
        aria-label="Undo last change"
        data-tip="Undo"
        disabled={not state.can_undo}
        on.click={state.undo_change()}
      >
        <Icon name={icons.undo_2}/>
      </button>
      <button
        class="ghost icon"
        aria-label="Redo"
        data-tip="Redo"
        disabled={not state.can_redo}
        on.click={state.redo_change()}
      >
        <Icon name={icons.redo_2}/>
      </button>
      <button class="ghost" aria-label="New warm-up" on.click={dialogs.open(:setup)}>
        <Icon name={icons.mail_plus}/><span class="wide-only">"New warm-up"</span>
      </button>
    </div>
  </header>
}

view OpenForm() {
  form = dialogs.current else return

  match form {
    :log_day => <DayForm correcting={none}/>
    :correct_day(date) => <DayForm correcting={date}/>
    :late_complaints => <LateForm/>
    :policy => <PolicyForm/>
    :provider(name) => <ProviderForm editing={name}/>
    :addresses => <AddressForm/>
    :setup => <SetupForm/>
    :weekdays => <WeekdaysForm/>
    :new_break => <BreakForm/>
    :new_mailing => <NewMailingForm/>
    :mailing(date) => <MailingForm date={date}/>
  }
}
