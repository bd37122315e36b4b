// No form or question erases what another tab saved after it was opened. Each starts a Watch as it
// opens, and asks that for a refusal just before it saves.
import time { Date }
import widgets/dialog
import ./rules/entry { Entry }
import ./rules/warmup { Warmup }
import ./state
import ./wording { days }

// What a save would write over. A form saves all of its fields, even those that weren't touched, so
// it would put back whatever has changed in them since it was opened.
pub type Stake =
  | nothing
  | day(Date)
  | policy
  | provider(Text)
  | provider_and_its_log(Text)
  | addresses
  | addresses_and_every_log
  | weekdays
  | mailing(Date)
  | everything(Replacer)

// The two ways to put another warm-up in place of whichever is saved.
pub type Replacer = setup | backup

// The warm-up, and this tab's count of other tabs' saves, when a form or a question was opened.
pub type Watch { was: Warmup, outside_saves: Int }

pub fn start_watch(stake: Stake) -> Watch {
  // Any lesser stake is part of the warm-up that was on the screen, even if that's out of date.
  if stake is :everything(_) { state.catch_up() }
  Watch { was: state.warmup, outside_saves: state.outside_saves }
}

// Why a save mustn't go ahead, or none if it may.
pub fn Watch.refusal(self, stake: Stake) -> Text? {
  state.catch_up()
  has_other_saved = state.outside_saves != @outside_saves
  if not is_overtaken(stake, @was, state.warmup, has_other_saved) { return none }
  refusal_text(stake)
}

fn is_overtaken(stake: Stake, was: Warmup, now: Warmup, has_other_saved: Bool) -> Bool {
  // This may be another customer's warm-up, which no open form is about. A restore has no form.
  if now.new_address != was.new_address and stake != :everything(:backup) { return true }

  match stake {
    :nothing => false
    :day(date) => was.providers.any(before => {
      after = now.provider(before.name) else return false
      after.history.on(date)?.figures != before.history.on(date)?.figures
    })
    :policy => now.policy != was.policy
    :provider(name) => {
      (some(before), some(after)) = (was.provider(name), now.provider(name)) else return false
      after.daily_total != before.daily_total or after.first_volume != before.first_volume
    }
    :addresses => now.old_address != was.old_address
    :weekdays => now.weekdays != was.weekdays
    :mailing(date) => not now.has_same_mailings_on(date, was)

    // For a log, it takes both a save and a difference. The save may have been about something
    // else. And a log can differ with no save, since the example's days move on with the date, as
    // do complaints from a clock that was ahead.
    :provider_and_its_log(name) => {
      is_overtaken(:provider(name), was, now, has_other_saved)
        or (has_other_saved and log_of(now, name) != log_of(was, name))
    }
    :addresses_and_every_log => {
      is_overtaken(:addresses, was, now, has_other_saved)
        or (has_other_saved and every_log(now) != every_log(was))
    }

    // Any save counts here, even one that has since been undone.
    :everything(_) => has_other_saved
  }
}

fn log_of(warmup: Warmup, name: Str) -> List<Entry> {
  warmup.provider(name)?.history.entries else []
}

fn every_log(warmup: Warmup) -> List<Entry> { warmup.providers.flat_map(it => it.history.entries) }

fn refusal_text(stake: Stake) -> Text {
  match stake {
    :everything(:setup) => {
      "Another tab has saved since this was opened, so nothing has changed. Close it and open it "
        + "again."
    }
    :everything(:backup) => {
      "Another tab saved while you were being asked, so nothing has changed. To replace what's "
        + "there now, restore the backup again."
    }
    else => "This was changed meanwhile, perhaps in another tab. Close it and open it again."
  }
}

pub type Answer = replace | canceled | refused(Text)

// Asks if there's a real log to lose. A yes is refused if another tab has saved meanwhile.
pub fn Watch.ask_to_replace(self, replacer: Replacer) -> Answer {
  logged = state.warmup.logged_dates().size
  if logged > 0 and not state.warmup.is_example {
    is_sure = await dialog.confirm(
      "Replace the log for {state.warmup.new_address}?",
      detail: "It has {days(logged)}. To keep them, cancel and save a backup first.",
      accept: "Replace",
      is_destructive: true,
    )
    if not is_sure { return :canceled }
  }

  if @refusal(:everything(replacer)) is some(words) { :refused(words) } else { :replace }
}
