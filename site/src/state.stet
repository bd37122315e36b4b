// The warm-up, which is saved in the browser, and all that follows from it.
import json { Json }
import locale
import storage
import time { Date }
import extra/undo
import widgets/toasts
import ./example { example }
import ./rules/forecast { forecast_from, next_date }
import ./rules/plan { plan_for }
import ./rules/warmup { Warmup }
import ./wording { weekday_date }

// Until something is saved, the page shows the example.
data Saved { warmup: Warmup? = none }
Saved is Json

fn Saved.to_show(self, today: Date) -> Warmup {
  (@warmup else return example(today)).redated_for_wrong_clock(today)
}

live store =
  storage.slot("warm-up", Saved {}, area: :unsent, on.outside_change: note_outside_save())

var steps = undo.History<Saved>.new(max_steps: 50)

// How many times this tab has found that another has saved.
pub var outside_saves = 0

pub var today = local_today()

pub live warmup = @store.value.to_show(@today)
pub live forecast = forecast_from(@warmup, next_date(@warmup, @today))
pub live plan = @forecast.days[0]

// What the page shows is the plan for the log as it stands.
tested claim @plan == plan_for(@warmup, next_date(@warmup, @today))

pub live is_unreadable = @store.is_unreadable
pub live can_undo = @steps.can_undo()
pub live can_redo = @steps.can_redo()

// Saves a change as one step that can be undone, and announces it with `news`.
pub fn change<E>(news: Str, make_change: pure fn(edit Warmup) fails E) fails E {
  read_clock()
  (day, finish) = (@today, @forecast.finish)
  before = @store.change(saved => {
    var changed = saved.to_show(day)
    make_change(edit changed)
    replace(edit saved, Saved { warmup: changed })
  })

  @steps.record(before)
  has_moved = @forecast.finish != finish
  announce(
    if has_moved { "{news} Completion is now {weekday_date(@forecast.finish)}." } else { news }
  )
}

// Only the latest change has a toast, so its Undo can't take back some other change.
action announce(news: Text) {
  restart if running

  if await toasts.show_with_button(news, "Undo") { take_back() }
}

fn take_back() {
  catch_up()
  var saved = copy @store.value
  if @steps.undo(edit saved) { @store.set(saved) }
}

pub fn undo_change() {
  announce.stop()
  take_back()
}

pub fn redo_change() {
  announce.stop()
  catch_up()
  var saved = copy @store.value
  if @steps.redo(edit saved) { @store.set(saved) }
}

// Call this before acting on `today`, or on the warm-up or the plan, which follow from it. They can
// be days old for a minute after the computer wakes. `change` calls it, but too late for anything
// that was worked out beforehand.
pub fn read_clock() { @today = local_today() }

// Call this in place of `read_clock` before deciding whether what's saved may be written over, as
// Undo and two_tabs.stet do. A tab that was frozen may not have heard of another's save.
pub fn catch_up() {
  read_clock()
  @store.read_again()
}

fn note_outside_save() {
  @outside_saves += 1

  // Undo here would erase the other tab's work.
  announce.stop()
  @steps.clear()
}

fn local_today() -> Date {
  now = Clock.now()
  locale.local_date(now) else time.date(now)
}

// The page may well be left open from one morning to the next.
task follow_the_calendar {
  loop {
    await sleep(1m)
    read_clock()
  }
}
