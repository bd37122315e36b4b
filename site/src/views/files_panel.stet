import browser
import uploads
import ../backup { BadBackup }
import ../state
import ../two_tabs
import ../rules/warmup { Warmup }
import ../wording { long_date }

fn save_backup() {
  state.read_clock()
  Files.download(File([backup.write(state.warmup)], "warm-up-{state.today}.json"))
}

fn download_log() {
  state.read_clock()
  text = backup.log_as_csv(state.warmup, state.plan.date)
  Files.download(File([text], "warm-up-{state.today}.csv"))
}

fn refusal_text(problem: BadBackup) -> Text {
  match problem {
    :unreadable => "That file isn't a backup that this page can read, so nothing has changed."
    :future_day(date) => {
      "That backup has a day in the future, {long_date(date)}, so nothing has changed. Check "
        + "this device's clock. If it's right, delete that day in the log that the backup came "
        + "from, and save another."
    }
  }
}

pub view FilesPanel() {
  var refusal: Text? = none

  fn read(text: Str) -> Warmup? {
    @refusal = none
    backup.read(text, state.today) catch problem {
      @refusal = refusal_text(problem)
      return none
    }
  }

  action restore(file: File) {
    skip if running

    text = (await Files.read_text(file)) else ""
    watch = two_tabs.start_watch(:everything(:backup))
    if read(text) is none { return }
    answer = await watch.ask_to_replace(:backup)
    if answer == :canceled { return }

    // The date may have changed while the question was open.
    restored = read(text) else return
    if answer is :refused(words) {
      @refusal = words
    } else {
      state.change("Restored the backup.", warmup => warmup = restored)
    }
  }

  <section class="panel">
    <h2>"Your data"</h2>
    <p class="hint">
      "The log is kept in this browser only. A backup also takes it to a teammate."
    </p>
    <div class="row">
      <button on.click={save_backup()}>"Save a backup"</button>
      <uploads.FileButton
        accept=".json"
        multiple={false}
        on.files={for file in value { restore(file) }}
      >
        "Restore a backup"
      </uploads.FileButton>
      <button on.click={download_log()}>"Download CSV"</button>
    </div>
    if @refusal is some(refusal) { <p class="alert danger" role="alert">{refusal}</p> }
  </section>
}
