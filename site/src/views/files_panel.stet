import browser
import uploads
import ../backup
import ../forms/setup_form { may_replace }
import ../state

fn save_backup() {
  Files.download(File([backup.write(state.warmup)], "warm-up-{state.today}.json"))
}

fn download_log() {
  Files.download(File([backup.log_as_csv(state.warmup)], "warm-up-{state.today}.csv"))
}

pub view FilesPanel() {
  var is_refused = false

  action restore(file: File) {
    skip if running

    found = backup.read((await Files.read_text(file)) else "", state.today)
    @is_refused = found is none
    restored = found else return
    if await may_replace() {
      state.change("Restored the backup.", warmup => warmup = restored)
    }
  }

  <section class="panel">
    <h2>"Your data"</h2>
    <p class="hint">
      "The log is kept in this browser only. A backup also takes it to a teammate."
    </p>
    <div class="row">
      <button on.click={save_backup()}>"Save a backup"</button>
      <uploads.FileButton
        accept=".json"
        multiple={false}
        on.files={for file in value { restore(file) }}
      >
        "Restore a backup"
      </uploads.FileButton>
      <button on.click={download_log()}>"Download CSV"</button>
    </div>
    if @is_refused {
      <p class="alert danger" role="alert">
        "That file isn't a backup that this page can read, so nothing has changed."
      </p>
    }
  </section>
}
