// Saving the whole logbook to a file, and replacing it.
import browser
import icons { Icon }
import json
import uploads
import widgets/dialog
import widgets/toasts
import ../rules/bookmobile { Bookmobile }
import ../rules/logbook { Logbook }
import ../rules/restoring { read_backup }
import ../rules/route { Route }
import ../state

action replace_all(log: Logbook, question: Text) {
  skip if running

  detail = if state.is_unreadable {
    "This replaces the records that can't be read. Undo won't bring them back, so download them first."
  } else {
    "This replaces every stop, reader, book and reservation. Undo brings them back until you leave or reload the page."
  }

  if await dialog.confirm(question, detail: detail, accept: "Replace", is_destructive: true) {
    state.replace_log(log)
  }
}

pub fn start_empty() {
  replace_all(Logbook { van: Bookmobile(Route(state.clock_date())) }, "Start with an empty van?")
}

pub fn download() {
  Files.download(File([json.encode(state.log)], "bookmobile-{state.route.today}.json"))
}

action restore(file: File) {
  skip if running

  text = (await Files.read_text(file)) else ""
  if read_backup(text) is some(log) {
    replace_all(log, "Restore this backup?")
  } else {
    toasts.show("That file isn't a backup from this page, or it's damaged.", kind: :error)
  }
}

pub view BackupCard() {
  <aside class="card stack">
    <h2>"Keep it safe"</h2>
    <p class="muted">
      "Your records are kept only in this browser. Download a backup after each run, or to move to another device."
    </p>
    <button on.click={download()}><Icon name={icons.download}/>"Download a backup"</button>
    <uploads.FileButton
      accept=".json"
      multiple={false}
      on.files={for file in value { restore(file) }}
    >
      <Icon name={icons.upload}/>"Restore a backup"
    </uploads.FileButton>
    <div class="row">
      <button class="link" on.click={start_empty()}>"Start empty…"</button>
      <button class="link end" on.click={replace_all(state.sample_log(), "Go back to the sample?")}>
        "Use the sample…"
      </button>
    </div>
  </aside>
}
