import browser
import icons { Icon }
import router
import widgets/dialog
import widgets/toasts
import ../state
import ./away { AwayDialog }
import ./backup
import ./copy_card { CopyCard }
import ./correction { CorrectionDialog }
import ./scanner { Scanner }
import ./slip { ReturnSlip }

// Only Today acts on a scan. Elsewhere, scanning another book over a slip just closes it.
fn turn_away(barcode: Text) {
  if Window.find("dialog[open]", "open").is_empty() {
    toasts.show("To scan a book, go to Today.")
  } else if barcode != slip.shown {
    slip.close()
  }
}

pub view Layout(children: view()) {
  live section = router.segments().first() else ""

  <div class="shell">
    <header>
      <a class="brand" href="/" aria-label="Stop Companion">
        <img src="/icon.svg" alt="" width="28" height="28"/><span>"Stop Companion"</span>
      </a>
      <nav>
        <a href="/" aria-current={if @section == "" { "page" }}>
          <Icon name={icons.map_pin}/>"Today"
        </a>
        <a href="/crates" aria-current={if @section == "crates" { "page" }}>
          <Icon name={icons.archive}/>"Crates"
        </a>
        <a href="/records" aria-current={if @section == "records" { "page" }}>
          <Icon name={icons.book_open}/>"Records"
        </a>
        <a href="/route" aria-current={if @section == "route" { "page" }}>
          <Icon name={icons.route}/>"Route"
        </a>
        <a href="/load" aria-current={if @section == "load" { "page" }}>
          <Icon name={icons.clipboard_paste}/>"Load"
        </a>
      </nav>
      <div class="row">
        <button class="ghost" disabled={not state.can_undo} on.click={state.undo_change()}>
          <Icon name={icons.undo_2}/>"Undo"
        </button>
        <button
          class="ghost icon"
          aria-label="Redo"
          disabled={not state.can_redo}
          on.click={state.redo_change()}
        >
          <Icon name={icons.redo_2}/>
        </button>
      </div>
      if state.is_unsaved { <UnsavedWarning/> }
    </header>
    <main class="flow">
      if state.is_unreadable { <UnreadableWarning/> }
      children()
    </main>
    // Today's counter draws the card itself, so that it hears a scan in the Reader field.
    if @section != "" { <CopyCard/> }
    <ReturnSlip/>
    <AwayDialog/>
    <CorrectionDialog/>
    if @section != "" { <Scanner on.scan={turn_away(value)}/> }
    <dialog.ConfirmDialog/>
    <toasts.ToastList/>
  </div>
}

// This is part of the top bar, so that it's in sight wherever the page is scrolled to.
view UnsavedWarning() {
  <div class="unsaved alert danger" role="alert">
    <span><b>"Your changes aren't saved."</b> " This device may be full."</span>
    <button on.click={backup.download()}>"Download backup"</button>
  </div>
}

fn download_damaged() {
  text = state.saved_text() else return
  Files.download(File([text], "bookmobile-damaged-{state.clock_date()}.txt"))
}

view UnreadableWarning() {
  <div class="alert danger row" role="alert">
    <span>
      "The records saved in this browser can't be read, so this is the sample, and it can't be changed. To carry on, "
      <a href="/load">"restore a backup or start afresh"</a>
      "."
    </span>
    <button class="end" on.click={download_damaged()}>
      <Icon name={icons.download}/>"Download the damaged text"
    </button>
  </div>
}
