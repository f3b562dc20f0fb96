// A barcode scanner is a keyboard, so its keys and its Enter go to wherever the focus is.
import browser
import ../rules/entry
import ../rules/line { Barcode }

// While this is drawn, a scan outside a text field goes to `on.scan`, and presses nothing.
pub view Scanner(on.scan: Barcode) {
  var keys = ""

  // A key never leaves a dialog, so only the window can hear them all, on their way in.
  task listen {
    window.on_keydown(key => hear(key), capture: true)
    window.on_pointerdown(_ => @keys = "", capture: true)
  }

  fn hear(key: KeyboardEvent) {
    // After a change of screen, Stet sends a copy of each key ahead of the real one.
    if not key.is_trusted { return }

    match key.key {
      _ if key.in_text_field => @keys = ""
      "Tab" | "Escape" => @keys = ""
      "Enter" => finish(key)
      " " if @keys.is_empty() => {}
      _ if is_character(key) => {
        @keys += key.key

        // Alt and a letter may be one of the browser's own shortcuts.
        if not key.alt_key { key.prevent_default() }
      }
      else => {}
    }
  }

  fn finish(enter: KeyboardEvent) {
    barcode = entry.read_barcode(@keys)
    @keys = ""
    if barcode.is_empty() { return }
    enter.prevent_default()
    enter.stop_propagation()
    on.scan(barcode)
  }
}

// Some layouts type a character with AltGr, which Windows reports as Ctrl and Alt together.
fn is_character(key: KeyboardEvent) -> Bool {
  key.key.char_count() == 1 and not key.meta_key and (key.alt_key or not key.ctrl_key)
}
