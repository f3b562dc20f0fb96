// A barcode scanner is a keyboard, so its keys and its Enter go to wherever the focus is.
import browser
import ../rules/keying { Keying }
import ../rules/line { Barcode }
import ../rules/scans { Entered }
import ../state

// A field that has just had an Enter asks this whether it ended a scan.
pub var entered = Entered()

// While this is drawn, a scan outside a text field goes to `on.scan`, and presses nothing.
pub view Scanner(on.scan: Barcode) {
  var keying = Keying()
  var last_key_at = Clock.monotonic()
  var was_typing = false

  // A key never leaves a dialog, so only the window can hear them all, on their way in.
  task listen {
    window.on_keydown(key => hear(key), capture: true)
    window.on_pointerdown(_ => @keying = Keying(), capture: true)
  }

  fn hear(key: KeyboardEvent) {
    // After a change of screen, Stet sends a copy of each key ahead of the real one.
    if not key.is_trusted { return }

    // Enter or Space on a button is alone, even if the key before it was typed in a field.
    if @was_typing and not is_typing(key) and key.key is "Enter" | " " { @keying = Keying() }
    @was_typing = is_typing(key)

    match key.key {
      "Tab" | "Escape" => @keying = Keying()
      "Enter" => finish(key)
      " " if @keying.text.is_empty() => {}
      _ if is_character(key) => {
        @keying.add(key.key, Clock.monotonic() - @last_key_at)
        @last_key_at = Clock.monotonic()

        if is_typing(key) { return }

        // A widget may have keys of its own, such as the Space that drops a row.
        key.stop_propagation()

        // Alt and a letter may be one of the browser's own shortcuts.
        if not key.alt_key { key.prevent_default() }
      }
      else => {}
    }
  }

  fn finish(enter: KeyboardEvent) {
    @entered = Entered.after(@keying, Clock.monotonic() - @last_key_at, state.van)
    @keying = Keying()
    if is_typing(enter) { return }
    barcode = @entered.scan_outside_fields() else return
    enter.prevent_default()
    enter.stop_propagation()
    on.scan(barcode)
  }
}

// `in_text_field` counts a select too, where a scan would pick an option and save the form.
fn is_typing(key: KeyboardEvent) -> Bool {
  key.in_text_field and key.target_element?.tag_name != "SELECT"
}

// Some layouts type a character with AltGr, which Windows reports as Ctrl and Alt together.
fn is_character(key: KeyboardEvent) -> Bool {
  key.key.char_count() == 1 and not key.meta_key and (key.alt_key or not key.ctrl_key)
}
