// The saved logbook, and the one way to change it.
import json
import locale
import storage
import time { Date }
import extra/undo
import widgets/toasts
import ./rules/logbook { Logbook }
import ./rules/refusal { Refusal }
import ./rules/sample

// A logbook, with the name of the change that led to it.
data Version { log: Logbook, change: Text }

const key = "logbook"

var first_log = sample_log()
var history = undo.History<Version>.new(max_steps: 50)
var last_change = ""
var was_nothing_saved = false

// A tablet in a van may lose power, and :unsent is the area that outlasts that.
live saved = storage.slot(
  key,
  @first_log,
  area: :unsent,
  shows_notice: false,
  on.outside_change: @history.clear(),
)

pub live log = @saved.value
pub live van = @log.van
pub live route = @van.route
pub live is_unreadable = @saved.is_unreadable
pub live can_undo = @history.can_undo() and not @is_unreadable
pub live can_redo = @history.can_redo() and not @is_unreadable

// The sample that the page starts with has no changes to lose, so it doesn't need saving.
pub live is_unsaved = @saved.has_failed and not (@was_nothing_saved and @log == @first_log)

pub fn is_aboard(barcode: Str) -> Bool { @van.copies.get(barcode)?.is_aboard() == true }

pub fn clock_date() -> Date {
  now = Clock.now()
  locale.local_date(now) else time.date(now)
}

pub fn sample_log() -> Logbook {
  Logbook { van: sample.packed_van(clock_date()), is_sample: true }
}

// Saves a change as one step that Undo can take back. If it fails, nothing is saved.
pub fn change<E>(name: Str, make_change: pure fn(edit Logbook) fails E | Refusal)
    fails E | Refusal {
  catch_up()
  if @is_unreadable { fail Refusal.records_unreadable }
  before = Version { log: @log, change: @last_change }
  @saved.change(make_change)
  @history.record(before)
  @last_change = name
}

// Makes a change for a button, which has nowhere but a toast to explain a refusal.
pub fn attempt(name: Str, make_change: pure fn(edit Logbook) fails Refusal) -> ignorable Bool {
  change(name, make_change) catch refusal {
    explain(refusal)
    return false
  }

  true
}

// This is the one way past records that can't be read.
pub fn replace_log(log: Logbook) {
  catch_up()
  if @is_unreadable {
    replace_unreadable(log)
  } else {
    attempt("replacing the records", it => it = copy log)
  }
}

// This goes around the slot, which would take the sample for no change, and save nothing.
fn replace_unreadable(log: Logbook) {
  damaged = saved_text()
  if not Storage.set(:unsent, key, json.encode(log)) {
    return toasts.show("The new records couldn't be saved on this device.", kind: :error)
  }

  // The text is kept if there's room. Undo has no logbook to go back to.
  _ = Storage.set(:unsent, "{key}.unread", damaged)
  @history.clear()
  catch_up()
}

// What the browser holds, whether or not it can be read.
pub fn saved_text() -> Text? { Storage.get(:unsent, key) }

pub fn undo_change() {
  catch_up()
  if @is_unreadable { return explain(:records_unreadable) }
  var version = Version { log: @log, change: @last_change }
  if not @history.undo(edit version) { return }
  toasts.show("Undone: {@last_change}")
  go_to(version)
}

pub fn redo_change() {
  catch_up()
  if @is_unreadable { return explain(:records_unreadable) }
  var version = Version { log: @log, change: @last_change }
  if not @history.redo(edit version) { return }
  toasts.show("Redone: {version.change}")
  go_to(version)
}

fn explain(refusal: Refusal) { toasts.show("{refusal}", kind: :error) }

// A tab that was frozen may not have heard of another's change, which its history would then erase.
fn catch_up() {
  @saved.read_again()
  @was_nothing_saved = saved_text() is none
}

// A tab with unsaved changes doesn't catch up, so the slot's `set` could erase another's work.
fn go_to(version: Version) {
  @saved.change(it => it = copy version.log)
  @last_change = version.change
}
