// The saved logbook, and the one way to change it.
import locale
import storage
import time { Date }
import extra/undo
import widgets/toasts
import ./rules/logbook { Logbook }
import ./rules/refusal { Refusal }
import ./rules/sample

// A logbook, with the name of the change that led to it.
data Version { log: Logbook, change: Text }

var first_log = sample_log()
var history = undo.History<Version>.new(max_steps: 50)
var last_change = ""

// A tablet in a van may lose power, and :unsent is the area that outlasts that.
live saved = storage.slot("logbook", @first_log, area: :unsent, on.outside_change: @history.clear())

pub live log = @saved.value
pub live van = @log.van
pub live route = @van.route
pub live is_unreadable = @saved.is_unreadable
pub live can_undo = @history.can_undo()
pub live can_redo = @history.can_redo()

pub fn is_aboard(barcode: Str) -> Bool { @van.copies.get(barcode)?.is_aboard() == true }

pub fn clock_date() -> Date {
  now = Clock.now()
  locale.local_date(now) else time.date(now)
}

pub fn sample_log() -> Logbook {
  Logbook { van: sample.packed_van(clock_date()), is_sample: true }
}

// Saves a change as one step that Undo can take back. If it fails, nothing is saved.
pub fn change<E>(name: Str, make_change: pure fn(edit Logbook) fails E) fails E {
  catch_up()
  before = Version { log: @log, change: @last_change }
  @saved.change(make_change)
  @history.record(before)
  @last_change = name
}

// Makes a change for a button, which has nowhere but a toast to explain a refusal.
pub fn attempt(name: Str, make_change: pure fn(edit Logbook) fails Refusal) -> ignorable Bool {
  change(name, make_change) catch refusal {
    toasts.show("{refusal}", kind: :error)
    return false
  }

  true
}

pub fn undo_change() {
  catch_up()
  var version = Version { log: @log, change: @last_change }
  if not @history.undo(edit version) { return }
  toasts.show("Undone: {@last_change}")
  go_to(version)
}

pub fn redo_change() {
  catch_up()
  var version = Version { log: @log, change: @last_change }
  if not @history.redo(edit version) { return }
  toasts.show("Redone: {version.change}")
  go_to(version)
}

// A tab that was frozen may not have heard of another's change, which its history would then erase.
fn catch_up() { @saved.read_again() }

fn go_to(version: Version) {
  @saved.set(version.log)
  @last_change = version.change
}
