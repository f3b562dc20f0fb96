import random
import test_tabs { BrowserTab, css, open_tab, wait }
import ../rules/route { StopId }
import ./driver { field, places, saved, scan_at_focus, take_back }

with test_tabs

// Every kind of button that Today and its dialogs have.
const buttons: List<Text> = [
  "Undo",
  "Redo",
  "Today",
  "Crates",
  "Drive on",
  "Road closed…",
  "Put back on today's route",
  "Library End of the run",
  "Call off the rest of the run…",
  "Start the next run",
  "I've moved them all",
  "Hand over Gilead to Mabel Okafor",
  "Hand over True Grit to Walt Dunning",
  "Take back The Hobbit from Tom Reddick",
  "Charlotte's Web, B202",
]

const dialog_buttons: List<Text> = ["Done, it's there", "Close", "Lost or withdrawn…"]

const answers: List<Text> = [
  "Leave anyway", "Stay", "Miss this stop", "Call it off", "Strike off", "Cancel",
]

const barcodes: List<Text> = [
  "B101", "B102", "b103", "B104", "B105", "B106", "B107", "B108", "B201", "B204", "B210", "B211",
  "B999", "3 99/X-1",
]

fn is_asking(tab: BrowserTab) -> Bool { tab.is_visible("Cancel") or tab.is_visible("Stay") }

fn press_something(tab: BrowserTab, edit chance: random.Rng) {
  if chance.below(4) == 0 {
    tab.press(["tab", "shift+tab", "escape"][chance.below(3)])
    return
  }

  is_modal = tab.count(css("dialog")) > 0
  var labels = if is_asking(tab) { answers } else if is_modal { dialog_buttons } else { buttons }
  chance.shuffle(edit labels)
  label = labels.first_where(it => tab.is_visible(it) and tab.is_enabled(it)) else return
  had_focus = tab.is_focused(field)
  tab.click(label)
  if label == "Crates" { tab.click("Today") }

  // A dialog hands the focus back to wherever it was.
  expect is_modal or had_focus or not tab.is_focused(field)
}

fn leave_keys(tab: BrowserTab, edit chance: random.Rng) {
  if tab.count(css("dialog")) == 0 and chance.below(2) == 0 { tab.click(field) }
  for _ in 0..=chance.below(3) { tab.press(["b", "1", "x"][chance.below(3)]) }
  wait(1s)
}

// What's expected comes from the saved records, and takes no notice of the focus.
fn expect_scan_to_count(tab: BrowserTab, keys: Str) {
  barcode = keys.upper_ascii()
  var expected = saved(tab)
  is_aboard = expected.van.copies.get(barcode)?.is_aboard()
  (was_asking, dialogs) = (is_asking(tab), tab.texts(css("dialog")))
  is_showing = is_aboard == true and dialogs.any(text => text.contains("· {barcode}"))
  name = if tab.is_visible("Reader") and tab.is_focused("Reader") {
    some(tab.value("Reader"))
  } else {
    none
  }

  scan_at_focus(tab, keys)

  if was_asking or is_showing {
    expect tab.texts(css("dialog")) == dialogs
    expect name is none or tab.value("Reader") == name
  } else if is_aboard is none and name is some(typed) {
    expect tab.is_visible("There's no reader called “{typed}{keys}”.")
  } else if is_aboard is none {
    expect tab.count(css("dialog")) == 0
    expect tab.has_text(css("form .alert"), "No book has the barcode {barcode}.")
  } else {
    expect tab.count(css("dialog")) == 1 and tab.has_text(css("dialog"), "· {barcode}")
    if is_aboard == false {
      expect tab.is_visible(css(".slip"))
      expected.take_back(barcode)
    }
  }

  expect saved(tab) == expected
}

test "whatever came before, a scan takes back its own book if that's out, and changes nothing else" {
  set_time_limit(120s)

  // Each day takes many seconds in Chromium, so just a few are drawn.
  var chance = random.new(each(0..6))
  tab = open_tab("/")
  for _ in 0..14 {
    for _ in 0..chance.below(4) { press_something(tab, edit chance) }
    keys = barcodes[chance.below(barcodes.size)]

    // Only a known barcode can be told from the keys before it.
    if chance.below(3) == 0 and saved(tab).van.copies.has(keys) { leave_keys(tab, edit chance) }
    expect_scan_to_count(tab, keys)
  }
}

const scan_on_today = "To scan a book, go to Today."

test "a scan on Crates doesn't press Undo, but Enter or Space alone does" {
  tab = open_tab("/")
  tab.click("Hand over Gilead to Mabel Okafor")
  take_back(tab, "The Hobbit", "Tom Reddick")
  for label in ["Crates", "Undo"] { tab.click(label) }
  scan_at_focus(tab, "B103")
  expect places(tab, ["B201", "B103"]) == ["Mabel Okafor", "Ines Carvalho"]
  expect tab.is_visible(scan_on_today)
  tab.press(each("enter", "space"))
  expect places(tab, ["B201"]) == ["Alder Ford crate"]
}

// Every other screen, and each kind of dialog on them.
table Scene | address: Str            | opener: Str {
  crates    | "/crates"               | ""
  card      | "/crates"               | "Piranesi, B204"
  line      | "/records"              | ""
  question  | "/records"              | "Cancel Pachinko for Wen Liu"
  books     | "/records?show=books"   | ""
  new_book  | "/records?show=books"   | "Add a book"
  readers   | "/records?show=readers" | ""
  reader    | "/records?show=readers" | "Tom Reddick"
  away      | "/records?show=readers" | "Mark Tom Reddick away"
  route     | "/route"                | ""
  load      | "/load"                 | ""
  not_found | "/nowhere"              | ""
}

const text_field = "textarea:focus, input:focus:not([type=checkbox], [type=file])"

fn what_shows(tab: BrowserTab) -> List<Text> { [tab.address()] + tab.texts(css("main, dialog")) }

test "off Today, a scan presses nothing and changes nothing, whichever control has the focus" {
  set_time_limit(120s)
  scene = each(Scene.all)
  tab = open_tab(scene.address)
  if not scene.opener.is_empty() { tab.click(scene.opener) }
  before = what_shows(tab)

  // The screen's own controls come after the six links. Past the first rows, they only repeat.
  for at in 0..if scene.opener.is_empty() { 22 } else { 7 } {
    tab.press("tab")
    if at < 5 and scene.opener.is_empty() { continue }
    if tab.count(css(text_field)) > 0 { continue }
    scan_at_focus(tab, "m 1")
    expect what_shows(tab) == before and tab.stored(:unsent, "logbook") is none
    expect tab.is_visible(scan_on_today) == scene.opener.is_empty()
    if scene == :reader { expect tab.value("Usual stop") == "Alder Ford" }
  }
}

test "a scan doesn't drop a stop that's being moved by the keys" {
  tab = open_tab("/route")
  tab.press_in("Move Alder Ford", "space")
  tab.press("down")
  scan_at_focus(tab, "3 99")
  expect tab.stored(:unsent, "logbook") is none
  tab.press("space")
  expect saved(tab).van.route.current_stop() == StopId(2)
}

test "keys that were typed in a field don't make a scan of an Enter on a button" {
  tab = open_tab("/load")
  tab.type("Rows to load", "stop,date\nCrow Gap,2027-03-01")
  tab.press_in("Load 1 row", each("enter", "space"))
  expect tab.is_visible("Loaded 1 row.")
}

test "a scan is read whole if the focus leaves the field partway through it" {
  tab = open_tab("/")
  tab.press_in(field, "b")
  tab.focus("Drive on")
  scan_at_focus(tab, "102")
  expect places(tab, ["B102"]) == ["Shelves"]
}
