import json
import test_tabs { BrowserTab, css, open_tab }
import ./views/driver { destination, miss_stop, places, restore, saved, scan_at_focus, take_back }

with test_tabs

// A tab that's frozen in the background isn't told of what another one saves.
fn return_unheard(tab: BrowserTab, barcode: Str) {
  var theirs = saved(tab)
  theirs.take_back(barcode)
  tab.store(:unsent, "logbook", json.encode(theirs), is_heard: false)
}

test "undoing a change keeps what another tab saved just before it" {
  tab = open_tab("/")
  return_unheard(tab, "B102")
  tab.click("Hand over Gilead to Mabel Okafor")
  expect places(tab, ["B102", "B201"]) == ["Shelves", "Mabel Okafor"]
  tab.click("Undo")
  expect places(tab, ["B102", "B201"]) == ["Shelves", "Alder Ford crate"]
}

test "Undo and Redo don't erase a change that this tab hasn't heard of" {
  tab = open_tab("/")
  tab.click("Hand over Gilead to Mabel Okafor")
  button = each("Undo", "Redo")
  if button == "Redo" { tab.click("Undo") }
  return_unheard(tab, "B102")
  before = saved(tab)
  tab.click(button)
  expect places(tab, ["B102"]) == ["Shelves"] and saved(tab) == before
  expect tab.is_disabled("Undo") and tab.is_disabled("Redo")
}

test "a stop's form that was left open doesn't put a missed stop back on the route" {
  (first, second) = (open_tab("/route"), open_tab("/"))
  first.click("Edit Alder Ford")
  miss_stop(second, "Alder Ford")
  first.type("When and where", "9:30")
  first.click("Save")
  expect second.is_visible("5 of 6 stops to go")
  expect first.is_visible("Another tab has changed this since you opened it. Open it again.")
}

fn add_reader(tab: BrowserTab, name: Str) {
  tab.click("Add a reader")
  tab.type("Name", name)
  tab.type("Usual stop", "Millrace")
  tab.click("Save")
}

test "a reader's form that was left open doesn't replace another reader" {
  (first, second) = (open_tab("/records?show=readers"), open_tab("/records?show=readers"))
  add_reader(first, "Abe")
  first.click("Abe")
  second.click("Remove Abe")
  add_reader(second, "Bea")
  first.click("Save")
  expect second.is_visible("Bea")
}

// The page wrote this before it remembered what had ended. Ann has The Hobbit out and is in line
// for it, and Bo's reservation is under another spelling of its author.
const earlier_records: List<Text> = [
  `{"van":{"route":{"today":"2027-03-01",`,
  `"stops":[[1,{"name":"Ford","note":"","rank":1,"next_visit":"2027-03-01"}]],`,
  `"readers":[[1,{"name":"Ann","phone":"","home":1}],[2,{"name":"Bo","phone":"","home":1}]]},`,
  `"copies":{"H1":{"book":{"title":"The Hobbit","author":"J. R. R. Tolkien"},`,
  `"place":{"with_reader":{"reader":1,"due":"2027-03-01"}}}},"line":[`,
  `[2,{"reader":1,"book":{"title":"The Hobbit","author":"J. R. R. Tolkien"},"since":"2027-02-01"}],`,
  `[3,{"reader":2,"book":{"title":"The Hobbit","author":"Tolkien, J. R. R."},"since":"2027-02-02"}]`,
  `],"next_ticket":4},"exchanges":[],"is_sample":false}`,
]

test "records and backups from an earlier page open as they are" {
  (tab, text) = (open_tab("/load"), earlier_records.join(""))
  if each(true, false) { restore(tab, text.bytes) } else { tab.store(:unsent, "logbook", text) }
  tab.visit("/records")
  expect tab.texts(css("td .badge")) == ["No. 1 in line", "No. 1 in line, no copy in stock"]
  expect json.encode(saved(tab))
      .replace(`,"ended":[],"away":[],"last_chance":[],"last_no_show":[],"renamings":[]`, "")
    == text
}

const warning = "The records saved in this browser can't be read"
const refused = "Nothing can be changed while the saved records can't be read."

fn warns_of_damage(tab: BrowserTab) -> Bool { tab.has_text(css("main"), warning) }

fn open_damaged(address: Str, text: Str = "half a file") -> BrowserTab {
  tab = open_tab(address)
  tab.store(:unsent, "logbook", text)
  tab.reload()
  tab
}

test "a scan is refused while the records can't be read, until a backup is restored" {
  tab = open_damaged("/")
  scan_at_focus(tab, "B101")
  expect destination(tab) == [] and warns_of_damage(tab) and tab.is_visible(refused)
  tab.reload()
  expect tab.has_text(css(".alert.danger"), warning)
  tab.click("Download the damaged text")
  expect tab.downloads().map(file => file.body.utf8()) == [some("half a file")]

  tab.click("Load")
  restore(tab, json.encode(driver.sample_log()).bytes)
  expect not warns_of_damage(tab)
  tab.click("Today")
  scan_at_focus(tab, "B101")
  expect destination(tab) == ["Heron Landing crate"]
    and tab.has_text(css(".slip"), "for Cal Yazzie")
}

// Each change that the sample offers. In `steps`, an equals sign types into a field.
table Change  | address: Str            | steps: Str {
  take_back   | "/"                     | "Take back The Hobbit from Tom Reddick"
  hand_over   | "/"                     | "Hand over Gilead to Mabel Okafor"
  drive_on    | "/"                     | "Drive on; Leave anyway"
  miss        | "/"                     | "Road closed…; Miss this stop"
  call_off    | "/"                     | "Library End of the run; Call off the rest of the run…; Call it off"
  lend        | "/crates"               | "Persuasion, B210; Reader=Wen Liu; Lend for two weeks"
  strike_off  | "/crates"               | "Persuasion, B210; Lost or withdrawn…; Strike off"
  correct     | "/crates"               | "Persuasion, B210; Correct…; Title=Emma; Save"
  cancel      | "/records"              | "Cancel Pachinko for Wen Liu; Cancel the reservation"
  reserve     | "/records"              | "Add a reservation; Save"
  add_book    | "/records?show=books"   | "Add a book; Save"
  save_reader | "/records?show=readers" | "Wen Liu; Save"
  mark_away   | "/records?show=readers" | "Mark Wen Liu away; Save"
  drop_reader | "/records?show=readers" | "Remove Wen Liu"
  save_stop   | "/route"                | "Edit Millrace; Save"
  drop_stop   | "/route"                | "Remove Millrace"
  load        | "/load"                 | "Rows to load=stop,date\nFair,2027-03-01; Load 1 row"
}

// The damage may also come from another tab, which this one hasn't yet heard.
test "every change is refused while the records can't be read, and leaves them as they are" {
  set_time_limit(120s)
  change = each(Change.all)
  tab = open_tab(change.address)
  tab.store(:unsent, "logbook", "half a file", is_heard: each(true, false))
  for step in change.steps.split_text("; ") {
    match step.cut('=') {
      (label, some(text)) => tab.type(label, text)
      (label, none) => tab.click(label)
    }
  }

  expect tab.stored(:unsent, "logbook") == "half a file"
  expect tab.is_visible(refused) and warns_of_damage(tab) and tab.is_disabled("Undo")
}

test "Undo and Redo don't overwrite records that have become unreadable" {
  tab = open_tab("/")
  tab.click("Hand over Gilead to Mabel Okafor")
  (button, is_heard) = (each("Undo", "Redo"), each(true, false))
  if button == "Redo" { tab.click("Undo") }
  tab.store(:unsent, "logbook", "half a file", is_heard: is_heard)
  if not is_heard { tab.click(button) }
  expect tab.stored(:unsent, "logbook") == "half a file" and warns_of_damage(tab)
  expect tab.is_disabled(button) and (is_heard or tab.is_visible(refused))
}

test "starting empty or with the sample ends the warning, and Undo can't slip the sample in" {
  text = each("", "\{\"van\":\r\n\u{feff}é ")
  tab = open_damaged("/load", text: text)
  tab.click("Download the damaged text")
  expect tab.downloads()[0].body.utf8() == text
  button = each("Start empty…", "Use the sample…")
  for label in [button, "Cancel"] { tab.click(label) }
  expect warns_of_damage(tab)
  for label in [button, "Replace"] { tab.click(label) }
  expect not warns_of_damage(tab) and tab.is_disabled("Undo")
  tab.reload()
  expect not warns_of_damage(tab) and saved(tab).is_sample == (button == "Use the sample…")
  expect tab.stored(:unsent, "logbook.unread") == text
}

test "on a full device, the warning stays until the new records have been saved" {
  tab = open_damaged("/load")
  tab.set_storage_full(true)
  for label in ["Start empty…", "Replace"] { tab.click(label) }
  expect warns_of_damage(tab)
    and tab.is_visible("The new records couldn't be saved on this device.")
  tab.set_storage_full(false)
  for label in ["Start empty…", "Replace"] { tab.click(label) }
  expect not warns_of_damage(tab) and saved(tab).van.copies.is_empty()
}

test "one tab's restore ends the warning in another" {
  (first, second) = (open_damaged("/load"), open_tab("/"))
  expect warns_of_damage(second)
  restore(first, json.encode(driver.sample_log()).bytes)
  expect not warns_of_damage(second)
  take_back(second, "The Hobbit", "Tom Reddick")
  expect places(first, ["B102"]) == ["Shelves"]
}
