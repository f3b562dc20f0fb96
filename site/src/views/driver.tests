// Steps that several page tests take. The tests' clock starts on Monday, March 1.
import json
import test_tabs { BrowserTab, css, open_tab, wait }
import time { Date }
import ../rules/logbook { Logbook }
import ../rules/sample

pub const field = "Return or lend any book"

// These are in the forms for a book, a reservation and a correction.
pub fn title_field() -> Text { css("dialog [aria-label=Title]") }

pub fn author_field() -> Text { css("dialog [placeholder^=Only]") }

pub fn take_back(tab: BrowserTab, title: Str, reader: Str) {
  tab.click("Take back {title} from {reader}")
  tab.click("Done, it's there")
}

pub fn drive_on(tab: BrowserTab, stops: Int = 1) {
  for _ in 0..stops {
    tab.click("Drive on")
    if tab.is_visible("Leave anyway") { tab.click("Leave anyway") }
  }
}

pub fn look_at(tab: BrowserTab, stop: Str) { tab.click(css(".sign b", text: stop)) }

pub fn miss_stop(tab: BrowserTab, stop: Str) {
  look_at(tab, stop)
  tab.click("Road closed…")
  tab.click("Miss this stop")
}

// This is for the Away form. With no date, it's until further notice.
pub fn save_absence(tab: BrowserTab, until: Str = "") {
  if tab.is_checked("Until further notice") != until.is_empty() {
    tab.click("Until further notice")
  }

  if not until.is_empty() { tab.type("Away until", until) }
  tab.click("Save")
}

pub fn mark_away(tab: BrowserTab, reader: Str, until: Str = "") {
  for label in ["Records", "Readers", "Mark {reader} away"] { tab.click(label) }
  save_absence(tab, until: until)
}

// Each reservation of a title, as its reader, date and standing.
pub fn line_for(tab: BrowserTab, title: Str) -> List<Text> {
  for label in ["Records", "Reservations"] { tab.click(label) }
  tab.texts(css("tbody td"))
    .chunks(6)
    .filter(cells => cells[0] == title)
    .map(cells => "{cells[1]}, {cells[3].replace(", 2027", "")}: {cells[4]}")
}

// Each book that's listed to be moved, as its barcode and reader, where it is and where it goes.
pub fn moves(tab: BrowserTab) -> List<Text> {
  tab.click("Today")
  tab.texts(css(".repack small, .way .tag")).chunks(3).map(it => "{it[0]}: {it[1]} to {it[2]}")
}

// The lines of the end-of-run card's list.
pub fn to_phone(tab: BrowserTab) -> List<Text> {
  look_at(tab, "Library")
  tab.texts(css(".no-shows .contact > *"))
}

pub fn reserve(tab: BrowserTab, reader: Str, title: Str) {
  for label in ["Records", "Reservations", "Add a reservation"] { tab.click(label) }
  tab.type("Reader", reader)
  tab.type(title_field(), title)
  tab.click("Save")
}

pub fn lend(tab: BrowserTab, barcode: Str, reader: Str) {
  tab.click("Today")
  scan(tab, barcode)
  tab.type("Reader", reader)
  tab.click("Lend for two weeks")
}

// Hands every book to everyone but Hattie, and takes nothing back.
pub fn hand_over_as_usual(tab: BrowserTab) {
  (titles, readers) = (tab.texts(css(".outgoing cite")), tab.texts(css(".outgoing b")))
  for at, reader in readers {
    button = "Hand over {titles[at]} to {reader}"
    if reader != "Hattie Boone" and tab.is_visible(button) { tab.click(button) }
  }
}

// Drives on and starts each next run, until the van is at a stop or the "Library" on that day.
pub fn drive_as_usual(tab: BrowserTab, day: Str, place: Str) {
  tab.click("Today")
  loop {
    here = tab.texts(css(".stop h2")).first() else "Library"
    if here == place and tab.texts(css("h1")) == ["Monday, {day}"] { return }
    if here == "Library" {
      tab.click("Start the next run")
    } else {
      hand_over_as_usual(tab)
      drive_on(tab)
    }
  }
}

pub fn scan(tab: BrowserTab, barcode: Str) {
  tab.type(field, barcode)
  tab.press("enter")
}

// A real scanner doesn't look for the field. Its keys go to wherever the focus is.
pub fn scan_at_focus(tab: BrowserTab, barcode: Str) {
  for char in barcode.chars {
    tab.press(if char == ' ' { "space" } else { "{char}" })
  }

  tab.press("enter")
}

// Keys that come too slowly for a scanner's, and then Enter.
pub fn key_by_hand(tab: BrowserTab, text: Str) {
  for char in text.chars {
    tab.press(if char == ' ' { "space" } else { "{char}" })
    wait(300ms)
  }

  tab.press("enter")
}

pub fn open_empty() -> BrowserTab {
  tab = open_tab("/load")
  tab.click("Clear the sample")
  tab.click("Replace")
  tab
}

pub fn show_sheet(tab: BrowserTab, label: Str) {
  if tab.address() != "/load" { tab.click("Load") }
  tab.click(css("[role=tab]", showing: label))
}

// This replaces any rows that are in the box.
pub fn paste_sheet(tab: BrowserTab, label: Str, text: Str) {
  show_sheet(tab, label)
  tab.type("Rows to load", "")
  tab.paste("Rows to load", text)
}

pub fn open_sheet_file(tab: BrowserTab, label: Str, text: Str) {
  show_sheet(tab, label)
  tab.add_file("{label}.csv", "text/csv", text.bytes)
  tab.type(css("input[accept^='.csv']"), "{label}.csv")
}

// `rows` is how many the page has to offer to load. Returns the preview's notes.
pub fn load_sheet(tab: BrowserTab, label: Str, text: Str, rows: Int = 1) -> ignorable List<Text> {
  paste_sheet(tab, label, text)
  notes = tab.texts(css("form li"))
  tab.click("Load {rows.with_noun("row", "rows")}")
  notes
}

pub fn skipped(tab: BrowserTab) -> List<Text> { tab.texts(css(".skipped li")) }

// This is for the Load screen, and answers yes to the question.
pub fn restore(tab: BrowserTab, backup: [u8]) {
  tab.add_file("backup.json", "application/json", backup)
  tab.click("Restore a backup")
  tab.type(css("input[accept='.json']"), "backup.json")
  tab.click("Replace")
}

pub fn destination(tab: BrowserTab) -> List<Text> { tab.texts(css(".destination h2")) }

pub fn sample_log() -> Logbook {
  Logbook { van: sample.packed_van(Date { year: 2027, month: 3, day: 1 }), is_sample: true }
}

// Nothing is stored until the first change.
pub fn saved(tab: BrowserTab) -> Logbook {
  json.decode<Logbook>(tab.stored(:unsent, "logbook") else return sample_log())
}

// Where the saved records have each copy. Reading them doesn't move the focus.
pub fn places(tab: BrowserTab, barcodes: [Str]) -> List<Text> {
  van = saved(tab).van
  barcodes.map(barcode => match van.copies[barcode].place {
    :shelves => "Shelves"
    :crate(stop) => "{van.route.stops[stop].name} crate"
    :with_reader(loan) => van.route.readers[loan.reader].name
  })
}
