// Steps that several page tests take. The tests' clock starts on Monday, March 1.
import json
import test_tabs { BrowserTab, css, open_tab }
import time { Date }
import ../rules/logbook { Logbook }
import ../rules/sample

pub const field = "Return or lend any book"

pub fn take_back(tab: BrowserTab, title: Str, reader: Str) {
  tab.click("Take back {title} from {reader}")
  tab.click("Done, it's there")
}

pub fn drive_on(tab: BrowserTab, stops: Int = 1) {
  for _ in 0..stops {
    tab.click("Drive on")
    if tab.is_visible("Leave anyway") { tab.click("Leave anyway") }
  }
}

pub fn look_at(tab: BrowserTab, stop: Str) { tab.click(css(".sign b", text: stop)) }

pub fn miss_stop(tab: BrowserTab, stop: Str) {
  look_at(tab, stop)
  tab.click("Road closed…")
  tab.click("Miss this stop")
}

pub fn scan(tab: BrowserTab, barcode: Str) {
  tab.type(field, barcode)
  tab.press("enter")
}

// A real scanner doesn't look for the field. Its keys go to wherever the focus is.
pub fn scan_at_focus(tab: BrowserTab, barcode: Str) {
  for char in barcode.chars {
    tab.press(if char == ' ' { "space" } else { "{char}" })
  }

  tab.press("enter")
}

pub fn open_empty() -> BrowserTab {
  tab = open_tab("/load")
  tab.click("Clear the sample")
  tab.click("Replace")
  tab
}

pub fn paste_sheet(tab: BrowserTab, label: Str, text: Str) {
  tab.click(css("[role=tab]", showing: label))
  tab.type("Rows to load", text)
}

// This is for the Load screen, and answers yes to the question.
pub fn restore(tab: BrowserTab, backup: [u8]) {
  tab.add_file("backup.json", "application/json", backup)
  tab.click("Restore a backup")
  tab.type(css("input[accept='.json']"), "backup.json")
  tab.click("Replace")
}

pub fn destination(tab: BrowserTab) -> List<Text> { tab.texts(css(".destination h2")) }

pub fn sample_log() -> Logbook {
  Logbook { van: sample.packed_van(Date { year: 2027, month: 3, day: 1 }), is_sample: true }
}

// Nothing is stored until the first change.
pub fn saved(tab: BrowserTab) -> Logbook {
  json.decode<Logbook>(tab.stored(:unsent, "logbook") else return sample_log())
}

// Where the saved records have each copy. Reading them doesn't move the focus.
pub fn places(tab: BrowserTab, barcodes: [Str]) -> List<Text> {
  van = saved(tab).van
  barcodes.map(barcode => match van.copies[barcode].place {
    :shelves => "Shelves"
    :crate(stop) => "{van.route.stops[stop].name} crate"
    :with_reader(loan) => van.route.readers[loan.reader].name
  })
}
