import json
import test_tabs { BrowserTab, css, open_tab }
import ../rules/logbook { Logbook }
import ../rules/route { ReaderId }
import ./driver {
  scan_at_focus, drive_as_usual, drive_on, line_for, miss_stop, moves, sample_log, saved,
  save_absence, lend, look_at, mark_away, restore, to_phone,
}

with test_tabs

// The readers whose rows on the stop's card say so.
fn last_chances(tab: BrowserTab) -> List<Text> { tab.texts(css(".stop li:has(.danger) b")) }

// Nobody has come for anything, and the van is back at Alder Ford.
fn after_a_fortnight() -> Logbook {
  var log = sample_log()
  for _ in 0..2 {
    while log.van.route.current_stop() is some(stop) { log.leave_stop(stop) }
    log.start_next_run()
  }

  log
}

fn open_with(log: Logbook) -> BrowserTab {
  tab = open_tab("/")
  tab.store(:unsent, "logbook", json.encode(log))
  tab.reload()
  tab
}

test "the question on leaving names each reader who'll be away, and where each copy goes" {
  var log = after_a_fortnight()
  _ = log.van.reserve(ReaderId(1), log.van.copies["B210"].book, log.van.route.today)
  _ = log.van.reserve(ReaderId(14), log.van.copies["B201"].book, log.van.route.today)
  tab = open_with(log)
  expect last_chances(tab) == ["June Whitlock", "Mabel Okafor", "Mabel Okafor"]
  tab.click("Drive on")
  expect tab.texts(css(".forfeits p, .forfeits li")) == [
    "June Whitlock will be marked away, after a second no-show.",
    "B202, Charlotte's Web, goes to the shelves.",
    "Mabel Okafor will be marked away, after a second no-show.",
    "B201, Gilead, goes to the Saltmarsh crate, for Wen Liu.",
    "B210, Persuasion, goes to the shelves.",
  ]

  // A scan doesn't answer it.
  scan_at_focus(tab, "B102")
  tab.click("Stay")
  expect saved(tab) == log

  drive_on(tab)
  expect moves(tab) == [
    "B201 · for Wen Liu: Alder Ford crate to Saltmarsh crate",
    "B202: Alder Ford crate to Shelves",
  ]
}

test "the question on leaving says what stays, and Enter alone never leaves" {
  (log, books, dialogs_after_enter) =
    each((sample_log(), "Books", 0), (after_a_fortnight(), "Other books", 1))
  tab = open_with(log)
  tab.click("Drive on")
  expect tab.texts(css("dialog p")).last()
    == "{books} that weren't collected stay set aside for their readers. Books that didn't come back are asked for next time."
  tab.press("enter")
  expect tab.count(css("dialog")) == dialogs_after_enter and saved(tab) == log
}

type Meanwhile = collects | is_wanted | loses_excuse | returns_a_book

test "leaving is refused if another tab has changed who'll be away, or where a copy goes" {
  set_time_limit(120s)
  meanwhile = each(Meanwhile.all)
  var ours = after_a_fortnight(), theirs = after_a_fortnight()
  match meanwhile {
    :collects => theirs.lend("B210", ReaderId(1))
    :is_wanted =>
      _ = theirs.van.reserve(ReaderId(14), ours.van.copies["B201"].book, ours.van.route.today)
    // The question named nobody, and then the other tab undid these loans.
    :loses_excuse => for (barcode, id) in [("B210", 1), ("B211", 3)] {
      ours.lend(barcode, ReaderId(id))
    }
    :returns_a_book => theirs.take_back("B102")
  }

  tab = open_with(ours)
  tab.click("Drive on")
  tab.store(:unsent, "logbook", json.encode(theirs), is_heard: each(true, false))
  tab.click("Leave anyway")
  is_refused = tab.is_visible("Another tab has changed this since you opened it. Open it again.")
  expect is_refused == (meanwhile != :returns_a_book) and is_refused == (saved(tab) == theirs)
}

test "a missed stop and a visit to an alternate neither count nor clear a no-show" {
  set_time_limit(120s)
  tab = open_tab("/")
  drive_as_usual(tab, "Mar 15", "Quarry Hill")
  miss_stop(tab, "Quarry Hill")
  expect last_chances(tab) == ["Hattie Boone"]
  tab.click("Show Heron Landing")
  drive_as_usual(tab, "Mar 15", "Library")
  expect to_phone(tab) == []
  expect line_for(tab, "Piranesi")[0] == "Hattie Boone, Feb 1: B204 set aside"

  drive_as_usual(tab, "Mar 29", "Quarry Hill")
  expect last_chances(tab) == ["Hattie Boone"]
  drive_on(tab)
  expect line_for(tab, "Piranesi")[0] == "Hattie Boone, Feb 1: Away"
}

test "a stop that was missed doesn't count when it's reopened that day" {
  set_time_limit(120s)
  tab = open_tab("/")
  miss_stop(tab, "Alder Ford")
  tab.click("Put back on today's route")
  tab.reload()
  drive_on(tab)
  expect to_phone(tab) == []
  look_at(tab, "Millrace")
  drive_as_usual(tab, "Mar 15", "Alder Ford")
  expect tab.texts(css(".outgoing b")) == ["June Whitlock", "Mabel Okafor"]
  expect last_chances(tab) == []
}

test "a second no-show marks a reader away, which a backup keeps and one Undo takes back" {
  set_time_limit(120s)
  tab = open_tab("/")
  drive_as_usual(tab, "Mar 1", "Library")
  expect to_phone(tab)
    == ["Hattie Boone · 555-0106", "Piranesi", "Next visit to Quarry Hill, Mar 15"]
  tab.reload()
  drive_as_usual(tab, "Mar 15", "Quarry Hill")
  expect last_chances(tab) == ["Hattie Boone"]
  before = saved(tab)
  tab.click("Drive on")
  expect tab.has_text(css("dialog"), "Hattie Boone will be marked away")
  expect tab.has_text(css("dialog"), "B204, Piranesi, goes to the Larkspur crate, for Rosa Medina.")
  tab.click("Leave anyway")
  card: List<Text> = ["Hattie Boone · 555-0106", "Piranesi", "Marked away until further notice"]
  expect to_phone(tab) == card

  for label in ["Load", "Download a backup", "Today"] { tab.click(label) }
  phone = open_tab("/load", browser: "phone")
  restore(phone, tab.downloads()[0].body)
  phone.click("Today")
  expect to_phone(phone) == card and saved(phone) == saved(tab)

  tab.click("Undo")
  expect tab.texts(css(".stop h2, .outgoing small")) == ["Quarry Hill", "Hattie Boone · B204"]
  expect last_chances(tab) == ["Hattie Boone"] and saved(tab) == before
}

fn put_back(tab: BrowserTab, stop: Str) {
  look_at(tab, stop)
  tab.click("Put back on today's route")
}

fn expect_next_visit(tab: BrowserTab, day: Str) {
  look_at(tab, "Alder Ford")
  expect tab.texts(css(".nameplate small")) == ["2 books · {day}"]
  visit = "Next visit to Alder Ford, {day}"
  expect to_phone(tab) == [
    "June Whitlock · 555-0103",
    "Charlotte's Web",
    visit,
    "Mabel Okafor · 555-0101",
    "Gilead",
    visit,
  ]
}

test "a stop's crate and its no-shows give its next visit, which is today once it's put back" {
  tab = open_tab("/")
  drive_on(tab)
  expect_next_visit(tab, "Mar 15")
  put_back(tab, "Alder Ford")
  expect_next_visit(tab, "today")
}

const mabels_call: List<Text> = [
  "Mabel Okafor · 555-0101",
  "Gilead",
  "Next visit to Alder Ford, Mar 15",
]

// June has been lent a book, and so Mabel is the only no-show.
fn leave_without_mabel() -> BrowserTab {
  tab = open_tab("/")
  lend(tab, "B210", "June Whitlock")
  drive_on(tab)
  tab
}

test "a no-show counts once a day, not after a loan, and is cleared by a handover" {
  set_time_limit(120s)
  tab = leave_without_mabel()
  expect to_phone(tab) == mabels_call
  put_back(tab, "Alder Ford")
  drive_on(tab)
  expect to_phone(tab) == mabels_call
  expect line_for(tab, "Gilead") == ["Mabel Okafor, Feb 15: B201 set aside"]
  tab.click("Today")
  put_back(tab, "Alder Ford")
  tab.click("Hand over Gilead to Mabel Okafor")
  expect to_phone(tab) == []
}

test "a no-show who's marked away by hand stays on the card until they're back" {
  set_time_limit(120s)
  tab = leave_without_mabel()
  look_at(tab, "Library")
  tab.click("Mark Mabel Okafor away")
  save_absence(tab)
  tab.click("Change Mabel Okafor's date")
  save_absence(tab, until: "2027-03-29")
  expect to_phone(tab) == mabels_call[..2] + ["Marked away until Mar 29"]

  look_at(tab, "Alder Ford")
  tab.click("Mark Mabel Okafor back")
  expect tab.count(css(".outgoing li"), showing: "Gilead") == 1 and last_chances(tab) == []
  expect to_phone(tab) == []
  mark_away(tab, "Mabel Okafor")
  tab.click("Today")
  expect to_phone(tab) == []
}

fn expect_easy_to_press(tab: BrowserTab, button: Str) {
  box = tab.bounding_box(button)
  expect box.height >= 44 and box.width >= 44 and not tab.overflows_horizontally(css("html"))
}

// The button is within the height of the book beside it, give or take its padding.
fn expect_no_line_of_its_own(tab: BrowserTab, list: Str) {
  for row in 1..=2 {
    book = tab.bounding_box(css("{list} li:nth-child({row}) .book"))
    button = tab.bounding_box(css("{list} li:nth-child({row}) [aria-label^=Mark]"))
    expect button.y >= book.y - 4 and button.y + button.height <= book.y + book.height + 4
    expect button.height >= 44 and button.width >= 44
  }

  expect not tab.overflows_horizontally(css("html"))
}

test "Mark away takes no line of its own on a row, at any width" {
  set_time_limit(120s)
  tab = open_tab("/")
  tab.resize(each(320, 360, 600, 920, 1280), 800)
  for list in [".incoming", ".outgoing"] { expect_no_line_of_its_own(tab, list) }

  miss_stop(tab, "Alder Ford")
  expect_no_line_of_its_own(tab, ".diversions")
}

test "on a phone, a long question opens at its top, and the buttons for absences are easy to press" {
  set_time_limit(120s)
  tab = open_with(after_a_fortnight())
  tab.resize(360, 420)
  expect_easy_to_press(tab, "Mark Tom Reddick away")
  tab.click("Drive on")
  expect tab.bounding_box(css("dialog h2")).y > 0 and not tab.overflows_horizontally(css("dialog"))
  tab.click("Leave anyway")
  look_at(tab, "Library")
  expect_easy_to_press(tab, "Change June Whitlock's date")
  look_at(tab, "Alder Ford")
  expect_easy_to_press(tab, "Mark June Whitlock back")
  for label in ["Records", "Readers"] { tab.click(label) }
  expect_easy_to_press(tab, "Mark June Whitlock back")
}
