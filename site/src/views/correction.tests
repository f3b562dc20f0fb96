import json
import random
import test_tabs { BrowserTab, css, open_tab, wait }
import ../rules/line { Book }
import ./driver {
  author_field, destination, field, key_by_hand, line_for, load_sheet, look_at, moves, paste_sheet,
  places, restore, sample_log, saved, scan, scan_at_focus, take_back, title_field,
}

with test_tabs

fn find_in_records(tab: BrowserTab, barcode: Str) {
  for label in ["Records", "Books"] { tab.click(label) }
  tab.type(css("input[type=search]"), barcode)
}

// A copy's title, author and place, as Records lists them.
fn listed(tab: BrowserTab, barcode: Str) -> Text {
  find_in_records(tab, barcode)
  cells = tab.texts(css("tbody td"))
  "{cells[0]}, by {cells[1]}: {cells[3]}"
}

fn open_card(tab: BrowserTab, barcode: Str) {
  find_in_records(tab, barcode)
  tab.click(css("tbody button"))
}

fn open_form(tab: BrowserTab, barcode: Str) {
  open_card(tab, barcode)
  tab.click("Correct…")
}

fn fill_in(tab: BrowserTab, title: Str, author: Str? = none) {
  tab.type(title_field(), title)
  if author is some(name) { tab.type(author_field(), name) }
}

fn correct_to(tab: BrowserTab, barcode: Str, title: Str, author: Str? = none) {
  open_form(tab, barcode)
  fill_in(tab, title, author: author)
  tab.click("Save")
}

fn add_book(tab: BrowserTab, barcode: Str, title: Str, author: Str) {
  for label in ["Records", "Books", "Add a book"] { tab.click(label) }
  tab.type(css("[name=barcode]"), barcode)
  fill_in(tab, title, author: author)
  tab.click("Save")
}

fn search(tab: BrowserTab, typed: Str) -> List<Text> {
  tab.click("Today")
  tab.type(field, typed)
  tab.texts(css("[role=option] small"))
}

fn problems(tab: BrowserTab) -> List<Text> { tab.texts(css("dialog .alert.danger")) }

test "a correction shows in Records and in a search, and one Undo takes it back" {
  tab = open_tab("/")
  open_form(tab, "B210")
  expect tab.value(title_field()) == "Persuasion" and tab.value(author_field()) == "Jane Austen"
  fill_in(tab, "Emma")
  tab.click("Save")
  expect tab.is_visible("B210 is now Emma, by Jane Austen.") and tab.count(css("dialog")) == 0
  expect listed(tab, "B210") == "Emma, by Jane Austen: Shelves"
  expect search(tab, "Emma") == ["B210 · Shelves"] and search(tab, "Persuasion") == []
  tab.click("Undo")
  expect listed(tab, "B210") == "Persuasion, by Jane Austen: Shelves" and saved(tab) == sample_log()
}

test "a corrected loan keeps its reader and due date, after a reload or from a backup" {
  set_time_limit(120s)
  first = open_tab("/")
  correct_to(first, "B102", "The Silmarillion")
  tab = open_tab("/load", browser: "other")
  if each(true, false) {
    restore(tab, json.encode(saved(first)).bytes)
  } else {
    tab.store(:unsent, "logbook", json.encode(saved(first)))
  }

  tab.click("Today")
  tab.reload()
  expect tab.texts(css(".incoming cite, .incoming small, .incoming .badge"))[2..]
    == ["The Silmarillion", "Tom Reddick · B102", "Was due Feb 15"]
  tab.click("Take back The Silmarillion from Tom Reddick")
  expect tab.texts(css(".slip cite")) == ["The Silmarillion"] and destination(tab) == ["Shelves"]
}

test "a finished row shows a correction, and the day's figures stay" {
  tab = open_tab("/")
  take_back(tab, "The Hobbit", "Tom Reddick")
  scan(tab, "B102")
  tab.click("Correct…")
  fill_in(tab, "The Silmarillion")
  tab.click("Save")
  expect tab.texts(css(".done cite, .done small")) == ["The Silmarillion", "Tom Reddick · B102"]
  look_at(tab, "Library")
  expect tab.texts(css(".stats dd")) == ["1", "0", "0", "0"]
}

test "a correction takes a known book's spelling, and leaves other copies alone" {
  tab = open_tab("/")
  add_book(tab, "B300", "Dnue", "Frank Herbet")
  correct_to(tab, "B300", "dune", author: "Herbert, Frank")
  for barcode in ["B300", "B216"] {
    expect listed(tab, barcode) == "Dune, by Frank Herbert: Shelves"
  }

  correct_to(tab, "B216", "Dune Messiah")
  expect listed(tab, "B216") == "Dune Messiah, by Frank Herbert: Shelves"
  expect listed(tab, "B300") == "Dune, by Frank Herbert: Shelves"
}

test "a lone copy's capitals can be fixed, and an old sheet doesn't bring them back" {
  tab = open_tab("/")
  add_book(tab, "B301", "pale fire", "vladimir nabokov")
  correct_to(tab, "B301", "Pale Fire", author: "Vladimir Nabokov")
  expect listed(tab, "B301") == "Pale Fire, by Vladimir Nabokov: Shelves"
  paste_sheet(
    tab,
    "On the van",
    "barcode,title,author\nB301,pale fire,vladimir nabokov\nB302,Holes,",
  )
  expect tab.count(css(".skipped li"), showing: "Another book already has that barcode.") == 1
  tab.click("Load 1 row")
  expect listed(tab, "B301") == "Pale Fire, by Vladimir Nabokov: Shelves"
}

test "a blank title is refused, and so is a new title with no author" {
  tab = open_tab("/")
  correct_to(tab, "B211", "")
  expect problems(tab) == ["The title is missing."]
  fill_in(tab, "Shardik", author: "")
  tab.click("Save")
  expect problems(tab) == ["“Shardik” is a new title, so give its author too."]
  tab.click("Cancel")
  expect listed(tab, "B211") == "Watership Down, by Richard Adams: Shelves"
  expect tab.is_disabled("Undo") and saved(tab) == sample_log()
}

test "the form suggests other books' titles, and not the mistake" {
  tab = open_tab("/")
  open_form(tab, "B219")
  fill_in(tab, "Ho")
  expect tab.texts(css("dialog [role=option]")) == ["Housekeeping", "The Hobbit"]
}

test "saving what's already there is no step of Undo, and leaves Redo" {
  tab = open_tab("/")
  correct_to(tab, "B210", "Emma")
  tab.click("Undo")

  // Mabel's reservation has the spelling, so these capitals come to the same.
  correct_to(tab, "B201", each("Gilead", "GILEAD"))
  expect tab.is_visible("B201 is already Gilead, by Marilynne Robinson.")
  expect tab.count(css("dialog")) == 0 and saved(tab) == sample_log()
  expect tab.is_disabled("Undo") and tab.is_enabled("Redo")
}

test "saving is refused once another tab has corrected that copy" {
  (first, second) = (open_tab("/"), open_tab("/"))
  open_form(first, "B213")
  correct_to(second, "B213", "Eventide")
  fill_in(first, each("Benediction", "Plainsong"))
  first.click("Save")
  expect problems(first) == ["Another tab has changed this since you opened it. Open it again."]
  first.click("Cancel")
  expect listed(first, "B213") == "Eventide, by Kent Haruf: Shelves"
  expect listed(second, "B213") == "Eventide, by Kent Haruf: Shelves"
}

test "the form stays to say that another tab has struck its copy off, even if it hadn't heard" {
  tab = open_tab("/")
  open_form(tab, "B213")
  var theirs = sample_log()
  theirs.van.remove_copy("B213")
  tab.store(:unsent, "logbook", json.encode(theirs), is_heard: each(true, false))
  fill_in(tab, "Benediction")
  tab.click("Save")
  expect problems(tab) == ["Another tab has struck this copy off since you opened it."]
  expect saved(tab) == theirs
}

test "a correction keeps what another tab has done with that copy meanwhile" {
  (first, second) = (open_tab("/"), open_tab("/"))
  open_form(first, "B102")
  take_back(second, "The Hobbit", "Tom Reddick")
  fill_in(first, "The Silmarillion")
  first.click("Save")
  expect second.texts(css(".done cite")) == ["The Silmarillion"]
  expect places(second, ["B102"]) == ["Shelves"]
}

const looked_like_a_scan =
  "That looked like a scan, so nothing was saved. Check the title and author."

test "a scan doesn't save the form or take a book back, wherever the focus is" {
  set_time_limit(120s)
  tab = open_tab("/")
  scan_at_focus(tab, "B219")
  tab.click("Correct…")
  expect tab.is_focused(title_field())
  for _ in 0..4 {
    scan_at_focus(tab, "B102")
    expect problems(tab) == [looked_like_a_scan] and saved(tab) == sample_log()
    tab.press("tab")
  }

  tab.click("Cancel")
  expect listed(tab, "B219") == "Holes, by Louis Sachar: Shelves"
  expect listed(tab, "B102") == "The Hobbit, by J. R. R. Tolkien: With Tom Reddick"
}

test "nor does a slow scan or one straight after typing, but Enter after a title does" {
  tab = open_tab("/")
  open_form(tab, "B219")
  gap = each(0s, 1500ms)
  for key in ["x", "b", "1", "0", "2", "enter"] {
    wait(gap)
    tab.press(key)
  }

  expect problems(tab) == [looked_like_a_scan] and saved(tab) == sample_log()
  fill_in(tab, "Small Step")
  scan_at_focus(tab, "s")
  expect listed(tab, "B219") == "Small Steps, by Louis Sachar: Shelves"
}

test "a title that ends in a known barcode is taken for a scan, and Enter again saves it" {
  tab = open_tab("/")
  load_sheet(tab, "On the van", "barcode,title,author\n2027,Emma,Jane Austen")
  before = saved(tab)
  open_form(tab, "B219")
  fill_in(tab, "")
  key_by_hand(tab, "Almanac 2027")
  expect problems(tab) == [looked_like_a_scan] and saved(tab) == before
  wait(1s)
  tab.press("enter")
  expect listed(tab, "B219") == "Almanac 2027, by Louis Sachar: Shelves"
}

fn upshots(tab: BrowserTab) -> List<Text> { tab.texts(css("dialog .alert.warning")) }

test "a set-aside copy that's another book stays in its crate, and the form says who gains and waits" {
  set_time_limit(120s)
  tab = open_tab("/")
  open_form(tab, "B201")
  expect upshots(tab) == []
  fill_in(tab, "Piranesi", author: "")
  expect upshots(tab) == [
    "Mabel Okafor will wait for another copy of Gilead, and keep their place in line.",
    "B201 will be set aside for Rosa Medina, who reserved Piranesi.",
  ]
  tab.click("Save")
  expect moves(tab) == ["B201 · for Rosa Medina: Alder Ford crate to Larkspur crate"]
  expect tab.texts(css(".outgoing cite")) == ["Charlotte's Web"]
  expect line_for(tab, "Gilead") == ["Mabel Okafor, Feb 15: No. 1 in line, no copy in stock"]

  // The two barcodes were on each other's rows.
  correct_to(tab, "B214", "Gilead")
  expect line_for(tab, "Gilead") == ["Mabel Okafor, Feb 15: B214 set aside"]
  for _ in 0..2 { tab.click("Undo") }
  expect saved(tab) == sample_log()
}

test "a loan that turns out to be its reader's reserved book ends that wait, and the form says so" {
  set_time_limit(120s)
  tab = open_tab("/")
  open_form(tab, "B104")
  fill_in(tab, "Piranesi", author: "Susanna Clarke")
  expect upshots(tab) == [
    "Hattie Boone has this copy out, so their reservation for Piranesi will end.",
    "B204 will be set aside for Rosa Medina, who reserved Piranesi.",
  ]
  tab.click("Save")
  expect line_for(tab, "Piranesi") == ["Rosa Medina, Feb 24: B204 set aside"]
  expect places(tab, ["B104", "B204"]) == ["Hattie Boone", "Quarry Hill crate"]
  tab.click("Undo")
  expect saved(tab) == sample_log()
}

fn pick(tab: BrowserTab, typed: Str, title: Str) {
  fill_in(tab, typed)
  tab.click(css("dialog [role=option]", text: title))
}

test "picking a suggested title fills in its author, so the copy finds its readers" {
  set_time_limit(120s)
  tab = open_tab("/")
  open_form(tab, "B210")
  pick(tab, "Braid", "Braiding Sweetgrass")
  expect tab.value(author_field()) == "Robin Wall Kimmerer"
  expect upshots(tab)
    == ["B210 will be set aside for Cal Yazzie, who reserved Braiding Sweetgrass."]
  tab.click("Save")
  expect moves(tab) == ["B210 · for Cal Yazzie: Shelves to Heron Landing crate"]
  expect line_for(tab, "Braiding Sweetgrass") == [
    "Gus Tremblay, Jan 11: No. 1 in line",
    "Cal Yazzie, Jan 18: B210 set aside",
    "Ines Carvalho, Feb 15: No. 2 in line",
  ]
}

test "typing a known title keeps the author, and the form says that this makes another book" {
  set_time_limit(120s)
  tab = open_tab("/")
  open_form(tab, "B210")
  fill_in(tab, "Lonesome Dove")
  expect tab.value(author_field()) == "Jane Austen"
  expect upshots(tab) == ["This makes another book than Lonesome Dove by Larry McMurtry."]
  tab.click("Save")
  expect listed(tab, "B210") == "Lonesome Dove, by Jane Austen: Shelves"
  expect line_for(tab, "Lonesome Dove")
    == ["Otis Lindqvist, Jan 20: No. 1 in line", "Rosa Medina, Feb 1: No. 2 in line"]

  open_form(tab, "B211")
  tab.type(author_field(), "R. Adams")
  expect upshots(tab) == []
}

test "picking a title that two books have clears the author, and Add a book leaves it alone" {
  set_time_limit(120s)
  tab = open_tab("/")
  for label in ["Records", "Books", "Add a book"] { tab.click(label) }
  tab.type(css("[name=barcode]"), "B300")
  tab.type(author_field(), "Brian Herbert")
  pick(tab, "Dun", "Dune")
  tab.click("Save")

  open_form(tab, "B210")
  fill_in(tab, "Dune")
  expect upshots(tab)
    == ["This makes another book than Dune by Frank Herbert or Dune by Brian Herbert."]
  fill_in(tab, "Dun")
  for key in ["down", "enter"] { tab.press(key) }
  expect tab.value(title_field()) == "Dune" and tab.value(author_field()) == ""
  expect upshots(tab) == [] and problems(tab) == []
}

// The books with this title that any other copy or any reservation is saved as.
fn others_called(tab: BrowserTab, title: Str, barcode: Str) -> Set<Book> {
  van = saved(tab).van
  stocked = van.copies.keys().filter(other => other != barcode).map(other => van.copies[other].book)
  books = stocked + van.line.map((_, wish) => wish.book)
  Set.of(books.filter(book => book.title.lower_ascii() == title.lower_ascii()))
}

test "no correction makes another book of a known title unless the form said so" {
  set_time_limit(120s)

  // Each correction takes a second or so, so just a few are drawn.
  var chance = random.new(each(0..4))
  tab = open_tab("/")
  for _ in 0..10 {
    barcode = ["B210", "B211", "B216"][chance.below(3)]
    title = ["Lonesome Dove", "LONESOME DOVE", "Dune", "Emma"][chance.below(4)]
    (before, known) = (saved(tab).van.copies[barcode].book, others_called(tab, title, barcode))
    open_form(tab, barcode)
    if chance.below(2) == 0 and known.any(book => book.title == title) {
      pick(tab, title[..3], title)
      authors = known.map(book => book.author)
      expect tab.value(author_field()) == if authors.size == 1 { authors[0] } else { "" }
    } else {
      fill_in(tab, title)
      expect tab.value(author_field()) == before.author
      author = [before.author, "", "Jane Austen", "McMurtry, Larry"][chance.below(4)]
      tab.type(author_field(), author)
    }

    notes = upshots(tab).filter(note => note.contains("another book"))
    tab.click("Save")
    if problems(tab) != [] { tab.click("Cancel") }
    after = saved(tab).van.copies[barcode].book
    is_another = after != before and not known.is_empty() and not known.has(after)
    expect notes.size == if is_another { 1 } else { 0 }
    expect notes.all(note => known.all(book => note.contains(book.author)))
  }
}
