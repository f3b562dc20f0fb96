import random
import ./fixtures { ann, bo, january, valley }
import ./route { Route }
import ./splitting { Unreadable }

fn load_today(edit van: Bookmobile, sheet: Sheet, text: Str) -> Report {
  load(edit van, sheet, text, january(8))
}

test "cells pasted from a spreadsheet are found by their headings" {
  var van = Bookmobile(Route(january(8)))
  pasted = "Miles\t Date \tSTOP\r\n4\t2027-01-08\tFord, Upper\r\n\t\t\r\n9\t2027-01-15\tLake\r\n"
  expect load_today(edit van, :route, pasted) == Report { loaded: 2, ignored: [:heading("Miles")] }
  expect van.route.stops.map((_, stop) => "{stop.name} {stop.next_visit}")
    == ["Ford, Upper 2027-01-08", "Lake 2027-01-15"]
  expect load_today(edit van, :readers, "reader,stop,alternate,phone\nAnn,Lake").loaded == 1
}

test "a spare copy goes to the oldest reservation, wherever that is in the sheet" {
  var van = Bookmobile(valley())
  _ = load_today(edit van, :shelves, "barcode,title,author\nE1,Emma,Austen")
  unsorted = "reader,title,reserved\nAnn,Emma,2027-01-02\nBo,Emma,2026-12-30"
  expect load_today(edit van, :reservations, unsorted).loaded == 2
  expect van.line.any((_, wish) => wish.reader == bo and wish.set_aside == "E1")
}

test "bad rows are skipped and named, and a second load changes nothing" {
  var van = Bookmobile(valley())
  text = """
    barcode,title,author,reader,due
    E1,Emma,Austen,Zed,2027-01-08
    E2,Emma,Austen,Bo,2027-01-09
    E3,Emma,Austen,Bo,8/1/27
    """
  expect load_today(edit van, :due_back, text).skipped == [
    Skipped { row: 2, reason: "There's no reader called “Zed”." },
    Skipped { row: 4, reason: "“8/1/27” isn't a date. Write it as 2027-03-09." },
  ]
  expect van.copies.keys() == ["E2"]
  expect van.copies["E2"].place == :with_reader(Loan { reader: bo, due: january(9) })

  van.take_back("E2")
  before = copy van
  expect load_today(edit van, :due_back, text).loaded == 0 and van == before
}

test "a row that's skipped doesn't make its title ambiguous for the next" {
  var van = Bookmobile(valley())
  _ = load_today(edit van, :shelves, "barcode,title,author\nE1,Emma,Austen")
  report = load_today(edit van, :shelves, "barcode,title,author\nE1,Emma,Jane Austen\nE2,Emma,")
  expect report.skipped == [Skipped { row: 2, reason: "Another book already has that barcode." }]
  expect van.copies["E2"].book == van.copies["E1"].book
}

test "a sheet that can't be read adds nothing" {
  var van = Bookmobile(valley())
  text = each(
    "",
    "title\nEmma",
    "barcode,title\n1,\"Emma",
    "barcode,title,author\n1,A,B\n2,I, Robot,Asimov",
  )
  expect load_today(edit van, :shelves, text) fails Unreadable { .. }
  expect van.copies.is_empty()
}

test "a loan ends its reader's reservation, whatever its date, and a skipped loan ends none" {
  var van = Bookmobile(valley())
  _ = load_today(edit van, :shelves, "barcode,title,author\nE1,Emma,Austen")
  for (reader, day) in [("Ann", 1), ("Bo", 8), ("Cy", 8)] {
    _ = load_today(edit van, :reservations, "reader,title,reserved\n{reader},Emma,{january(day)}")
  }

  loans = "barcode,title,reader,due\nE2,Emma,Bo,2027-01-02\nE1,Emma,Cy,2027-01-08"
  expect load_today(edit van, :due_back, loans).ending == [2]
  expect van.copies["E2"].place == :with_reader(Loan { reader: bo, due: january(2) })
  expect books_wanted(van) == ["Ann: Austen's Emma", "Cy: Austen's Emma"]
}

test "an old sheet doesn't put a reader back in line for the book that they've been given" {
  var van = Bookmobile(valley())
  _ = load_today(edit van, :shelves, "barcode,title,author\nE1,Emma,Austen")
  text = "reader,title,reserved\nAnn,Emma,2027-01-02"
  _ = load_today(edit van, :reservations, text)
  _ = van.hand_over(1)
  expect load_today(edit van, :reservations, text).loaded == 0 and van.line.is_empty()
}

fn books_wanted(van: Bookmobile) -> List<Text> {
  van.line.values()
    .map(wish => {
      "{van.route.readers[wish.reader].name}: {wish.book.author}'s {wish.book.title}"
    })
    .sorted()
}

test "an author that's given once serves the rows below it, even if they're older" {
  var van = Bookmobile(valley())
  text = "reader,title,author,reserved\nAnn,Emma,Austen,2027-01-05\nBo,Emma,,2027-01-02"
  expect load_today(edit van, :reservations, text).skipped == []
  expect books_wanted(van) == ["Ann: Austen's Emma", "Bo: Austen's Emma"]
}

test "a blank author isn't taken from an older row farther down" {
  var van = Bookmobile(valley())
  text = """
    reader,title,author,reserved
    Ann,Poems,Frost,2027-01-05
    Bo,Poems,,2027-01-03
    Cy,Poems,Bishop,2027-01-01
    """
  _ = load_today(edit van, :reservations, text)
  expect books_wanted(van) == ["Ann: Frost's Poems", "Bo: Frost's Poems", "Cy: Bishop's Poems"]
}

// The form is the judge of each row. The sheet only adds that the oldest get the spare copies.
test "a sheet reserves the same books as its rows would, entered one by one" (seed: Int) {
  var chance = random.new(seed), van = Bookmobile(valley())
  _ = load_today(edit van, :shelves, "barcode,title,author\nE1,Emma,Austen")
  var by_hand = copy van, text = "reader,title,author,reserved"
  for _ in 0..chance.below(9) {
    reader = ["Ann", "Bo", "Cy", "Di", "Nobody"][chance.below(5)]
    title = ["Emma", "Poems"][chance.below(2)]
    book = Book { title, author: ["", "", "Austen", "Frost"][chance.below(4)] }
    since = january(1 + chance.below(9))
    text += "\n{reader},{book.title},{book.author},{since}"
    var titles = Catalog(by_hand)
    _ = entry.add_reservation(edit by_hand, edit titles, reader, book, since, january(8)) catch _ {}
  }

  expect load_today(edit van, :reservations, text).loaded == by_hand.line.size
  expect books_wanted(van) == books_wanted(by_hand)
  if van.ticket_for("E1") is some(ticket) {
    first = van.line[ticket]
    expect van.line.all((_, wish) => wish.book != first.book or wish.since >= first.since)
  }
}

test "a pasted title may have quotes in it" {
  var van = Bookmobile(valley())
  title = each(`"A" Is for Alibi`, `The "Genius"`)
  pasted = "barcode\ttitle\tauthor\n1\t{title}\tSomeone\n2\tDune\tHerbert\n"
  expect load_today(edit van, :shelves, pasted).loaded == 2
  expect van.copies["1"].book.title == title
}

const over = "That reservation is over. To bring it back, use Add a reservation."

fn after_canceling(row: Str) -> Bookmobile {
  var van = Bookmobile(valley())
  _ = load_today(edit van, :reservations, "reader,title,author,reserved\n{row}")
  van.cancel(1)
  van
}

test "a row is over even if the van has no other trace of its book, and it gives no author" {
  var van = after_canceling("Ann,Emma,Austen,2027-01-02")
  text = "reader,title,reserved\nAnn,Emma,2027-01-02\nAnn,Emma,2027-01-03"
  expect load_today(edit van, :reservations, text).skipped == [
    Skipped { row: 2, reason: over },
    Skipped { row: 3, reason: "“Emma” is a new title, so give its author too." },
  ]
}

test "a row that's over still gives its author to the rows below it" {
  var van = after_canceling("Ann,Emma,Austen,2027-01-02")
  text = "reader,title,author,reserved\nAnn,Emma,Austen,2027-01-02\nBo,Emma,,2027-01-03"
  expect load_today(edit van, :reservations, text).skipped == [Skipped { row: 2, reason: over }]
  expect books_wanted(van) == ["Bo: Austen's Emma"]
}

test "a mistyped author that was canceled doesn't make its title ambiguous" {
  var van = after_canceling("Ann,Emma,Austin,2027-01-02")
  _ = load_today(edit van, :shelves, "barcode,title,author\nE1,Emma,Austen")
  _ = load_today(edit van, :reservations, "reader,title,reserved\nAnn,Emma,2027-01-03")
  expect books_wanted(van) == ["Ann: Austen's Emma"]
}

test "old lists don't bring a reservation back under a name that has since been corrected" {
  var van = after_canceling("Ann,Emma,Austen,2027-01-02")
  entry.save_reader(edit van, ann, ReaderDetails { name: "Anne", home: "Ford" })
  expect load_today(edit van, :readers, "reader,stop\nAnn,Ford").loaded == 1
  text = "reader,title,author,reserved\nAnn,Emma,Austen,2027-01-02"
  expect load_today(edit van, :reservations, text).skipped == [Skipped { row: 2, reason: over }]
}

test "each loaded row is noted if its book is new and its title isn't" (seed: Int) {
  var chance = random.new(seed), van = Bookmobile(valley())
  var seen = [
    Book { title: "Poems", author: "Frost" },
    Book { title: "Poems", author: "Bishop" },
  ][..chance.below(3)].map(it => it)
  for book in seen { van.add_copy(book.author, book) }
  stocked = seen.size
  var text = "barcode,title,author,reader,due,reserved", expected = List<Namesake>()
  for at, reader in ["Ann", "Bo", "Cy", "Di", "Ed"] {
    book = Book {
      title: ["Poems", "Emma"][chance.below(2)],
      author: ["Frost", "Bishop", "Austen"][chance.below(3)],
    }

    text += "\n{at},{book.title},{book.author},{reader},2027-01-08,2027-01-08"
    if not seen.has(book) { seen.push(book) }
    place = seen.find(book) else panic("it has been seen")
    known = seen[..place].filter(other => other.title == book.title)
    if place >= stocked and not known.is_empty() { expected.push(Namesake { row: at + 2, known }) }
  }

  sheet = each(Sheet.reservations, :due_back, :shelves)
  report = load_today(edit van, sheet, text)
  expect report.loaded == 5 and report.namesakes == expected
}

test "a row that's skipped isn't noted as making another book" {
  var van = after_canceling("Ann,Emma,Austin,2027-01-02")
  _ = load_today(edit van, :shelves, "barcode,title,author\nE1,Emma,Austen")
  text = "reader,title,author,reserved\nAnn,Emma,Austin,2027-01-02"
  expect load_today(edit van, :reservations, text)
    == Report { skipped: [Skipped { row: 2, reason: over }] }
}

// Two values for a cell that load differently. A route's stop is new, and a reader's is known.
table two_cells(sheet: Sheet, heading: Str) -> (Text, Text) {
  :readers                   | "stop"                        => ("Ford", "Mill")
  :readers                   | "alternate"                   => ("Ridge", "Lake")
  :reservations or :due_back | "reader"                      => ("Ann", "Bo")
  _                          | "date" or "reserved" or "due" => ("2027-01-08", "2027-01-09")
  _                          | _                             => ("One", "Two")
}

// Returns the van after loading one row, in which the column at `altered` has its other value.
fn after_row(sheet: Sheet, headings: [Text], altered: Int? = none) -> (Bookmobile, Report) {
  var van = Bookmobile(valley())
  _ = load_today(edit van, :shelves, "barcode,title,author\n1,One,Known")
  cells = List.filled_by(headings.size, at => {
    (usual, other) = two_cells(sheet, headings[at].lower_ascii())
    if at == altered { other } else { usual }
  })

  report = load_today(edit van, sheet, "{headings.join(",")}\n{cells.join(",")}")
  (van, report)
}

const spare_headings: List<Text> = [
  "note", "Phone", "alternate", "author", "Author", "title", "Stop", "due", "phone number", "",
]

test "each column is either used or named as ignored, and a used heading can't repeat" (seed: Int) {
  var chance = random.new(seed)
  sheet = each(Sheet.all)
  var headings = sheet.required.split_text(", ").map(name => Text(name))
  for _ in 0..chance.below(4) {
    headings.push(spare_headings[chance.below(spare_headings.size)])
  }

  chance.shuffle(edit headings)

  names = headings.map(heading => heading.lower_ascii())
  known = "{sheet.required}, {sheet.optional}".split_text(", ")
  repeated = names.filter(name => known.has(name) and names.count(other => other == name) > 1)
  (van, report) = after_row(sheet, headings) catch Unreadable(error) {
    expect repeated.any(name => error.reason.contains("“{name}” is repeated"))
    return
  }

  expect repeated == [] and report.loaded == 1
  for at, heading in headings {
    is_used = after_row(sheet, headings, altered: at).0 != van
    name: Ignored = if heading.is_empty() { :unheaded(at + 1) } else { :heading(heading) }
    expect report.ignored.count(it => it == name) == if is_used { 0 } else { 1 }
  }
}

test "empty columns at a spreadsheet's edge, and its byte order mark, aren't worth a note" {
  var van = Bookmobile(valley())
  text = "\u{feff}reader,stop,,\nFay,Ford,,"
  expect load_today(edit van, :readers, text) == Report { loaded: 1 }
}

test "a row with no author is over whoever the author was, and one with another author isn't" {
  var van = after_canceling("Ann,Emma,Austin,2027-01-02")
  _ = load_today(edit van, :shelves, "barcode,title,author\nE1,Emma,Austen")
  text = "reader,title,author,reserved\nAnn,Emma,,2027-01-02\nAnn,Emma,Austen,2027-01-02"
  expect load_today(edit van, :reservations, text).skipped == [Skipped { row: 2, reason: over }]
  expect books_wanted(van) == ["Ann: Austen's Emma"]
}

test "a reader's earlier names don't pass to whoever takes one of them" {
  var van = Bookmobile(valley())
  for name in ["Anne", "Annie"] {
    entry.save_reader(edit van, ann, ReaderDetails { name, home: "Ford" })
  }

  entry.save_reader(edit van, bo, ReaderDetails { name: "Anne", home: "Mill" })
  van.cancel(van.reserve(bo, Book { title: "Emma", author: "Austen" }, january(2)))
  expect van.ended.map(it => it.reader).sorted() == ["Anne", "Bo"]
}
