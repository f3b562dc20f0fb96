// Loads rows from a spreadsheet. Loading only adds, except that a loan ends its reader's
// reservation. So a sheet that's loaded twice, or is out of date, can't move a book or revive a
// reservation.
import csv
import time { Date }
import unicode
import ./bookmobile { Bookmobile, Loan, adding_again }
import ./catalog { Catalog }
import ./dittos { count_line_breaks, first_ditto_line }
import ./endings { brings_none_back, has_not_ended, read_unless_over }
import ./entry { ReaderDetails, Request }
import ./line { Book, Ticket }
import ./refusal { Refusal }

// These are in the order of loading, since each may name what's in those above it.
pub table Sheet | label: Str     | required: Str                 | optional: Str {
  route         | "Route"        | "stop, date"                  | "note"
  readers       | "Readers"      | "reader, stop"                | "alternate, phone"
  reservations  | "Reservations" | "reader, title, reserved"     | "author"
  due_back      | "Due back"     | "barcode, title, reader, due" | "author"
  shelves       | "On the van"   | "barcode, title"              | "author"
}

pub data Skipped { key row: Int, reason: Text }

// A row that makes another book of a known title, which is often a slip in its author.
pub data Namesake { row: Int, known: List<Book> }

// A column that isn't used. If it has cells but no heading, it goes by its number, from 1.
pub type Ignored = heading(Text) | unheaded(column: Int)

// A row with a line break in a quoted cell. If that quote was a slip, it has swallowed other rows.
pub data LongRow { row: Int, first_line: Int, last_line: Int }

// `ending` has the reservations that the sheet's loans end.
pub data Report {
  loaded: Int = 0,
  skipped: List<Skipped> = [],
  ending: List<Ticket> = [],
  namesakes: List<Namesake> = [],
  ignored: List<Ignored> = [],
  long_rows: List<LongRow> = [],
}

// The failure for a sheet that can't be read at all.
pub data Unreadable { reason: Text }

pub Unreadable is Shown {
  fn text(self) -> Text { @reason }
}

data Row { number: Int, cells: Map<Text, Text> }

fn Row.text(self, column: Str) -> Text { @cells.get(column) else "" }

fn Row.book(self) -> Book {
  Book { title: @text("title"), author: unicode.trim(@text("author")) }
}

fn Row.date(self, column: Str) -> Date {
  text = @text(column)
  if text.is_empty() { fail Refusal.blank("date") }
  Date.parse(text) else fail Refusal.not_a_date(text)
}

// Returns the headings that the sheet has no use for.
fn check_headings(sheet: Sheet, headings: [Text]) -> Set<Ignored> {
  var used = Set<Text>(), ignored = Set<Ignored>()
  for heading in headings {
    column = heading.trim().lower_ascii()
    if not "{sheet.required}, {sheet.optional}".split_text(", ").has(column) {
      if not column.is_empty() { ignored.add(:heading(heading.trim())) }
    } else if not used.add(column) {
      fail Unreadable { reason: "The heading “{column}” is repeated. Keep just one such column." }
    }
  }

  for column in sheet.required.split_text(", ") {
    if not used.has(column) {
      fail Unreadable { reason: "The first row needs a column called “{column}”." }
    }
  }

  ignored
}

fn refuse_dittos(text: Str, separator: csv.Separator) {
  line = first_ditto_line(text, separator) else return
  fail Unreadable {
    reason: "Line {line} has a cell of just a quote mark. Write that cell out in full.",
  }
}

// The reader's own `line` leaves out an old Mac's line breaks if they're in quotes.
fn note_if_long(edit long_rows: List<LongRow>, reader: csv.Reader) {
  breaks = reader.row.sum(cell => count_line_breaks(cell))
  if breaks == 0 { return }
  row = reader.row_number
  first_line = if long_rows.last() is some(above) { above.last_line + row - above.row } else { row }
  long_rows.push(LongRow { row, first_line, last_line: first_line + breaks })
}

fn read_rows(sheet: Sheet, text: Str) -> (List<Row>, List<Ignored>, List<LongRow>) {
  separator = csv.guess_separator(text)
  refuse_dittos(text, separator)

  // Pasted cells keep their quotes as written. In a file, a stray one may mean a cell was split.
  quotes: csv.QuoteMode = if separator == '\t' { :allow_stray } else { :strict }
  repaired = csv.repair(text, separator, csv.Leniency { quotes })
  var reader = csv.reader(repaired, separator)
  if not reader.next() { fail Unreadable { reason: "There are no rows." } }
  columns = reader.row.map(name => name.trim().lower_ascii())
  var ignored = check_headings(sheet, reader.row)
  var rows = List<Row>(), long_rows = List<LongRow>()
  note_if_long(edit long_rows, reader)
  while reader.next() {
    note_if_long(edit long_rows, reader)
    var cells = Map<Text, Text>()
    for at, cell in reader.row {
      if cell.is_blank() { continue }
      column = columns.get(at) else fail Unreadable {
        reason: "Row {reader.row_number} has too many cells. Put a title with a comma in quotes.",
      }

      if column.is_empty() { ignored.add(:unheaded(at + 1)) }
      cells[column] = cell.trim()
    }

    if not cells.is_empty() { rows.push(Row { number: reader.row_number, cells }) }
  }

  (rows, ignored.into_list(), long_rows)
}

// A reservation is only read here, and waits in `requests` with its row.
fn add_row(
  edit van: Bookmobile,
  edit titles: Catalog,
  edit requests: List<(Row, Request)>,
  sheet: Sheet,
  row: Row,
  clock_date: Date,
) {
  claim if fails { identical(van, old van) } else { van.only_added_to(old van) }
  claim van.ended.has_all((old van).ended)
  claim every ticket, _ in van.line { (old van).line.has(ticket) }
  claim every it in requests { (old requests).has(it) or has_not_ended(it.1, old van) }

  match sheet {
    :route => entry.save_stop(edit van, none, row.text("stop"), row.text("note"), row.date("date"))
    :readers => entry.save_reader(edit van, none, ReaderDetails {
      name: row.text("reader"),
      phone: row.text("phone"),
      home: row.text("stop"),
      alternate: row.text("alternate"),
    })
    :reservations => {
      (reader, book, since) = (row.text("reader"), row.book(), row.date("reserved"))
      request = read_unless_over(van, edit titles, reader, book, since, clock_date)
      requests.push((row, request))
    }
    :due_back => {
      loan = Loan { reader: entry.find_reader(van.route, row.text("reader")), due: row.date("due") }
      entry.add_copy(edit van, edit titles, row.text("barcode"), row.book(), loan: loan)
    }
    :shelves => entry.add_copy(edit van, edit titles, row.text("barcode"), row.book())
  }
}

fn find_namesakes(titles: Catalog, rows: [Row], skipped: [Skipped]) -> List<Namesake> {
  left_out = Set.of(skipped.map(it => it.row))
  rows.filter_map(row => {
    known = titles.earlier_namesakes(row.book())
    if known.is_empty() or left_out.has(row.number) { return none }
    some(Namesake { row: row.number, known })
  })
}

// Adds each row that's valid, and reports the rest.
pub fn load(edit van: Bookmobile, sheet: Sheet, text: Str, clock_date: Date) -> Report {
  claim if fails { identical(van, old van) } else { van.only_added_to(old van) }
  claim brings_none_back(van, old van)
  claim if succeeds {
    every ticket: Ticket {
      result.ending.has(ticket) == ((old van).line.has(ticket) and not van.line.has(ticket))
    }
  }

  tickets = van.line.keys()
  (rows, ignored, long_rows) = read_rows(sheet, text) catch csv.ParseError(error) {
    // A ditto mark among the headings spoils the guess at a separator.
    refuse_dittos(text, csv.guess_separator(text.replace(`"`, "")))
    fail Unreadable { reason: "Line {error.line} can't be read: {error.kind.message()}." }
  }

  // Rows are read from the top, since one may leave out an author that's given above it.
  var skipped = List<Skipped>(), titles = Catalog(van), requests = List<(Row, Request)>()
  for row in rows {
    invariant van.only_added_to(old van) and van.ended.has_all((old van).ended)
    invariant every ticket, _ in van.line { (old van).line.has(ticket) }
    invariant sheet != :reservations or identical(van, old van)
    invariant every it in requests { has_not_ended(it.1, old van) }

    spec before = van
    add_row(edit van, edit titles, edit requests, sheet, row, clock_date) catch refusal {
      skipped.push(Skipped { row: row.number, reason: "{refusal}" })
    }

    proof adding_again(old van, before, van)
  }

  // The oldest reservations go in first, so that they get any spare copies.
  requests.sort_by(((_, request)) => request.since)
  for (row, request) in requests {
    invariant van.only_added_to(old van) and van.ended.has_all((old van).ended)
    invariant brings_none_back(van, old van)

    spec before = van
    _ = van.reserve(request.reader, request.book, request.since) catch refusal {
      skipped.push(Skipped { row: row.number, reason: "{refusal}" })
    }

    proof adding_again(old van, before, van)
  }

  Report {
    loaded: rows.size - skipped.size,
    skipped: skipped.sorted_by(it => it.row),
    ending: tickets.filter(ticket => not van.line.has(ticket)),
    namesakes: find_namesakes(titles, rows, skipped),
    ignored,
    long_rows,
  }
}
