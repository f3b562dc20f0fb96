// Loads rows from a spreadsheet. Loading only adds, so a sheet that's loaded twice, or is out of
// date, can't move a book or alter a reservation.
import csv
import time { Date }
import ./bookmobile { Bookmobile, Loan }
import ./catalog { Catalog }
import ./entry { ReaderDetails, Request }
import ./line { Book }
import ./refusal { Refusal }

// These are in the order of loading, since each may name what's in those above it.
pub table Sheet | label: Str     | required: Str                 | optional: Str {
  route         | "Route"        | "stop, date"                  | "note"
  readers       | "Readers"      | "reader, stop"                | "alternate, phone"
  reservations  | "Reservations" | "reader, title, reserved"     | "author"
  due_back      | "Due back"     | "barcode, title, reader, due" | "author"
  shelves       | "On the van"   | "barcode, title"              | "author"
}

pub data Skipped { key row: Int, reason: Text }
pub data Report { loaded: Int = 0, skipped: List<Skipped> = [] }

// The failure for a sheet that can't be read at all.
pub data Unreadable { reason: Text }

data Row { number: Int, cells: Map<Text, Text> }

fn Row.text(self, column: Str) -> Text { @cells.get(column) else "" }
fn Row.book(self) -> Book { Book { title: @text("title"), author: @text("author") } }

fn Row.date(self, column: Str) -> Date {
  text = @text(column)
  if text.is_empty() { fail Refusal.blank("date") }
  Date.parse(text) else fail Refusal.not_a_date(text)
}

fn read_rows(sheet: Sheet, text: Str) -> List<Row> {
  separator = csv.guess_separator(text)

  // Pasted cells keep their quotes as written. In a file, a stray one may mean a cell was split.
  quotes: csv.QuoteMode = if separator == '\t' { :allow_stray } else { :strict }
  repaired = csv.repair(text, separator, csv.Leniency { quotes })
  var reader = csv.reader(repaired, separator)
  if not reader.next() { fail Unreadable { reason: "There are no rows." } }
  columns = reader.row.map(name => name.trim().lower_ascii())
  for column in sheet.required.split_text(", ") {
    if not columns.has(column) {
      fail Unreadable { reason: "The first row needs a column called “{column}”." }
    }
  }

  var rows = List<Row>()
  while reader.next() {
    var cells = Map<Text, Text>()
    for at, cell in reader.row {
      if cell.is_blank() { continue }
      column = columns.get(at) else fail Unreadable {
        reason: "Row {reader.row_number} has too many cells. Put a title with a comma in quotes.",
      }

      cells[column] = cell.trim()
    }

    if not cells.is_empty() { rows.push(Row { number: reader.row_number, cells }) }
  }

  rows
}

// A reservation is only read here, and waits in `requests` under its row's number.
fn add_row(
  edit van: Bookmobile,
  edit titles: Catalog,
  edit requests: List<(Int, Request)>,
  sheet: Sheet,
  row: Row,
  clock_date: Date,
) {
  claim if fails { identical(van, old van) } else { van.only_added_to(old van) }

  match sheet {
    :route => entry.save_stop(edit van, none, row.text("stop"), row.text("note"), row.date("date"))
    :readers => entry.save_reader(edit van, none, ReaderDetails {
      name: row.text("reader"),
      phone: row.text("phone"),
      home: row.text("stop"),
      alternate: row.text("alternate"),
    })
    :reservations => {
      since = row.date("reserved")
      request = entry.read_request(
        van.route,
        edit titles,
        row.text("reader"),
        row.book(),
        since,
        clock_date,
      )
      requests.push((row.number, request))
    }
    :due_back => {
      loan = Loan { reader: entry.find_reader(van.route, row.text("reader")), due: row.date("due") }
      entry.add_copy(edit van, edit titles, row.text("barcode"), row.book(), loan: loan)
    }
    :shelves => entry.add_copy(edit van, edit titles, row.text("barcode"), row.book())
  }
}

// Adds each row that's valid, and reports the rest.
pub fn load(edit van: Bookmobile, sheet: Sheet, text: Str, clock_date: Date) -> Report {
  claim if fails { identical(van, old van) } else { van.only_added_to(old van) }

  rows = read_rows(sheet, text) catch csv.ParseError(error) {
    fail Unreadable { reason: "Line {error.line} can't be read: {error.kind.message()}." }
  }

  // Rows are read from the top, since one may leave out an author that's given above it.
  var skipped = List<Skipped>(), titles = Catalog(van), requests = List<(Int, Request)>()
  for row in rows {
    add_row(edit van, edit titles, edit requests, sheet, row, clock_date) catch refusal {
      skipped.push(Skipped { row: row.number, reason: "{refusal}" })
    }
  }

  // The oldest reservations go in first, so that they get any spare copies.
  requests.sort_by(((_, request)) => request.since)
  for (row, request) in requests {
    _ = van.reserve(request.reader, request.book, request.since) catch refusal {
      skipped.push(Skipped { row, reason: "{refusal}" })
    }
  }

  Report { loaded: rows.size - skipped.size, skipped: skipped.sorted_by(it => it.row) }
}
