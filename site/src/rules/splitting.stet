// Splits a sheet's text into rows of named cells, and checks their shape. It knows nothing of the
// van.
import csv
import time { Date }
import unicode
import ./dittos { find_ditto }
import ./line { Book }
import ./refusal { Refusal }

// The headings that a sheet uses, each written as in "stop, date".
pub data Columns { required: Str, optional: Str }

pub data Contents { rows: List<Row>, ignored: List<Ignored>, long_rows: List<LongRow> }

// A column that isn't used. If it has cells but no heading, it goes by its number, from 1.
pub type Ignored = heading(Text) | unheaded(column: Int)

// A row with a line break in a quoted cell. If that quote was a slip, it has swallowed other rows.
pub data LongRow { row: Int, first_line: Int, last_line: Int }

// The failure for a sheet that can't be read at all.
pub data Unreadable { reason: Text }

pub Unreadable is Shown {
  fn text(self) -> Text { @reason }
}

pub data Row { number: Int, cells: Map<Text, Text> }

pub fn Row.text(self, column: Str) -> Text { @cells.get(column) else "" }

pub fn Row.book(self) -> Book {
  Book { title: @text("title"), author: unicode.trim(@text("author")) }
}

pub fn Row.date(self, column: Str) -> Date {
  text = @text(column)
  if text.is_empty() { fail Refusal.blank("date") }
  Date.parse(text) else fail Refusal.not_a_date(text)
}

pub fn split(text: Str, columns: Columns) -> Contents {
  separator = csv.guess_separator(text)
  if ditto_problem(text, separator) is some(problem) { fail problem }
  read_contents(text, separator, columns) catch csv.ParseError(error) { fail diagnose(text, error) }
}

// The cause may be a ditto mark among the headings, which spoils the guess at a separator.
fn diagnose(text: Str, error: csv.ParseError) -> Unreadable {
  ditto_problem(text, csv.guess_separator(text.replace(`"`, "")))
    else Unreadable { reason: "Line {error.line} can't be read: {error.kind.message()}." }
}

fn ditto_problem(text: Str, separator: csv.Separator) -> Unreadable? {
  line = 1 + count_line_breaks(text[..try find_ditto(text, separator)])
  Unreadable { reason: "Line {line} has a cell of just a quote mark. Write that cell out in full." }
}

fn read_contents(text: Str, separator: csv.Separator, columns: Columns) -> Contents {
  // Pasted cells keep their quotes as written. In a file, a stray one may mean a cell was split.
  quotes: csv.QuoteMode = if separator == '\t' { :allow_stray } else { :strict }
  repaired = csv.repair(text, separator, csv.Leniency { quotes })
  var reader = csv.reader(repaired, separator)
  if not reader.next() { fail Unreadable { reason: "There are no rows." } }
  headings = reader.row.map(name => name.trim().lower_ascii())
  var ignored = check_headings(reader.row, columns)
  var rows = List<Row>(), long_rows = List<LongRow>()
  note_if_long(edit long_rows, reader)
  while reader.next() {
    note_if_long(edit long_rows, reader)
    var cells = Map<Text, Text>()
    for at, cell in reader.row {
      if cell.is_blank() { continue }
      column = headings.get(at) else fail Unreadable {
        reason: "Row {reader.row_number} has too many cells. Put a title with a comma in quotes.",
      }

      if column.is_empty() { ignored.add(:unheaded(at + 1)) }
      cells[column] = cell.trim()
    }

    if not cells.is_empty() { rows.push(Row { number: reader.row_number, cells }) }
  }

  Contents { rows, ignored: ignored.into_list(), long_rows }
}

// Returns the headings that the sheet has no use for.
fn check_headings(headings: [Text], columns: Columns) -> Set<Ignored> {
  var used = Set<Text>(), ignored = Set<Ignored>()
  for heading in headings {
    column = heading.trim().lower_ascii()
    if not "{columns.required}, {columns.optional}".split_text(", ").has(column) {
      if not column.is_empty() { ignored.add(:heading(heading.trim())) }
    } else if not used.add(column) {
      fail Unreadable { reason: "The heading “{column}” is repeated. Keep just one such column." }
    }
  }

  for column in columns.required.split_text(", ") {
    if not used.has(column) {
      fail Unreadable { reason: "The first row needs a column called “{column}”." }
    }
  }

  ignored
}

// The reader's own `line` leaves out an old Mac's line breaks if they're in quotes.
fn note_if_long(edit long_rows: List<LongRow>, reader: csv.Reader) {
  breaks = reader.row.sum(cell => count_line_breaks(cell))
  if breaks == 0 { return }
  row = reader.row_number
  first_line = if long_rows.last() is some(above) { above.last_line + row - above.row } else { row }
  long_rows.push(LongRow { row, first_line, last_line: first_line + breaks })
}

// These are the ends of lines that the reader accepts. An old Mac's is a return alone.
fn count_line_breaks(text: Str) -> Int {
  text.replace("\r\r\n", "\n").replace("\r\n", "\n").bytes.count(byte => byte is '\r' | '\n')
}
