// A CSV reader takes a ditto mark for the start of a quoted cell, which swallows every row down to
// the next mark. So they have to be found in a sheet's text before it's read.
import unicode

// A spreadsheet may have curled the mark, or been given a true ditto sign.
const quote_marks: List<Text> = ["\"", "“", "”", "„", "'", "‘", "’", "\u{3003}"]

fn is_quote_mark(cell: Str) -> Bool { quote_marks.has(unicode.trim(cell)) }

// Returns where the first cell of just a quote mark starts, even one in quotes of its own.
pub fn find_ditto(text: Str, separator: Ascii) -> Int? {
  var start = if text.starts_with("\u{feff}") { "\u{feff}".size } else { 0 }
  while start < text.size {
    var end = cell_end(text, start, separator)
    var is_mark = is_quote_mark(text[start..end])
    if not is_mark and text[start] == '"' {
      // If it's never closed, the reader refuses the sheet.
      closing = try closing_quote(text, start)
      end = cell_end(text, closing, separator)
      is_mark = text[closing + 1..end].is_blank()
        and is_quote_mark(text[start + 1..closing].replace(`""`, `"`))
    }

    if is_mark { return start }
    start = end + 1
  }

  none
}

fn cell_end(text: Str, from: Int, separator: Ascii) -> Int {
  rest = text.bytes[from..]
  from + (rest.find_where(byte => byte == separator or byte is '\r' | '\n') else rest.size)
}

// A doubled quote is part of the cell.
fn closing_quote(text: Str, opening: Int) -> Int? {
  var at = opening + 1
  loop {
    at += try text.bytes[at..].find('"')
    if not text.bytes[at..].starts_with(`""`) { return at }
    at += 2
  }
}
