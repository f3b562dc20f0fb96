// Loads a sheet's rows into the van. Loading only adds, except that a loan ends its reader's
// reservation. So a sheet that's loaded twice, or is out of date, can't move a book or revive a
// reservation.
import time { Date }
import ./bookmobile { Bookmobile, Loan, adding_again }
import ./catalog { Catalog }
import ./endings { brings_none_back, has_not_ended, read_unless_over }
import ./entry { ReaderDetails, Request }
import ./line { Book, Ticket }
import ./splitting { Columns, Contents, Ignored, LongRow, Row }

// These are in the order of loading, since each may name what's in those above it.
pub table Sheet | label: Str     | required: Str                 | optional: Str {
  route         | "Route"        | "stop, date"                  | "note"
  readers       | "Readers"      | "reader, stop"                | "alternate, phone"
  reservations  | "Reservations" | "reader, title, reserved"     | "author"
  due_back      | "Due back"     | "barcode, title, reader, due" | "author"
  shelves       | "On the van"   | "barcode, title"              | "author"
}

pub data Skipped { key row: Int, reason: Text }

// A row that makes another book of a known title, which is often a slip in its author.
pub data Namesake { row: Int, known: List<Book> }

// `ending` has the reservations that the sheet's loans end.
pub data Report {
  loaded: Int = 0,
  skipped: List<Skipped> = [],
  ending: List<Ticket> = [],
  namesakes: List<Namesake> = [],
  ignored: List<Ignored> = [],
  long_rows: List<LongRow> = [],
}

// A reservation is only read here, and waits in `requests` with its row.
fn add_row(
  edit van: Bookmobile,
  edit titles: Catalog,
  edit requests: List<(Row, Request)>,
  sheet: Sheet,
  row: Row,
  clock_date: Date,
) {
  claim if fails { identical(van, old van) } else { van.only_added_to(old van) }
  claim van.ended.has_all((old van).ended)
  claim every ticket, _ in van.line { (old van).line.has(ticket) }
  claim every it in requests { (old requests).has(it) or has_not_ended(it.1, old van) }

  match sheet {
    :route => entry.save_stop(edit van, none, row.text("stop"), row.text("note"), row.date("date"))
    :readers => entry.save_reader(edit van, none, ReaderDetails {
      name: row.text("reader"),
      phone: row.text("phone"),
      home: row.text("stop"),
      alternate: row.text("alternate"),
    })
    :reservations => {
      (reader, book, since) = (row.text("reader"), row.book(), row.date("reserved"))
      request = read_unless_over(van, edit titles, reader, book, since, clock_date)
      requests.push((row, request))
    }
    :due_back => {
      loan = Loan { reader: entry.find_reader(van.route, row.text("reader")), due: row.date("due") }
      entry.add_copy(edit van, edit titles, row.text("barcode"), row.book(), loan: loan)
    }
    :shelves => entry.add_copy(edit van, edit titles, row.text("barcode"), row.book())
  }
}

fn find_namesakes(titles: Catalog, rows: [Row], skipped: [Skipped]) -> List<Namesake> {
  left_out = Set.of(skipped.map(it => it.row))
  rows.filter_map(row => {
    known = titles.earlier_namesakes(row.book())
    if known.is_empty() or left_out.has(row.number) { return none }
    some(Namesake { row: row.number, known })
  })
}

// Adds each row that's valid, and reports the rest.
pub fn load(edit van: Bookmobile, sheet: Sheet, text: Str, clock_date: Date) -> Report {
  claim if fails { identical(van, old van) } else { van.only_added_to(old van) }
  claim brings_none_back(van, old van)
  claim if succeeds {
    every ticket: Ticket {
      result.ending.has(ticket) == ((old van).line.has(ticket) and not van.line.has(ticket))
    }
  }

  tickets = van.line.keys()
  Contents { rows, ignored, long_rows } =
    splitting.split(text, Columns { required: sheet.required, optional: sheet.optional })

  // Rows are read from the top, since one may leave out an author that's given above it.
  var skipped = List<Skipped>(), titles = Catalog(van), requests = List<(Row, Request)>()
  for row in rows {
    invariant van.only_added_to(old van) and van.ended.has_all((old van).ended)
    invariant every ticket, _ in van.line { (old van).line.has(ticket) }
    invariant sheet != :reservations or identical(van, old van)
    invariant every it in requests { has_not_ended(it.1, old van) }

    spec before = van
    add_row(edit van, edit titles, edit requests, sheet, row, clock_date) catch refusal {
      skipped.push(Skipped { row: row.number, reason: "{refusal}" })
    }

    proof adding_again(old van, before, van)
  }

  // The oldest reservations go in first, so that they get any spare copies.
  requests.sort_by(((_, request)) => request.since)
  for (row, request) in requests {
    invariant van.only_added_to(old van) and van.ended.has_all((old van).ended)
    invariant brings_none_back(van, old van)

    spec before = van
    _ = van.reserve(request.reader, request.book, request.since) catch refusal {
      skipped.push(Skipped { row: row.number, reason: "{refusal}" })
    }

    proof adding_again(old van, before, van)
  }

  Report {
    loaded: rows.size - skipped.size,
    skipped: skipped.sorted_by(it => it.row),
    ending: tickets.filter(ticket => not van.line.has(ticket)),
    namesakes: find_namesakes(titles, rows, skipped),
    ignored,
    long_rows,
  }
}
