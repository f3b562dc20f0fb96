// Adds records from names as people write them. The forms and the spreadsheets both come through
// here, so they accept the same things.
import time { Date }
import unicode
import ./bookmobile { Bookmobile, Loan }
import ./catalog { Catalog }
import ./line { Barcode, Book, Ticket }
import ./logbook { Logbook }
import ./refusal { Refusal, check_unchanged }
import ./route { Reader, ReaderId, Route, StopId }
import ./spelling { is_same_name }

pub data ReaderDetails { name: Text = "", phone: Text = "", home: Text = "", alternate: Text = "" }

fn required(text: Str, field: Str) -> Text {
  trimmed = unicode.trim(text)
  if trimmed.is_empty() { fail Refusal.blank(field) }
  trimmed
}

fn find_stop(route: Route, typed: Str) -> StopId {
  name = required(typed, "stop")
  route.stops.keys().first_where(id => is_same_name(route.stops[id].name, name))
    else fail Refusal.no_stop_named(name)
}

pub fn find_reader(route: Route, typed: Str) -> ReaderId {
  claim if succeeds {
    unicode.name_key(route.readers[result].name) == unicode.name_key(unicode.trim(typed))
  }

  name = required(typed, "reader")
  route.readers.keys().first_where(id => is_same_name(route.readers[id].name, name))
    else fail Refusal.no_reader_named(name)
}

// Barcodes are kept in capitals, so that one that's typed matches one that's scanned.
pub fn read_barcode(typed: Str) -> Barcode { unicode.trim(typed).upper_ascii() }

// A reader's stops are chosen by name, so a namesake would get another stop's readers.
pub spec fn has_distinct_stops(route: Route) -> Bool {
  every id, stop in route.stops {
    every other, namesake in route.stops {
      id == other or unicode.name_key(stop.name) != unicode.name_key(namesake.name)
    }
  }
}

// Changes the stop `id`, or adds one if that's none.
pub fn save_stop(edit van: Bookmobile, id: StopId?, typed_name: Str, note: Str, next_visit: Date) {
  claim if fails { identical(van, old van) }
  claim identical(van.line, old van.line) and identical(van.copies, old van.copies)
  claim if id is none { van.only_added_to(old van) }
  claim if has_distinct_stops((old van).route) { has_distinct_stops(van.route) }

  name = required(typed_name, "stop's name")
  if van.route.stops.any((other, stop) => other != id and is_same_name(stop.name, name)) {
    fail Refusal.name_taken(name)
  }

  van.change_route(it => match id {
    some(stop) => it.edit_stop(stop, name, unicode.trim(note), next_visit)
    none => _ = it.add_stop(name, unicode.trim(note), next_visit)
  })
}

// Books are lent and reserved by name, so a namesake would get another reader's.
pub spec fn has_distinct_names(route: Route) -> Bool {
  every id, reader in route.readers {
    every other, namesake in route.readers {
      id == other or unicode.name_key(reader.name) != unicode.name_key(namesake.name)
    }
  }
}

// Changes the reader `id`, or adds one if that's none.
pub fn save_reader(edit van: Bookmobile, id: ReaderId?, details: ReaderDetails) {
  claim if fails { identical(van, old van) }
  claim identical(van.line, old van.line) and identical(van.copies, old van.copies)
  claim if id is none { van.only_added_to(old van) }
  claim if has_distinct_names((old van).route) { has_distinct_names(van.route) }

  name = required(details.name, "reader's name")
  if van.route.readers.any((other, reader) => other != id and is_same_name(reader.name, name)) {
    fail Refusal.name_taken(name)
  }

  home = find_stop(van.route, details.home)
  alternate = if details.alternate.is_blank() {
    none
  } else {
    some(find_stop(van.route, details.alternate))
  }

  if alternate == home { fail Refusal.alternate_is_home }
  reader = Reader { name, phone: unicode.trim(details.phone), home, alternate }
  saved_id = id else van.route.unused_reader_id()
  van.change_route(it => it.put_reader(saved_id, reader))

  // Everyone else is as they were, and none of them has this name.
  prove van.route.readers.get(saved_id) == reader
  prove every other, namesake in van.route.readers {
    other == saved_id
      or ((old van).route.readers.get(other) == namesake
        and not is_same_name(namesake.name, reader.name))
  }
}

// A reservation that has been read, and isn't in line yet.
pub data Request { reader: ReaderId, book: Book, since: Date }

// A mistyped year would put a reader behind everyone who comes later, so `since` can't be after
// the date on the clock.
pub fn read_request(
  route: Route,
  edit titles: Catalog,
  reader: Str,
  book: Book,
  since: Date,
  clock_date: Date,
) -> Request {
  claim if succeeds { result.since == since and since <= clock_date }

  if since > clock_date { fail Refusal.reserved_in_the_future }
  Request { reader: find_reader(route, reader), book: titles.find_or_add(book), since }
}

pub fn add_reservation(
  edit van: Bookmobile,
  edit titles: Catalog,
  reader: Str,
  book: Book,
  since: Date,
  clock_date: Date,
) -> Ticket {
  claim if fails { identical(van, old van) } else { van.only_added_to(old van) }
  claim identical(van.copies, old van.copies)
  claim if succeeds { van.line[result].since == since and since <= clock_date }

  request = read_request(van.route, edit titles, reader, book, since, clock_date)
  van.reserve(request.reader, request.book, request.since)
}

pub fn add_copy(
  edit van: Bookmobile,
  edit titles: Catalog,
  barcode: Str,
  book: Book,
  loan: Loan? = none,
) {
  claim if fails { identical(van, old van) } else { van.only_added_to(old van) }

  code = required(read_barcode(barcode), "barcode")

  // This comes first, so that a row that's refused doesn't leave its title in the catalog.
  if van.copies.has(code) { fail Refusal.barcode_taken }
  van.add_copy(code, titles.find_or_add(book), loan: loan)
}

// `shown` is the book that the copy was when the form opened.
pub fn correct_copy(edit log: Logbook, barcode: Str, shown: Book, typed: Book) {
  spec was = old log
  claim if fails { identical(log, was) }
  claim if was.van.copies.get(barcode)?.book != shown { fails }
  claim if was.van.copies.get(barcode)?.book == shown {
    succeeds or unicode.trim(typed.title).is_empty() or unicode.trim(typed.author).is_empty()
  }

  claim if typed == shown { identical(log, was) }
  claim if succeeds {
    log.van.has_corrected(barcode, log.van.copies[barcode].book, was.van)
  }

  // No copy moves, and each loan keeps its reader and its date.
  claim every other, item in was.van.copies { log.van.copies.get(other)?.place == item.place }

  check_unchanged(log.van.copies.get(barcode)?.book else fail Refusal.struck_off, shown)

  // Older records may have another spelling of this very book, which the catalog would give it.
  if typed == shown { return }
  var titles = Catalog(log.van, without: barcode)
  log.correct_copy(barcode, titles.find_or_add(typed))
}
