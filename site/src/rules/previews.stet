// What a change would do, for the driver to see before she agrees to it. Each is found by making
// the change to a copy of the records.
import ./bookmobile { Bookmobile }
import ./catalog { Catalog }
import ./entry
import ./line { Barcode, Book, Ticket, ready_for }
import ./lists { collections, deliveries, missed_collections, missed_deliveries }
import ./logbook { Logbook }
import ./route { StopId }

// Returns the van as it would be after missing a stop, or none if the stop can't be missed.
pub fn if_missed(take van: Bookmobile, stop: StopId) -> Bookmobile? {
  spec was = old van
  claim (result is not none) == was.route.can_close(stop)
  claim if result is some(later) { later.has_missed(stop, was) }

  // Nobody who was expected at the stop is left off its lists of readers to phone.
  claim if result is some(later) {
    every ticket, _ in was.line {
      if deliveries(was, stop).has(ticket) { missed_deliveries(later, stop).has(ticket) }
    }
  }

  claim if result is some(later) {
    every barcode, _ in was.copies {
      if collections(was, stop).has(barcode) { missed_collections(later, stop).has(barcode) }
    }
  }

  van.miss_stop(stop) catch _ { return none }
  van
}

// A copy that a reader gives up. It goes to the shelves, or to a stop's crate for the next reader.
// These have names and not ids, since they're what the driver reads and agrees to.
pub data Forfeit { reader: Text, barcode: Barcode, book: Book, next: Recipient? }
pub data Recipient { reader: Text, stop: Text }

// Returns what readers would give up by being marked away if the van left a stop now. It's in order
// of reader, and each of them has a copy to give up.
pub fn if_left(log: Logbook, stop: StopId) -> List<Forfeit> {
  var later = copy log
  later.leave_stop(stop) catch _ { return [] }
  ready_for(log.van.line, later.van.away.keys())
    .filter_map(ticket => {
      wish = log.van.line[ticket]
      barcode = try wish.set_aside
      reader = log.van.route.readers[wish.reader].name
      some(Forfeit { reader, barcode, book: wish.book, next: recipient(later.van, barcode) })
    })
    .sorted_by(it => it.reader[..])
}

fn recipient(van: Bookmobile, barcode: Str) -> Recipient? {
  id = van.line[try van.ticket_for(barcode)].reader
  Recipient {
    reader: van.route.readers[id].name,
    stop: van.route.stops[van.route.meeting_stop(id)].name,
  }
}

// What a correction does to a reservation.
pub type Upshot = ends | waits | gets(Barcode)

// Returns the reservations that saving a correction would change, which is none if it's refused.
pub fn if_corrected(
  log: Logbook,
  barcode: Str,
  shown: Book,
  typed: Book,
) -> List<(Ticket, Upshot)> {
  var later = copy log
  entry.correct_copy(edit later, barcode, shown, typed) catch _ { return [] }
  log.van.line.keys()
    .filter(ticket => later.van.line.get(ticket) != log.van.line[ticket])
    .map(ticket => (ticket, upshot(later.van, ticket)))
}

fn upshot(later: Bookmobile, ticket: Ticket) -> Upshot {
  wish = later.line.get(ticket) else return :ends
  if wish.set_aside is some(barcode) { :gets(barcode) } else { :waits }
}

// If a correction would make another book of a known title, returns those that have it. `others`
// leaves out the copy that's being corrected.
pub fn namesakes_if_corrected(take others: Catalog, shown: Book, typed: Book) -> List<Book> {
  book = others.find_or_add(typed) catch _ { return [] }
  if book == shown { [] } else { others.earlier_namesakes(book) }
}
