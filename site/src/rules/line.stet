// Reservations, and who is next in line for a copy.
import time { Date }
import ./route { ReaderId, Route }

pub type Barcode = Text
pub data Book { title: Text, author: Text = "" }

// Tickets are numbered in the order that reservations were entered, which settles ties.
pub type Ticket = Int

// A reservation lasts until its book is handed over, so setting a copy aside doesn't end it.
pub data Reservation { reader: ReaderId, book: Book, since: Date, set_aside: Barcode? = none }
pub type Line = Map<Ticket, Reservation>

// With no date, a reader is away until further notice. If they left with a no-show against them,
// `uncollected` has the books that they gave up.
pub data Absence { until: Date? = none, uncollected: List<Book> = [] }
pub type Away = Map<ReaderId, Absence>

pub fn Absence.is_over_by(self, day: Date) -> Bool { @until is some(until) and until <= day }

// A reader who's away is still in line, but isn't waiting.
pub fn Reservation.is_waiting_for(self, book: Book, away: Away) -> Bool {
  claim result == (@book == book and @set_aside is none and away.get(@reader) is none)

  @book == book and @set_aside is none and not away.has(@reader)
}

pub fn has_copy_ready(line: Line, reader: ReaderId) -> Bool {
  line.any((_, wish) => wish.reader == reader and wish.set_aside is not none)
}

// Returns these readers' reservations that have a copy set aside, with the oldest first.
pub fn ready_for(line: Line, readers: [ReaderId]) -> List<Ticket> {
  claim every ticket: Ticket {
    result.has(ticket)
      == (line.get(ticket) is some(wish)
        and readers.has(wish.reader)
        and wish.set_aside is not none)
  }

  claim every at in 1..result.size { has_waited_longest(line, result[at - 1], result[at]) }

  line.keys()
    .filter(ticket => readers.has(line[ticket].reader) and line[ticket].set_aside is not none)
    .sorted_by(ticket => (line[ticket].since, ticket))
}

pub fn books_ready(line: Line, reader: ReaderId) -> List<Book> {
  claim result.is_empty() != has_copy_ready(line, reader)

  ready_for(line, [reader]).map(ticket => line[ticket].book)
}

pub spec fn has_waited_longest(line: Line, first: Ticket, other: Ticket) -> Bool {
  line[first].since < line[other].since
    or (line[first].since == line[other].since and first <= other)
}

// The rule for a copy that comes free. It goes to the longest-waiting reader who is still ahead
// today. If there's nobody ahead, it goes to the longest-waiting reader of all.
pub spec fn is_next(line: Line, route: Route, away: Away, book: Book, ticket: Ticket) -> Bool {
  line.has(ticket) and line[ticket].is_waiting_for(book, away) and every other, rival in line {
    if rival.is_waiting_for(book, away) { goes_before(line, route, ticket, other) }
  }
}

pub spec fn goes_before(line: Line, route: Route, ticket: Ticket, other: Ticket) -> Bool {
  if route.is_reader_ahead(line[ticket].reader) {
    not route.is_reader_ahead(line[other].reader) or has_waited_longest(line, ticket, other)
  } else {
    not route.is_reader_ahead(line[other].reader) and has_waited_longest(line, ticket, other)
  }
}

// The rule leaves no choice, so a copy goes to the same reader however it came free.
pub proof fn only_one_is_next(
  line: Line,
  route: Route,
  away: Away,
  book: Book,
  one: Ticket,
  other: Ticket,
) {
  require is_next(line, route, away, book, one) and is_next(line, route, away, book, other)

  claim one == other
}

pub fn next_in_line(line: Line, route: Route, away: Away, book: Book) -> Ticket? {
  claim if result is some(ticket) { is_next(line, route, away, book, ticket) }
  claim if result is none {
    every _, other in line { not other.is_waiting_for(book, away) }
  }

  waiting = line.keys().filter(ticket => line[ticket].is_waiting_for(book, away))
  waiting.min_by(
    ticket => (not route.is_reader_ahead(line[ticket].reader), line[ticket].since, ticket)
  )
}

// The reservation is still in line, with the same reader, book and date, and any copy that it had.
pub spec fn keeps_place(later: Line, ticket: Ticket, wish: Reservation) -> Bool {
  later.has(ticket)
    and later[ticket] == Reservation { ..wish, set_aside: later[ticket].set_aside }
    and (wish.set_aside is none or later[ticket].set_aside == wish.set_aside)
}

// Everyone keeps their place, and nobody has joined.
pub spec fn same_places(earlier: Line, later: Line) -> Bool {
  later.size == earlier.size and every ticket, wish in earlier { keeps_place(later, ticket, wish) }
}

pub spec fn has_no_repeats(line: Line) -> Bool {
  every ticket, wish in line {
    every other, rival in line {
      ticket == other or wish.reader != rival.reader or wish.book != rival.book
    }
  }
}
