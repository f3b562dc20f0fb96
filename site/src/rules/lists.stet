// The lists that the driver works from. Each is worked out afresh, so none can go stale.
import time { Date }
import ./bookmobile { Bookmobile, Place }
import ./line { Barcode, Book, Ticket, books_ready, has_waited_longest }
import ./logbook { Deed, Logbook }
import ./route { ReaderId, Route, StopId, days_between_visits }

pub fn contents(van: Bookmobile, place: Place) -> List<Barcode> {
  claim every barcode, item in van.copies { result.has(barcode) == (item.place == place) }
  claim result.size == van.copies.keys().count(barcode => van.copies[barcode].place == place)

  van.copies.keys().filter(barcode => van.copies[barcode].place == place)
}

pub fn misplaced(van: Bookmobile) -> List<Barcode> {
  claim every barcode, item in van.copies {
    result.has(barcode) == (item.place != van.proper_place(barcode))
  }

  van.copies.keys().filter(barcode => van.copies[barcode].place != van.proper_place(barcode))
}

// Returns the reservations to fill at a stop.
pub fn deliveries(van: Bookmobile, stop: StopId) -> List<Ticket> {
  claim every ticket, wish in van.line {
    result.has(ticket)
      == (wish.set_aside is not none and van.route.meeting_stop(wish.reader) == stop)
  }

  van.line.keys().filter(ticket => {
    wish = van.line[ticket]
    wish.set_aside is not none and van.route.meeting_stop(wish.reader) == stop
  })
}

// Returns the copies to ask for at a stop, which are those that would be overdue by the next visit.
pub fn collections(van: Bookmobile, stop: StopId) -> List<Barcode> {
  claim every barcode, item in van.copies {
    result.has(barcode)
      == (item.place is :with_reader(loan)
        and van.route.meeting_stop(loan.reader) == stop
        and time.days_between(van.route.today, loan.due) < 14)
  }

  van.copies.keys().filter(barcode => {
    van.copies[barcode].place is :with_reader(loan)
      and van.route.meeting_stop(loan.reader) == stop
      and time.days_between(van.route.today, loan.due) < days_between_visits
  })
}

// The van would meet this reader at the stop, if it went there today.
spec fn would_meet_at(route: Route, id: ReaderId, stop: StopId) -> Bool {
  reader = route.readers[id]
  home = route.stops[reader.home]
  (reader.home == stop)
    or (reader.alternate == stop and home.was_missed() and route.today < home.next_visit)
}

fn if_reopened(take van: Bookmobile, stop: StopId) -> Bookmobile? {
  spec was = old van
  claim (result is none) == (was.route.outcome_today(stop) is none)
  claim if result is some(later) {
    identical(later.line, was.line)
      and identical(later.copies, was.copies)
      and later.route.today == was.route.today
      and identical(later.route.readers, was.route.readers)
  }

  claim if result is some(later) {
    every id, _ in was.route.readers {
      (later.route.meeting_stop(id) == stop) == would_meet_at(was.route, id, stop)
    }
  }

  van.change_route(it => it.reopen_stop(stop)) catch _ { return none }
  van
}

// Returns the reservations that a missed stop would have filled if the van had got there.
pub fn missed_deliveries(van: Bookmobile, stop: StopId) -> List<Ticket> {
  claim if van.route.outcome_today(stop) is not none {
    every ticket, wish in van.line {
      result.has(ticket)
        == (wish.set_aside is not none and would_meet_at(van.route, wish.reader, stop))
    }
  }

  reopened = if_reopened(van, stop) else return []
  deliveries(reopened, stop)
}

// Returns the copies that a missed stop would have asked for if the van had got there.
pub fn missed_collections(van: Bookmobile, stop: StopId) -> List<Barcode> {
  claim if van.route.outcome_today(stop) is not none {
    every barcode, item in van.copies {
      result.has(barcode)
        == (item.place is :with_reader(loan)
          and would_meet_at(van.route, loan.reader, stop)
          and time.days_between(van.route.today, loan.due) < 14)
    }
  }

  reopened = if_reopened(van, stop) else return []
  collections(reopened, stop)
}

// When a run is called off, no stop that was ahead has anything left off those two lists.
pub proof fn calling_off_lists_everyone(was: Bookmobile, later: Bookmobile, stop: StopId) {
  require identical(later.line, was.line) and identical(later.copies, was.copies)
  require later.route.has_missed_just(was.route.stops.keys(), was.route)
  require was.route.is_stop_ahead(stop)

  claim every ticket, _ in was.line {
    if deliveries(was, stop).has(ticket) { missed_deliveries(later, stop).has(ticket) }
  }

  claim every barcode, _ in was.copies {
    if collections(was, stop).has(barcode) { missed_collections(later, stop).has(barcode) }
  }

  prove later.route.outcome_today(stop) is not none
  prove every id, _ in was.route.readers {
    if was.route.meeting_stop(id) == stop { would_meet_at(later.route, id, stop) }
  }
}

// Returns the reservations that are waiting for a copy of a book, with the longest wait first.
pub fn waiting_for(van: Bookmobile, book: Book) -> List<Ticket> {
  claim is_permutation(
    result,
    van.line.keys().filter(ticket => van.line[ticket].is_waiting_for(book, van.away)),
  )
  claim every at in 1..result.size { has_waited_longest(van.line, result[at - 1], result[at]) }

  waiting = van.line.keys().filter(ticket => van.line[ticket].is_waiting_for(book, van.away))
  waiting.sorted_by(ticket => (van.line[ticket].since, ticket))
}

// Returns the reservations for a book whose readers are away, with the longest wait first.
pub fn away_in_line(van: Bookmobile, book: Book) -> List<Ticket> {
  claim every ticket, wish in van.line {
    result.has(ticket) == (wish.book == book and van.away.has(wish.reader))
  }

  van.line.keys()
    .filter(ticket => van.line[ticket].book == book and van.away.has(van.line[ticket].reader))
    .sorted_by(ticket => (van.line[ticket].since, ticket))
}

// Returns the readers who are away, of those whose own stop this is.
pub fn away_from(van: Bookmobile, stop: StopId) -> List<ReaderId> {
  claim every id, reader in van.route.readers {
    result.has(id) == (reader.home == stop and van.away.has(id))
  }

  van.away.keys()
    .filter(id => van.route.readers[id].home == stop)
    .sorted_by(id => van.route.readers[id].name[..])
}

// Returns the day's no-shows. One who's away stays until they're back, and any other until it's
// cleared.
pub fn no_shows_to_phone(van: Bookmobile) -> List<ReaderId> {
  claim every id, _ in van.route.readers {
    result.has(id)
      == (van.last_no_show.get(id) == van.route.today
        and (van.last_chance.has(id) or (van.away.has(id) and van.away[id].uncollected.size > 0)))
  }

  van.last_no_show.keys()
    .filter(
      id => van.last_no_show[id] == van.route.today
        and (van.last_chance.has(id) or van.away.get(id)?.uncollected.is_empty() == false)
    )
    .sorted_by(id => van.route.readers[id].name[..])
}

// Returns the books that are kept for a reader, or that they gave up if they're away.
pub fn uncollected(van: Bookmobile, reader: ReaderId) -> List<Book> {
  if van.away.get(reader) is some(absence) { return absence.uncollected }
  books_ready(van.line, reader)
}

pub type Job = hand_over(Ticket) | take_back(due: Date) | done(Deed)
pub data Task { barcode: Barcode, book: Book, reader: Text, reader_id: ReaderId?, job: Job }

// Finished tasks stay in their places, so that the rows don't shift under the driver's finger.
pub data Handover { incoming: List<Task>, outgoing: List<Task> }

pub fn Handover.unfinished(self) -> List<Task> {
  (@incoming + @outgoing).filter(task => task.job is not :done(_))
}

pub fn handover(log: Logbook, stop: StopId) -> Handover {
  spec van = log.van

  // Each book to go out or come back has a row, with its own barcode, title and reader.
  claim every ticket in deliveries(van, stop) {
    any task in result.outgoing { task.job == :hand_over(ticket) }
  }

  claim every barcode in collections(van, stop) {
    any task in result.incoming { task.barcode == barcode and task.job is :take_back(_) }
  }

  claim every task in result.outgoing { task.is_true_of(van, stop) }
  claim every task in result.incoming { task.is_true_of(van, stop) }

  var tasks = to_hand_over(log.van, stop) + due_back(log.van, stop) + finished(log, stop)
  tasks.sort_by(task => (task.reader[..], task.book.title[..], task.barcode[..]))
  Handover {
    incoming: tasks.filter(task => task.job is :take_back(_) | :done(:returned)),
    outgoing: tasks.filter(task => task.job is :hand_over(_) | :done(:handed_over | :lent)),
  }
}

// A row with a button names the book and the reader that the button acts on.
pub spec fn Task.is_true_of(self, van: Bookmobile, stop: StopId) -> Bool {
  match @job {
    :hand_over(ticket) => van.line.get(ticket) is some(wish)
      and wish.set_aside == @barcode
      and wish.book == @book
      and van.route.readers[wish.reader].name == @reader
      and wish.reader == @reader_id
      and van.route.meeting_stop(wish.reader) == stop
    :take_back(due) => van.copies.get(@barcode) is some(item)
      and item.book == @book
      and item.place is :with_reader(loan)
      and loan.due == due
      and time.days_between(van.route.today, due) < 14
      and van.route.readers[loan.reader].name == @reader
      and loan.reader == @reader_id
      and van.route.meeting_stop(loan.reader) == stop
    :done(_) => true
  }
}

fn to_hand_over(van: Bookmobile, stop: StopId) -> List<Task> {
  claim every task in result { task.is_true_of(van, stop) }
  claim every ticket in deliveries(van, stop) {
    any task in result { task.job == :hand_over(ticket) }
  }

  deliveries(van, stop).filter_map(ticket => {
    wish = van.line[ticket]
    reader = van.route.readers[wish.reader].name
    some(Task {
      barcode: try wish.set_aside,
      book: wish.book,
      reader,
      reader_id: wish.reader,
      job: :hand_over(ticket),
    })
  })
}

fn due_back(van: Bookmobile, stop: StopId) -> List<Task> {
  claim every task in result { task.is_true_of(van, stop) }
  claim every barcode in collections(van, stop) {
    any task in result { task.barcode == barcode and task.job is :take_back(_) }
  }

  collections(van, stop).filter_map(barcode => {
    item = van.copies[barcode]
    :with_reader(loan) = item.place else return none
    reader = van.route.readers[loan.reader].name
    some(Task {
      barcode,
      book: item.book,
      reader,
      reader_id: loan.reader,
      job: :take_back(loan.due),
    })
  })
}

fn finished(log: Logbook, stop: StopId) -> List<Task> {
  claim every task in result { task.job is :done(_) }

  here = log.exchanges.filter(done => done.stop == stop)
  here.map(done => Task {
    barcode: done.barcode,
    book: done.book,
    reader: done.reader,
    reader_id: done.reader_id,
    job: :done(done.deed),
  })
}
