// The lists that the driver works from. Each is worked out afresh, so none can go stale.
import time { Date }
import ./bookmobile { Bookmobile, Place }
import ./line { Barcode, Book, Ticket }
import ./logbook { Deed, Logbook }
import ./route { StopId, days_between_visits }

pub fn contents(van: Bookmobile, place: Place) -> List<Barcode> {
  claim every barcode, item in van.copies { result.has(barcode) == (item.place == place) }

  van.copies.keys().filter(barcode => van.copies[barcode].place == place)
}

pub fn misplaced(van: Bookmobile) -> List<Barcode> {
  claim every barcode, item in van.copies {
    result.has(barcode) == (item.place != van.proper_place(barcode))
  }

  van.copies.keys().filter(barcode => van.copies[barcode].place != van.proper_place(barcode))
}

// Returns the reservations to fill at a stop.
pub fn deliveries(van: Bookmobile, stop: StopId) -> List<Ticket> {
  claim every ticket, wish in van.line {
    result.has(ticket)
      == (wish.set_aside is not none and van.route.meeting_stop(wish.reader) == stop)
  }

  van.line.keys().filter(ticket => {
    wish = van.line[ticket]
    wish.set_aside is not none and van.route.meeting_stop(wish.reader) == stop
  })
}

// Returns the reservations that a missed stop would have filled if the van had got there.
pub fn missed_deliveries(take van: Bookmobile, stop: StopId) -> List<Ticket> {
  van.change_route(it => it.reopen_stop(stop)) catch _ { return [] }
  deliveries(van, stop)
}

// Returns the reservations for a book that have no copy yet, with the longest wait first.
pub fn waiting_for(van: Bookmobile, book: Book) -> List<Ticket> {
  waiting = van.line.keys().filter(ticket => van.line[ticket].is_waiting_for(book))
  waiting.sorted_by(ticket => (van.line[ticket].since, ticket))
}

pub type Job = hand_over(Ticket) | take_back(due: Date) | done(Deed)
pub data Task { barcode: Barcode, book: Book, reader: Text, job: Job }

// Finished tasks stay in their places, so that the rows don't shift under the driver's finger.
pub data Handover { incoming: List<Task>, outgoing: List<Task> }

pub fn Handover.unfinished(self) -> List<Task> {
  (@incoming + @outgoing).filter(task => task.job is not :done(_))
}

pub fn handover(log: Logbook, stop: StopId) -> Handover {
  var tasks = to_hand_over(log.van, stop) + due_back(log.van, stop) + finished(log, stop)
  tasks.sort_by(task => (task.reader[..], task.book.title[..], task.barcode[..]))
  Handover {
    incoming: tasks.filter(task => task.job is :take_back(_) | :done(:returned)),
    outgoing: tasks.filter(task => task.job is :hand_over(_) | :done(:handed_over | :lent)),
  }
}

fn to_hand_over(van: Bookmobile, stop: StopId) -> List<Task> {
  deliveries(van, stop).filter_map(ticket => {
    wish = van.line[ticket]
    reader = van.route.readers[wish.reader].name
    some(Task { barcode: try wish.set_aside, book: wish.book, reader, job: :hand_over(ticket) })
  })
}

// A book is asked for today if it would be overdue by the next visit.
fn due_back(van: Bookmobile, stop: StopId) -> List<Task> {
  var tasks = List<Task>()
  for barcode, item in van.copies {
    :with_reader(loan) = item.place else continue
    if van.route.meeting_stop(loan.reader) != stop { continue }
    if time.days_between(van.route.today, loan.due) >= days_between_visits { continue }
    reader = van.route.readers[loan.reader].name
    tasks.push(Task { barcode, book: item.book, reader, job: :take_back(loan.due) })
  }

  tasks
}

fn finished(log: Logbook, stop: StopId) -> List<Task> {
  here = log.exchanges.filter(done => done.stop == stop)
  here.map(done => Task {
    barcode: done.barcode,
    book: done.book,
    reader: done.reader,
    job: :done(done.deed),
  })
}
