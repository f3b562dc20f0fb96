// The van together with a record of today's run. This is the value that the page saves.
import json { Json }
import ./bookmobile { Bookmobile }
import ./line { Barcode, Book, Ticket }
import ./refusal { Refusal }
import ./route { ReaderId, Route, StopId }

pub table Deed | label: Str {
  returned     | "Returned"
  handed_over  | "Handed over"
  lent         | "Lent"
}

// This has its own copy of the names, so that it still reads well if a book is struck off.
pub data Exchange {
  stop: StopId?,
  deed: Deed,
  barcode: Barcode,
  book: Book,
  reader: Text,
  reader_id: ReaderId? = none,
}

// The id follows a reader who's renamed. An earlier page saved only the name.
pub fn Exchange.is_with(self, id: ReaderId, route: Route) -> Bool {
  if @reader_id is some(known) { known == id } else { route.readers.get(id)?.name == @reader }
}

pub data Logbook { van: Bookmobile, exchanges: List<Exchange> = [], is_sample: Bool = false }
pub Logbook is Json

fn Logbook.record(edit self, deed: Deed, barcode: Str, id: ReaderId) {
  book = @van.copies[barcode].book
  reader = @van.route.readers[id].name
  @exchanges.push(Exchange {
    stop: @van.route.current_stop(),
    deed,
    barcode,
    book,
    reader,
    reader_id: id,
  })
}

// The day's record has one more entry, for this book and reader at the stop where the van is.
spec fn Logbook.has_recorded(self, deed: Deed, barcode: Str, id: ReaderId, was: Logbook) -> Bool {
  @is_sample == was.is_sample
    and @exchanges
      == was.exchanges + [
        Exchange {
          stop: was.van.route.current_stop(),
          deed,
          barcode,
          book: was.van.copies[barcode].book,
          reader: was.van.route.readers[id].name,
          reader_id: id,
        },
      ]
}

pub fn Logbook.take_back(edit self, barcode: Str) {
  spec was = old self
  claim succeeds == was.van.is_out(barcode)
  claim if fails { identical(self, was) }
  claim if succeeds { @van.has_taken_back(barcode, was.van) }
  claim if succeeds {
    was.van.copies[barcode].place is :with_reader(loan)
      and @has_recorded(:returned, barcode, loan.reader, was)
  }

  item = copy (@van.copies.get(barcode) else fail Refusal.unknown_copy)
  :with_reader(loan) = item.place else fail Refusal.not_on_loan
  @van.take_back(barcode)
  @record(:returned, barcode, loan.reader)
}

pub fn Logbook.hand_over(edit self, ticket: Ticket) {
  spec was = old self
  claim succeeds == was.van.can_hand_over(ticket)
  claim if fails { identical(self, was) }
  claim if succeeds { @van.has_handed_over(ticket, was.van) }
  claim if succeeds {
    wish = was.van.line[ticket]
    wish.set_aside is some(barcode) and @has_recorded(:handed_over, barcode, wish.reader, was)
  }

  reader = @van.line.get(ticket)?.reader else fail Refusal.unknown_reservation
  barcode = @van.hand_over(ticket)
  @record(:handed_over, barcode, reader)
}

pub fn Logbook.lend(edit self, barcode: Str, reader: ReaderId) {
  spec was = old self
  claim succeeds == was.van.can_lend(barcode, reader)
  claim if fails { identical(self, was) }
  claim if succeeds { @van.has_lent(barcode, reader, was.van) }
  claim if succeeds { @has_recorded(:lent, barcode, reader, was) }

  @van.lend(barcode, reader)
  @record(:lent, barcode, reader)
}

// An entry with this barcode and another book is about a copy that has since been struck off.
pub fn Logbook.correct_copy(edit self, barcode: Str, book: Book) {
  spec was = old self
  claim succeeds == was.van.copies.has(barcode)
  claim if fails { identical(self, was) } else { @van.has_corrected(barcode, book, was.van) }
  claim if succeeds and was.van.copies[barcode].book == book { self == was }

  // That copy's entries have the correction, and each entry still counts in the day's figures.
  claim if succeeds {
    @exchanges.size == was.exchanges.size and every at, done in was.exchanges {
      is_of_copy = done.barcode == barcode and done.book == was.van.copies[barcode].book
      @exchanges[at] == if is_of_copy { Exchange { ..done, book } } else { done }
    }
  }

  mistaken = copy (@van.copies.get(barcode)?.book else fail Refusal.unknown_copy)
  @van.correct_copy(barcode, book)
  @exchanges = @exchanges.map(done => if done.barcode == barcode and done.book == mistaken {
    Exchange { ..done, book }
  } else {
    done
  })
}

// Returns the readers who have been handed or lent a book today.
fn Logbook.borrowers(self) -> List<ReaderId> {
  claim every id, _ in @van.route.readers {
    result.has(id)
      == any done in @exchanges { done.deed != :returned and done.is_with(id, @van.route) }
  }

  @van.route.readers.keys()
    .filter(id => @exchanges.any(done => done.deed != :returned and done.is_with(id, @van.route)))
}

pub fn Logbook.leave_stop(edit self, stop: StopId) {
  spec was = old self
  claim succeeds == was.van.route.can_close(stop)
  claim if fails { identical(self, was) } else { @van.has_left(stop, was.borrowers(), was.van) }
  claim identical(@exchanges, was.exchanges)

  @van.leave_stop(stop, @borrowers())
}

pub fn Logbook.start_next_run(edit self) {
  spec was = old self
  claim succeeds == (not was.van.route.stops.is_empty() and was.van.route.current_stop() is none)
  claim if fails { identical(self, was) } else { @exchanges.is_empty() }
  claim identical(@van.copies, was.van.copies)

  // Readers whose date has come are back, and only they may gain a copy.
  claim if succeeds {
    @van.has_served_in_turn(was.van) and every id, absence in was.van.away {
      is_back = absence.until is some(day) and day <= @van.route.today
      @van.away.get(id) == if is_back { none } else { some(absence) }
    }
  }

  claim every ticket, wish in was.van.line {
    was.van.away.has(wish.reader) or @van.line.get(ticket) == wish
  }

  claim identical(@van.route.stops, was.van.route.stops)
  claim if succeeds {
    @van.route.current_stop() is not none
      and every _, stop in @van.route.stops { stop.next_visit >= @van.route.today }
  }

  @van.change_route(it => it.start_next_run())
  @van.mark_back(@van.away.keys().filter(id => @van.away[id].is_over_by(@van.route.today)))
  @exchanges.clear()
}

// A later stop may be given the same id, so the day's record has to let go of it.
pub fn Logbook.remove_stop(edit self, id: StopId) {
  spec was = old self
  claim if fails { identical(self, was) }
  claim if succeeds {
    not @van.route.stops.has(id) and every done in @exchanges { done.stop != id }
  }

  // Each entry still counts in the day's figures.
  claim @exchanges.size == was.exchanges.size and every at, done in was.exchanges {
    @exchanges[at] == done
      or (done.stop == id and @exchanges[at] == Exchange { ..done, stop: none })
  }

  @van.change_route(it => it.remove_stop(id))
  @exchanges =
    @exchanges.map(done => if done.stop == id { Exchange { ..done, stop: none } } else { done })
}

// The same goes for a reader's id.
pub fn Logbook.remove_reader(edit self, id: ReaderId) {
  spec was = old self
  claim if fails { identical(self, was) }
  claim if succeeds {
    not @van.route.readers.has(id) and every done in @exchanges { done.reader_id != id }
  }

  claim @exchanges.size == was.exchanges.size and every at, done in was.exchanges {
    @exchanges[at] == done
      or (done.reader_id == id and @exchanges[at] == Exchange { ..done, reader_id: none })
  }

  @van.change_route(it => it.remove_reader(id))
  @exchanges = @exchanges.map(done => if done.reader_id == id {
    Exchange { ..done, reader_id: none }
  } else {
    done
  })
}

pub fn Logbook.tally(self, deed: Deed) -> Int { @exchanges.count(done => done.deed == deed) }
