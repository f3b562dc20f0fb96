// The van together with a record of today's run. This is the value that the page saves.
import json { Json }
import ./bookmobile { Bookmobile }
import ./line { Barcode, Book, Ticket }
import ./refusal { Refusal }
import ./route { ReaderId, StopId }

pub table Deed | label: Str {
  returned     | "Returned"
  handed_over  | "Handed over"
  lent         | "Lent"
}

// This has its own copy of the names, so that it still reads well if a book is struck off.
pub data Exchange { stop: StopId?, deed: Deed, barcode: Barcode, book: Book, reader: Text }

pub data Logbook { van: Bookmobile, exchanges: List<Exchange> = [], is_sample: Bool = false }
pub Logbook is Json

fn Logbook.record(edit self, deed: Deed, barcode: Str, id: ReaderId) {
  book = @van.copies[barcode].book
  reader = @van.route.readers[id].name
  @exchanges.push(Exchange { stop: @van.route.current_stop(), deed, barcode, book, reader })
}

pub fn Logbook.take_back(edit self, barcode: Str) {
  item = copy (@van.copies.get(barcode) else fail Refusal.unknown_copy)
  :with_reader(loan) = item.place else fail Refusal.not_on_loan
  @van.take_back(barcode)
  @record(:returned, barcode, loan.reader)
}

pub fn Logbook.hand_over(edit self, ticket: Ticket) {
  reader = @van.line.get(ticket)?.reader else fail Refusal.unknown_reservation
  barcode = @van.hand_over(ticket)
  @record(:handed_over, barcode, reader)
}

pub fn Logbook.lend(edit self, barcode: Str, reader: ReaderId) {
  @van.lend(barcode, reader)
  @record(:lent, barcode, reader)
}

pub fn Logbook.start_next_run(edit self) {
  @van.change_route(it => it.start_next_run())
  @exchanges.clear()
}

pub fn Logbook.tally(self, deed: Deed) -> Int { @exchanges.count(done => done.deed == deed) }
