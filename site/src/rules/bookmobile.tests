import ./fixtures { ann, bo, cy, di, ed, ford, january, lake, mill, ridge, valley }

const emma = Book { title: "Emma" }
const dune = Book { title: "Dune" }

test "a reservation takes a spare copy of its own book, if there is one" {
  var van = Bookmobile(valley())
  van.add_copy("D1", dune)
  van.add_copy("E1", emma, loan: Loan { reader: ed, due: january(8) })
  van.add_copy("E2", emma)
  first = van.reserve(ann, emma, january(1))
  second = van.reserve(bo, emma, january(2))
  expect van.line[first].set_aside == "E2" and van.line[second].set_aside is none
  expect van.reserve(ann, emma, january(3)) fails Refusal.already_reserved
  expect van.add_copy("E1", dune) fails Refusal.barcode_taken
}

test "a canceled reservation's copy passes to the next in line" {
  var van = Bookmobile(valley())
  later = van.reserve(ann, emma, january(5))
  earlier = van.reserve(bo, emma, january(2))
  van.add_copy("E1", emma)
  expect van.ticket_for("E1") == earlier
  van.cancel(earlier)
  expect van.ticket_for("E1") == later
  expect van.cancel(earlier) fails Refusal.unknown_reservation
}

test "a reader whose copy is lost gets a spare, or keeps waiting from the same date" {
  var van = Bookmobile(valley())
  van.add_copy("E1", emma)
  van.add_copy("E2", emma)
  ticket = van.reserve(ann, emma, january(1))
  van.remove_copy("E1")
  expect van.line[ticket].set_aside == "E2"
  van.remove_copy("E2")
  expect van.line[ticket] == Reservation { reader: ann, book: emma, since: january(1) }
}

// Ed has the only copy of Emma. Each reader has waited for it since the given day of January.
fn waiting_for_emma(waiting: [(ReaderId, Int)]) -> Bookmobile {
  var van = Bookmobile(valley())
  van.add_copy("E1", emma, loan: Loan { reader: ed, due: january(8) })
  for (reader, day) in waiting { _ = van.reserve(reader, emma, january(day)) }
  van
}

fn kept_for(van: Bookmobile, barcode: Str) -> ReaderId? {
  van.line[try van.ticket_for(barcode)].reader
}

test "a return goes to the longest wait, and not to the nearest stop or the first entered" {
  var van = waiting_for_emma([(ann, 5), (bo, 2)])
  van.take_back("E1")
  expect kept_for(van, "E1") == bo and van.copies["E1"].place == :crate(mill)
  expect van.take_back("E1") fails Refusal.not_on_loan
}

test "a tie goes to the reservation that was entered first" {
  var van = waiting_for_emma([(di, 1), (cy, 2), (ann, 2), (bo, 2)])
  van.cancel(1)
  van.take_back("E1")
  expect kept_for(van, "E1") == cy
}

test "a return passes over a reader whom the van has left behind" {
  var van = waiting_for_emma([(ann, 1), (bo, 7)])
  van.change_route(it => it.close_stop(ford, :served))
  van.take_back("E1")
  expect kept_for(van, "E1") == bo
  van.cancel(2)
  expect kept_for(van, "E1") == ann
}

type Freed = returned | added | canceled

test "a copy goes to the same reader however it comes free" {
  var van = waiting_for_emma([(cy, 6)])
  van.add_copy("E2", emma)
  for (reader, day) in [(ann, 1), (di, 4), (bo, 3)] { _ = van.reserve(reader, emma, january(day)) }
  van.change_route(it => it.close_stop(ford, :served))
  match each(Freed.returned, :added, :canceled) {
    :returned => van.take_back("E1")
    :added => van.add_copy("E3", emma)
    :canceled => van.cancel(1)
  }

  served = van.line.values().filter(wish => wish.reader != cy and wish.set_aside is not none)
  expect served.map(wish => wish.reader) == [bo]
}

test "a return that nobody wants is shelved, and can be lent" {
  var van = waiting_for_emma([])
  _ = van.reserve(bo, dune, january(1))
  van.take_back("E1")
  expect van.copies["E1"].place == :shelves
  van.lend("E1", ann)
  expect van.copies["E1"].place == :with_reader(Loan { reader: ann, due: january(22) })
  expect van.lend("E1", bo) fails Refusal.on_loan
}

test "a copy that's set aside goes to its reader alone, and only once" {
  var van = waiting_for_emma([(bo, 1)])
  expect van.hand_over(1) fails Refusal.no_copy_ready
  van.take_back("E1")
  expect van.lend("E1", ann) fails Refusal.set_aside
  expect van.hand_over(1) == "E1"
  expect van.copies["E1"].place == :with_reader(Loan { reader: bo, due: january(22) })
  expect van.hand_over(1) fails Refusal.unknown_reservation
}

test "a missed stop's books belong at alternates, or stay for the next visit" {
  var van = Bookmobile(valley())
  barcodes = ["E1", "E2", "E3"]
  for at, reader in [bo, cy, di] {
    van.add_copy(barcodes[at], emma)
    _ = van.reserve(reader, emma, january(1))
    van.repack(barcodes[at])
  }

  van.change_route(it => it.close_stop(ford, :served))
  van.miss_stop(mill)
  expect barcodes.all(barcode => van.copies[barcode].place == :crate(mill))
  expect barcodes.map(barcode => van.proper_place(barcode))
    == [:crate(ridge), :crate(mill), :crate(lake)]
}

test "a reader who was missed is still first when the van comes again" {
  var van = waiting_for_emma([(ann, 1), (bo, 2)])
  van.miss_stop(ford)
  for stop in [mill, ridge] { van.change_route(it => it.close_stop(stop, :served)) }
  van.change_route(it => it.start_next_run())
  van.miss_stop(lake)
  van.change_route(it => it.start_next_run())
  van.take_back("E1")
  expect kept_for(van, "E1") == ann
}

test "a reader with a loan or a reservation can't be removed" {
  var van = waiting_for_emma([(ann, 1)])
  expect van.change_route(it => it.remove_reader(ann)) fails Refusal.reader_in_use
  expect van.change_route(it => it.remove_reader(ed)) fails Refusal.reader_in_use
  van.change_route(it => it.remove_reader(bo))
  expect not van.route.readers.has(bo)
}

test "a stop can't be removed until its crate is empty" {
  var van = waiting_for_emma([(ann, 1)])
  van.take_back("E1")
  van.cancel(1)
  for reader in [ann, cy] { van.change_route(it => it.remove_reader(reader)) }
  expect van.change_route(it => it.remove_stop(ford)) fails Refusal.stop_in_use
  van.repack("E1")
  van.change_route(it => it.remove_stop(ford))
}

test "an away reader's copy passes on, and their reservation waits with its date" {
  var van = waiting_for_emma([(ann, 1), (bo, 2)])
  van.take_back("E1")
  van.mark_away(ann, none)
  expect kept_for(van, "E1") == bo and van.copies["E1"].place == :crate(ford)
  expect van.line[1] == Reservation { reader: ann, book: emma, since: january(1) }
}

test "a copy that only away readers want is a spare, which can't be lent to them" {
  var van = waiting_for_emma([(ann, 1)])
  for reader in [ann, bo] { van.mark_away(reader, none) }
  van.take_back("E1")
  _ = van.reserve(bo, emma, january(2))
  expect van.ticket_for("E1") is none and van.copies["E1"].place == :shelves
  expect van.lend("E1", ann) fails Refusal.reader_away
  van.lend("E1", cy)
}

test "an absence ends after the run's day, and its date can be changed" {
  var van = Bookmobile(valley())
  expect van.mark_away(ann, january(each(7, 8))) fails Refusal.away_too_briefly
  for until in [some(january(9)), none, january(20)] {
    van.mark_away(ann, until)
    expect van.away[ann].until == until
  }
}

test "a new reader doesn't inherit the absence of one who was removed" {
  var van = Bookmobile(valley())
  van.mark_away(ed, none)
  van.change_route(it => it.remove_reader(ed))
  expect van.route.unused_reader_id() == ed and van.away.is_empty()
}

test "readers who come back share the spares in turn, and take nobody's copy" {
  var van = waiting_for_emma([(ann, 1), (bo, 2), (cy, 3), (di, 4)])
  for reader in [ann, bo, cy] { van.mark_away(reader, none) }
  van.take_back("E1")
  van.add_copy("E2", emma)
  van.change_route(it => it.close_stop(ford, :served))
  van.mark_back([ann, cy, bo])
  expect kept_for(van, "E1") == di and kept_for(van, "E2") == bo
  expect van.copies["E2"].place == :shelves and van.proper_place("E2") == :crate(mill)
}
