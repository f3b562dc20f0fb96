import ./fixtures { ann, bo, ed, january, valley }

const emma = Book { title: "Emma" }
const dune = Book { title: "Dune" }

test "a reservation takes a spare copy of its own book, if there is one" {
  var van = Bookmobile(valley())
  van.add_copy("D1", dune)
  van.add_copy("E1", emma, loan: Loan { reader: ed, due: january(8) })
  van.add_copy("E2", emma)
  first = van.reserve(ann, emma, january(1))
  second = van.reserve(bo, emma, january(2))
  expect van.line[first].set_aside == "E2" and van.line[second].set_aside is none
  expect van.reserve(ann, emma, january(3)) fails Refusal.already_reserved
  expect van.add_copy("E1", dune) fails Refusal.barcode_taken
}

test "a canceled reservation's copy passes to the next in line" {
  var van = Bookmobile(valley())
  later = van.reserve(ann, emma, january(5))
  earlier = van.reserve(bo, emma, january(2))
  van.add_copy("E1", emma)
  expect van.ticket_for("E1") == earlier
  van.cancel(earlier)
  expect van.ticket_for("E1") == later
  expect van.cancel(earlier) fails Refusal.unknown_reservation
}

test "a reader whose copy is lost gets a spare, or keeps waiting from the same date" {
  var van = Bookmobile(valley())
  van.add_copy("E1", emma)
  van.add_copy("E2", emma)
  ticket = van.reserve(ann, emma, january(1))
  van.remove_copy("E1")
  expect van.line[ticket].set_aside == "E2"
  van.remove_copy("E2")
  expect van.line[ticket] == Reservation { reader: ann, book: emma, since: january(1) }
}
