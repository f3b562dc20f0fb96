import ./bookmobile { Loan }
import ./entry
import ./fixtures { ed, january, valley }

// Ed brings back one book, and Bo, who's ahead, has reserved the other.
fn goes_to_bo(returned: Book, reserved: Book) -> Bool {
  var van = Bookmobile(valley()), titles = Catalog(van)
  entry.add_copy(edit van, edit titles, "1", returned, loan: Loan { reader: ed, due: january(8) })
  titles = Catalog(van)
  ticket = entry.add_reservation(edit van, edit titles, "Bo", reserved, january(1), january(8))
  van.take_back("1")
  van.ticket_for("1") == ticket
}

test "a return finds a reader whose reservation was typed on another keyboard" {
  (title, author) = each(
    ("Charlotte’s Web", "E. B. White"),
    ("Charlotte's  Web", "E. B. White"),
    ("Charlotte's Web", "E.B. White"),
  )
  expect goes_to_bo(
    Book { title: "Charlotte's Web", author: "E. B. White" },
    Book { title, author },
  )
}
