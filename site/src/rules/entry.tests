import ./fixtures { ann, january, lake, mill, valley }

test "names match whatever their case and spacing" {
  var van = Bookmobile(valley()), titles = Catalog(van)
  add_copy(edit van, edit titles, " e1 ", Book { title: "Émile", author: "Rousseau" })
  ticket =
    add_reservation(edit van, edit titles, " ANN", Book { title: "émile " }, january(1), january(8))
  expect van.line[ticket].reader == ann and van.line[ticket].set_aside == "E1"
  expect add_copy(edit van, edit titles, "E1", Book { title: "Émile" }) fails Refusal.barcode_taken
}

test "two books with one title are told apart by their authors" {
  var van = Bookmobile(valley()), titles = Catalog(van)
  add_copy(edit van, edit titles, "1", Book { title: "Poems", author: "Frost" })
  add_copy(edit van, edit titles, "2", Book { title: "Poems", author: "Bishop" })
  expect add_reservation(
    edit van,
    edit titles,
    "Ann",
    Book { title: "Poems" },
    january(1),
    january(8),
  ) fails Refusal.several_authors("Poems")
  bishop = Book { title: "poems", author: "bishop" }
  ticket = add_reservation(edit van, edit titles, "Ann", bishop, january(8), january(8))
  expect van.line[ticket].set_aside == "2"
}

test "blank, unknown and future entries are refused" {
  var van = Bookmobile(valley()), titles = Catalog(van)
  emma = Book { title: "Emma" }
  expect add_copy(edit van, edit titles, " ", emma) fails Refusal.blank("barcode")
  expect add_copy(edit van, edit titles, "1", Book { title: "" }) fails Refusal.blank("title")
  expect add_reservation(
    edit van,
    edit titles,
    "Zed",
    emma,
    january(1),
    january(8),
  ) fails Refusal.no_reader_named("Zed")
  expect add_reservation(
    edit van,
    edit titles,
    "Ann",
    emma,
    january(9),
    january(8),
  ) fails Refusal.reserved_in_the_future
  expect add_copy(edit van, edit titles, "1", emma) fails Refusal.needs_author("Emma")
  expect van == Bookmobile(valley())
}

test "a stop or a reader can keep their name, but can't take another's" {
  var van = Bookmobile(valley())
  save_stop(edit van, mill, "Mill", "By the wheel", january(8))
  expect van.route.stops[mill].note == "By the wheel"
  expect save_stop(edit van, none, "mill", "", january(8)) fails Refusal.name_taken("mill")

  moved = ReaderDetails { name: "Ann", home: "mill", alternate: "lake" }
  save_reader(edit van, ann, moved)
  expect van.route.readers[ann] == Reader { name: "Ann", home: mill, alternate: lake }
  expect save_reader(edit van, none, moved) fails Refusal.name_taken("Ann")
  expect save_reader(edit van, ann, ReaderDetails {
    ..moved,
    alternate: "Mill",
  }) fails Refusal.alternate_is_home
}
