import ./fixtures { ann, january, lake, mill, valley }

test "names match whatever their case and spacing" {
  var van = Bookmobile(valley()), titles = Catalog(van)
  add_copy(edit van, edit titles, " e1 ", Book { title: "Émile", author: "Rousseau" })
  ticket =
    add_reservation(edit van, edit titles, " ANN", Book { title: "émile " }, january(1), january(8))
  expect van.line[ticket].reader == ann and van.line[ticket].set_aside == "E1"
  expect add_copy(edit van, edit titles, "E1", Book { title: "Émile" }) fails Refusal.barcode_taken
}

test "two books with one title are told apart by their authors" {
  var van = Bookmobile(valley()), titles = Catalog(van)
  add_copy(edit van, edit titles, "1", Book { title: "Poems", author: "Frost" })
  add_copy(edit van, edit titles, "2", Book { title: "Poems", author: "Bishop" })
  expect add_reservation(
    edit van,
    edit titles,
    "Ann",
    Book { title: "Poems" },
    january(1),
    january(8),
  ) fails Refusal.several_authors("Poems")
  bishop = Book { title: "poems", author: "bishop" }
  ticket = add_reservation(edit van, edit titles, "Ann", bishop, january(8), january(8))
  expect van.line[ticket].set_aside == "2"
}

test "blank, unknown and future entries are refused" {
  var van = Bookmobile(valley()), titles = Catalog(van)
  emma = Book { title: "Emma" }
  expect add_copy(edit van, edit titles, " ", emma) fails Refusal.blank("barcode")
  expect add_copy(edit van, edit titles, "1", Book { title: "" }) fails Refusal.blank("title")
  expect add_reservation(
    edit van,
    edit titles,
    "Zed",
    emma,
    january(1),
    january(8),
  ) fails Refusal.no_reader_named("Zed")
  expect add_reservation(
    edit van,
    edit titles,
    "Ann",
    emma,
    january(9),
    january(8),
  ) fails Refusal.reserved_in_the_future
  expect add_copy(edit van, edit titles, "1", emma) fails Refusal.needs_author("Emma")
  expect van == Bookmobile(valley())
}

test "a stop or a reader can keep their name, but can't take another's" {
  var van = Bookmobile(valley())
  save_stop(edit van, mill, "Mill", "By the wheel", january(8))
  expect van.route.stops[mill].note == "By the wheel"
  expect save_stop(edit van, none, "mill", "", january(8)) fails Refusal.name_taken("mill")

  moved = ReaderDetails { name: "Ann", home: "mill", alternate: "lake" }
  save_reader(edit van, ann, moved)
  expect van.route.readers[ann] == Reader { name: "Ann", home: mill, alternate: lake }
  expect save_reader(edit van, none, moved) fails Refusal.name_taken("Ann")
  expect save_reader(edit van, ann, ReaderDetails {
    ..moved,
    alternate: "Mill",
  }) fails Refusal.alternate_is_home
}

const frost = Book { title: "Poems", author: "Robert Frost" }
const namesake = Book { title: "Poems", author: "Elizabeth Bishop" }

// Each copy's barcode is its place in the list.
fn stocked_with(books: [Book]) -> Logbook {
  var van = Bookmobile(valley())
  for at, book in books { van.add_copy("{at}", book) }

  Logbook { van }
}

// Returns what the first copy becomes.
fn corrected(take log: Logbook, title: Str, author: Str) -> Book {
  correct_copy(edit log, "0", copy log.van.copies["0"].book, Book { title, author })
  log.van.copies["0"].book
}

test "a correction is saved as typed, unless another copy or a reservation has that book" {
  var log = stocked_with([frost])
  expect corrected(log, " POEMS ", "Frost, Robert ")
    == Book { title: "POEMS", author: "Frost, Robert" }
  if each(true, false) {
    log.van.add_copy("1", frost)
  } else {
    _ = log.van.reserve(ann, frost, january(1))
  }

  expect corrected(log, " POEMS ", "Frost, Robert ") == frost
}

test "a correction's blank author has to come from just one book, and not from the copy itself" {
  expect corrected(stocked_with([frost]), "Poems", " ") fails Refusal.needs_author("Poems")
  expect corrected(stocked_with([frost, namesake]), "poems", "") == namesake
  expect corrected(
    stocked_with([frost, namesake, frost]),
    "Poems",
    "",
  ) fails Refusal.several_authors("Poems")
  expect corrected(stocked_with([frost]), " ", "Robert Frost") fails Refusal.blank("title")
}

test "saving what's there changes nothing, even where two spellings were saved apart" {
  log = stocked_with([frost, Book { ..frost, author: "Frost, Robert" }])
  expect corrected(log, "Poems", "Robert Frost") == frost
}

test "a correction is refused if the copy has gone, or isn't the book that was shown" {
  var log = stocked_with([frost])
  typed = each(frost, namesake)
  expect correct_copy(edit log, "0", namesake, typed) fails Refusal.changed_elsewhere
  expect correct_copy(edit log, "1", frost, typed) fails Refusal.struck_off
  expect log == stocked_with([frost])
}
