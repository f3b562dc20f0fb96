// Drawn days, after each step of which every row that a sheet could have is tried.
import random
import ./bookmobile { Bookmobile, Loan }
import ./entry { ReaderDetails }
import ./fixtures { january, valley }
import ./line { Book }
import ./sheets

const books = [
  Book { title: "Emma", author: "Jane Austen" },
  Book { title: "Emma", author: "Tennant" },
]

// A person is the same one after a change of name, or after being removed and added again.
data Row { person: Int, book: Int, day: Int }

data Days {
  van: Bookmobile,
  names: List<Text> = ["Fay", "Gil"],
  names_ever: List<List<Text>> = [["Fay"], ["Gil"]],
  ended: List<Row> = [],
}

fn Days.rows_in_line(self) -> List<Row> {
  @van.line.map((_, wish) => Row {
    person: @names.find(@van.route.readers[wish.reader].name) else panic("only they reserve"),
    book: books.find(wish.book) else panic("there are no others"),
    day: wish.since.day,
  })
}

fn Days.take_step(edit self, edit chance: random.Rng) {
  (person, book) = (chance.below(2), chance.below(2))
  details = ReaderDetails { name: @names[person], home: "Ford" }
  id = entry.find_reader(@van.route, details.name) catch _ {
    return entry.save_reader(edit @van, none, details)
  }

  ticket = @van.line.keys().first_where(it => @van.line[it].reader == id) else 0
  match chance.below(11) {
    0 | 1 => _ = @van.reserve(id, books[book], january(1 + chance.below(2)))
    2 => @van.cancel(ticket)
    3 => _ = @van.hand_over(ticket)
    4 => if @van.copies.has("{book}") {
      @van.take_back("{book}")
    } else {
      @van.add_copy("{book}", books[book])
    }
    5 => @van.remove_copy("{book}")
    6 => @van.add_copy("{book}", books[book], loan: Loan { reader: id, due: january(8) })
    7 => {
      // The new name may be one that they've had before.
      @names[person] = "{@names_ever[person][0]} {chance.below(4)}"
      @names_ever[person].push(@names[person])
      entry.save_reader(edit @van, id, ReaderDetails { ..details, name: @names[person] })
    }
    8 => @van.correct_copy("{book}", books[chance.below(2)])
    // The next reader to be added may get this one's id.
    else => @van.change_route(it => it.remove_reader(id))
  }
}

// The row has any name that its reader has had, which may have been loaded as another reader.
fn Days.expect_answer(self, row: Row, edit chance: random.Rng) {
  (names, book) = (@names_ever[row.person], books[row.book])
  name = names[chance.below(names.size)].upper_ascii()
  var van = copy @van
  if chance.below(2) == 0 {
    _ = sheets.load(edit van, :readers, "reader,stop\n{name},Ford", january(8))
  }

  has_author = chance.below(2) == 0
  surname_first = book.author.words().list().reversed().join(", ")
  author = if has_author { surname_first } else { ["", "\u{a0}"][chance.below(2)] }
  cells = "{name},{book.title.lower_ascii()},\"{author}\",{january(row.day)}"
  before = copy van
  report = sheets.load(edit van, :reservations, "reader,title,author,reserved\n{cells}", january(8))
  is_over = report.skipped.any(it => it.reason.contains("is over"))
  expect is_over
    == (@ended.has(row) or (not has_author and @ended.has(Row { ..row, book: 1 - row.book })))
  if is_over { expect van == before }
}

test "a sheet skips a row as over just when its reservation has ended" (seed: Int) {
  var chance = random.new(seed), days = Days { van: Bookmobile(valley()) }
  for _ in 0..40 {
    before = days.rows_in_line()
    days.take_step(edit chance) catch _ { continue }
    after = days.rows_in_line()
    days.ended += before.filter(row => not after.has(row))
    for at in 0..8 {
      days.expect_answer(Row { person: at % 2, book: at / 2 % 2, day: 1 + at / 4 }, edit chance)
    }
  }
}
