// Drawn days, after each step of which every row that a sheet could have is tried.
import random
import ./bookmobile { Bookmobile, Loan }
import ./entry { ReaderDetails }
import ./fixtures { january, valley }
import ./line { Book }
import ./sheets

const books = [
  Book { title: "Emma", author: "Jane Austen" },
  Book { title: "Emma", author: "Tennant" },
]

// A person is the same one after a change of name, or after being removed and added again.
data Row { person: Int, book: Int, day: Int }
data Days { van: Bookmobile, names: List<Text> = ["Fay", "Gil"], ended: List<Row> = [] }

fn Days.rows_in_line(self) -> List<Row> {
  @van.line.map((_, wish) => Row {
    person: @names.find(@van.route.readers[wish.reader].name) else panic("only they reserve"),
    book: books.find(wish.book) else panic("there are no others"),
    day: wish.since.day,
  })
}

fn Days.take_step(edit self, edit chance: random.Rng) {
  (person, book) = (chance.below(2), chance.below(2))
  details = ReaderDetails { name: @names[person], home: "Ford" }
  id = entry.find_reader(@van.route, details.name) catch _ {
    return entry.save_reader(edit @van, none, details)
  }

  ticket = @van.line.keys().first_where(it => @van.line[it].reader == id) else 0
  match chance.below(10) {
    0 | 1 => _ = @van.reserve(id, books[book], january(1 + chance.below(2)))
    2 => @van.cancel(ticket)
    3 => _ = @van.hand_over(ticket)
    4 => if @van.copies.has("{book}") {
      @van.take_back("{book}")
    } else {
      @van.add_copy("{book}", books[book])
    }
    5 => @van.remove_copy("{book}")
    6 => @van.add_copy("{book}", books[book], loan: Loan { reader: id, due: january(8) })
    7 => {
      @names[person] += " Jr"
      entry.save_reader(edit @van, id, ReaderDetails { ..details, name: @names[person] })
    }
    // The next reader to be added may get this one's id.
    else => @van.change_route(it => it.remove_reader(id))
  }
}

fn Days.expect_answer(self, row: Row) {
  (name, book) = (@names[row.person].upper_ascii(), books[row.book])
  var van = copy @van
  cells = "{name},{book.title.lower_ascii()},\"{book.author.words().list().reversed().join(", ")}\",{january(row.day)}"
  report = sheets.load(edit van, :reservations, "reader,title,author,reserved\n{cells}", january(8))
  is_over = report.skipped.any(it => it.reason.contains("is over"))
  expect is_over == @ended.has(row)
  if is_over { expect van == @van }
}

test "a sheet skips a row as over just when its reservation has ended" (seed: Int) {
  var chance = random.new(seed), days = Days { van: Bookmobile(valley()) }
  for _ in 0..40 {
    before = days.rows_in_line()
    days.take_step(edit chance) catch _ { continue }
    after = days.rows_in_line()
    days.ended += before.filter(row => not after.has(row))
    for at in 0..8 {
      days.expect_answer(Row { person: at % 2, book: at / 2 % 2, day: 1 + at / 4 })
    }
  }
}
