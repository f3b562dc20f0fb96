import random
import ./bookmobile { Loan }
import ./entry
import ./fixtures { ed, january, valley }

// Ed brings back one book, and Bo, who's ahead, has reserved the other.
fn goes_to_bo(returned: Book, reserved: Book) -> Bool {
  var van = Bookmobile(valley()), titles = Catalog(van)
  entry.add_copy(edit van, edit titles, "1", returned, loan: Loan { reader: ed, due: january(8) })
  titles = Catalog(van)
  ticket = entry.add_reservation(edit van, edit titles, "Bo", reserved, january(1), january(8))
  van.take_back("1")
  van.ticket_for("1") == ticket
}

test "a return finds a reader whose reservation was typed on another keyboard" {
  (title, author) = each(
    ("Charlotte’s Web", "E. B. White"),
    ("Charlotte's  Web", "E. B. White"),
    ("Charlotte's Web", "E.B. White"),
  )
  expect goes_to_bo(
    Book { title: "Charlotte's Web", author: "E. B. White" },
    Book { title, author },
  )
}

// Each list has the ways of typing one piece of a name.
const pieces: List<List<Text>> = [
  ["Web", "web", "WEB"],
  ["é", "e\u{301}", "É"],
  ["e"],
  ["'s", "’s", "‘s", "ʼs"],
  ["\"A\"", "“A”", "„A“"],
  ["1-2", "1–2", "1—2", "1‑2"],
  ["x y", "x  y", "x\u{a0}y", "x\ty", "x. y", "x.y", "x… y", "x... y"],
  ["xy"],
  ["C"],
  ["C++"],
  ["C#"],
]

fn spell(name: [Int], edit chance: random.Rng) -> Text {
  name.map(at => pieces[at][chance.below(pieces[at].size)]).join(" ")
}

fn spell_author(take name: List<Int>, edit chance: random.Rng) -> Text {
  chance.shuffle(edit name)
  name.map(at => spell([at], edit chance) + [" ", ",", ", ", " , "][chance.below(4)]).join("")
}

// The first two pieces of a name are its title, and the rest are its author.
test "a return finds its reader however the book was typed, and no other book's" (seed: Int) {
  var chance = random.new(seed)
  name = List.filled_by(5, _ => chance.below(pieces.size))
  var other = copy name
  match chance.below(8) {
    0..=2 => other[chance.below(5)] = chance.below(pieces.size)
    3 => other.swap(chance.below(5), chance.below(5))
    4 => other.push(name[4])
    else => {}
  }

  [returned, reserved] = [name, other].map(it => Book {
    title: spell(it[..2], edit chance),
    author: spell_author(it[2..], edit chance),
  }) else panic("there are two")

  is_same = name[..2] == other[..2] and name[2..].sorted() == other[2..].sorted()
  expect goes_to_bo(returned, reserved) == is_same
}

test "a comma still counts in a title" {
  book = Book { title: "Eats, Shoots and Leaves", author: "Truss" }
  expect not goes_to_bo(book, Book { ..book, title: "Eats Shoots and Leaves" })
}

test "where two spellings were saved apart, a new entry gets the one that has copies" {
  var van = Bookmobile(valley())
  stocked = Book { title: "Charlotte's Web", author: "White" }
  wanted = Book { ..stocked, title: "Charlotte’s Web" }
  _ = van.reserve(ed, wanted, january(1))
  van.add_copy("1", stocked)
  var titles = Catalog(van)
  expect titles.find_or_add(wanted) == stocked
}

test "where two spellings were saved apart, a reader's reservation counts under either" {
  var van = Bookmobile(valley())
  stocked = Book { title: "The Hobbit", author: "J. R. R. Tolkien" }
  wanted = Book { ..stocked, author: "Tolkien, J. R. R." }
  _ = van.reserve(ed, wanted, january(1))
  van.add_copy("1", stocked)
  var titles = Catalog(van)
  expect entry.add_reservation(
    edit van,
    edit titles,
    "Ed",
    wanted,
    january(1),
    january(8),
  ) fails Refusal.already_reserved
  expect van.lend("1", ed) fails Refusal.already_reserved
  entry.add_copy(edit van, edit titles, "2", wanted, loan: Loan { reader: ed, due: january(8) })
  expect van.line.is_empty() and van.copies["2"].book == stocked
  expect van.reserve(ed, wanted, january(2)) fails Refusal.already_borrowed
}
