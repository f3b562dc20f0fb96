// A returned copy only finds its readers if they're waiting for the very same Book. So each title
// that's entered is looked up here, and keeps its first spelling.
import unicode
import ./bookmobile { Bookmobile }
import ./line { Book }
import ./refusal { Refusal }
import ./spelling { author_key, title_key }

// `without` is the barcode of a copy to leave out.
pub fn known_books(van: Bookmobile, without: Str? = none) -> List<Book> {
  var seen = Set<Book>()
  stocked = van.copies.keys().filter(barcode => barcode != without)
  books = stocked.map(barcode => van.copies[barcode].book) + van.line.map((_, wish) => wish.book)
  books.filter(book => seen.add(book))
}

// One of these serves a whole sheet, so that a row's lookup doesn't search every book.
pub type Catalog { by_title: Map<Text, List<Book>>, added: Set<Book> = Set() }

pub fn Catalog.new(van: Bookmobile, without: Str? = none) -> Catalog {
  var by_title = Map<Text, List<Book>>()
  for book in known_books(van, without: without) {
    by_title.get_or_insert(title_key(book.title), []).push(book)
  }

  Catalog { by_title }
}

// The author may be left blank if just one known book has the title.
pub fn Catalog.find_or_add(edit self, typed: Book) -> Book {
  book = Book { title: unicode.trim(typed.title), author: unicode.trim(typed.author) }
  if book.title.is_empty() { fail Refusal.blank("title") }
  edit namesakes = @by_title.get_or_insert(title_key(book.title), [])
  if book.author.is_empty() {
    if namesakes.size > 1 { fail Refusal.several_authors(book.title) }
    return namesakes.first() else fail Refusal.needs_author(book.title)
  }

  author = author_key(book.author)
  if namesakes.first_where(other => author_key(other.author) == author) is some(known) {
    return known
  }

  namesakes.push(book)
  @added.add(book)
  book
}

pub fn Catalog.sole_author(self, title: Str) -> Text? {
  namesakes = try @by_title.get(title_key(title))
  if namesakes.size == 1 { namesakes[0].author } else { none }
}

// If `typed` was added here as a new book, returns those that had its title before it.
pub fn Catalog.earlier_namesakes(self, typed: Book) -> List<Book> {
  namesakes = @by_title.get(title_key(typed.title)) else return []
  author = author_key(typed.author)
  at = namesakes.find_where(other => author_key(other.author) == author) else return []
  if @added.has(namesakes[at]) { namesakes[..at] } else { [] }
}
