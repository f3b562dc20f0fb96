// When two ways of writing a name or a book mean the same one.
import unicode
import ./line { Book }

pub fn is_same_name(a: Str, b: Str) -> Bool { unicode.name_key(a) == unicode.name_key(b) }

// Keyboards and lists differ in their quotes, dashes, periods and spaces. Any other mark counts,
// since it may be all that tells two books apart, as with C++ and C#.
fn plain_words(name: Str) -> List<Text> {
  var plain = ""
  for char in unicode.name_key(name).chars {
    plain.push_char(match char {
      '‘' | '’' | 'ʼ' => '\''
      '“' | '”' | '„' => '"'
      '‐'..='—' => '-'
      '.' | '…' => ' '
      else => char
    })
  }

  unicode.words(plain).map(word => Text(word))
}

pub fn title_key(title: Str) -> Text { plain_words(title).join(" ") }

// A library's lists put the surname first.
pub fn author_key(author: Str) -> Text { plain_words(author.replace(",", " ")).sorted().join(" ") }

pub fn is_same_book(a: Book, b: Book) -> Bool {
  title_key(a.title) == title_key(b.title) and author_key(a.author) == author_key(b.author)
}
