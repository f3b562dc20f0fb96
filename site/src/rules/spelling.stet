// When two ways of writing a name or a book mean the same one.
import unicode
import ./line { Book }

pub fn is_same_name(a: Str, b: Str) -> Bool { unicode.name_key(a) == unicode.name_key(b) }

// Keyboards and lists differ in their quotes, dashes, periods and spaces. Any other mark counts,
// since it may be all that tells two books apart, as with C++ and C#.
pub fn match_key(name: Str) -> Text {
  var plain = ""
  for char in unicode.name_key(name).chars {
    plain.push_char(match char {
      '‘' | '’' | 'ʼ' => '\''
      '“' | '”' | '„' => '"'
      '‐'..='—' => '-'
      '.' | '…' => ' '
      else => char
    })
  }

  unicode.words(plain).join(" ")
}

pub fn is_same_book(a: Book, b: Book) -> Bool {
  match_key(a.title) == match_key(b.title) and match_key(a.author) == match_key(b.author)
}
