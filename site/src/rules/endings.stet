// The memory of reservations that have ended, which keeps an old sheet from bringing one back. An
// ending is remembered under every name that its reader has had, before or since. It goes by name,
// as a sheet does, since a reader who's removed and added again has another id, and their old one
// may go to someone else.
import time { Date }
import ./bookmobile { Bookmobile }
import ./catalog { Catalog }
import ./entry { Request }
import ./line { Book, Reservation }
import ./refusal { Refusal }
import ./route { Route }
import ./spelling { is_same_book, is_same_name, title_key }

pub data Ended { reader: Text, book: Book, since: Date }

// The reader who's called `current` was once called `former`.
pub data Renaming { former: Text, current: Text }

pub fn ending_of(wish: Reservation, route: Route) -> Ended {
  require route.readers.has(wish.reader)

  Ended { reader: route.readers[wish.reader].name, book: wish.book, since: wish.since }
}

// An old sheet may have any name that the reader has had.
pub fn remember(edit ended: Set<Ended>, over: Ended, renamings: Set<Renaming>) {
  claim ended.has(over) and ended.has_all(old ended)
  claim every past in renamings {
    if is_same_name(past.current, over.reader) { ended.has(Ended { ..over, reader: past.former }) }
  }

  ended.add(over)
  own = renamings.filter(past => is_same_name(past.current, over.reader))
  ended.extend(own.map(past => Ended { ..over, reader: past.former }))
}

// A later sheet may have either name for a reader who's been renamed, so their endings are kept
// under both.
pub fn follow_renamings(
  edit ended: Set<Ended>,
  edit renamings: Set<Renaming>,
  was: Route,
  now: Route,
) {
  renamed = changed_names(was, now)
  ended.extend(under_new_names(ended, renamed))
  renamings = followed_by(renamings, renamed)
}

fn changed_names(was: Route, now: Route) -> List<Renaming> {
  claim every id, reader in was.readers {
    if now.readers.get(id) is some(later) and later.name != reader.name {
      result.has(Renaming { former: reader.name, current: later.name })
    }
  }

  claim every it in result {
    any id, reader in was.readers {
      reader.name == it.former and now.readers.has(id) and now.readers[id].name != reader.name
    }
  }

  was.readers.keys()
    .filter(id => now.readers.has(id) and now.readers[id].name != was.readers[id].name)
    .map(id => Renaming { former: was.readers[id].name, current: now.readers[id].name })
}

// A reader's endings and their earlier names are both filed under the name that they have now.
trait Filed {
  name(self) -> Str
  under(self, name: Str) -> Self
}

Ended is Filed {
  fn name(self) -> Str { @reader }
  fn under(self, name: Str) -> Ended { Ended { ..self, reader: name } }
}

Renaming is Filed {
  fn name(self) -> Str { @current }
  fn under(self, name: Str) -> Renaming { Renaming { ..self, current: name } }
}

fn under_new_names<T: Filed + Key + Copy + Owned>(entries: Set<T>, renamed: [Renaming]) -> List<T> {
  claim every it in renamed {
    every filed in entries {
      if is_same_name(filed.name(), it.former) { result.has(filed.under(it.current)) }
    }
  }

  renamed.flat_map(it => {
    own = entries.filter(filed => is_same_name(filed.name(), it.former))
    own.map(filed => filed.under(it.current))
  })
}

// A reader's earlier names go with them, and none is left for whoever has their old name next.
fn followed_by(earlier: Set<Renaming>, renamed: [Renaming]) -> Set<Renaming> {
  claim every it in renamed {
    result.has(it) and every past in earlier {
      if is_same_name(past.current, it.former) {
        result.has(Renaming { ..past, current: it.current })
      }
    }
  }

  claim every past in earlier {
    result.has(past) or any it in renamed { is_same_name(past.current, it.former) }
  }

  var later = earlier.filter(past => not renamed.any(it => is_same_name(past.current, it.former)))
  later.extend(under_new_names(earlier, renamed))
  later.extend(renamed)
  later
}

// Reads a sheet's reservation as the form would, but refuses one that's over. It's read either way,
// since a row that's over still gives its author to the rows below it.
pub fn read_unless_over(
  van: Bookmobile,
  edit titles: Catalog,
  reader: Str,
  book: Book,
  since: Date,
  clock_date: Date,
) -> Request {
  claim if succeeds { has_not_ended(result, van) }

  request = entry.read_request(
    van.route,
    edit titles,
    reader,
    book,
    since,
    clock_date,
  ) catch refusal {
    // It may still be over, as when its reader or its book has since gone.
    refuse_if_over(van.ended, reader, book, since)
    fail refusal
  }

  // The author that a blank stands for now may not be the one that it stood for before.
  name = van.route.readers[request.reader].name
  refuse_if_over(van.ended, name, request.book, since, by_anyone: book.author.is_empty())
  request
}

fn refuse_if_over(
  ended: Set<Ended>,
  reader: Str,
  book: Book,
  since: Date,
  by_anyone: Bool = false,
) {
  is_over = ended.any(over => {
    over.since == since
      and is_same_name(over.reader, reader)
      and if by_anyone or book.author.is_empty() {
        title_key(over.book.title) == title_key(book.title)
      } else {
        is_same_book(over.book, book)
      }
  })

  if is_over { fail Refusal.reservation_over }
}

// A book with no author stands for any with its title.
spec fn Ended.is_of(self, reader: Str, book: Book, since: Date) -> Bool {
  @since == since
    and is_same_name(@reader, reader)
    and if book.author.is_empty() {
      title_key(@book.title) == title_key(book.title)
    } else {
      is_same_book(@book, book)
    }
}

pub spec fn has_not_ended(request: Request, van: Bookmobile) -> Bool {
  van.route.readers.has(request.reader) and every over in van.ended {
    not over.is_of(van.route.readers[request.reader].name, request.book, request.since)
  }
}

// Nobody has joined the line with the name, book and date of a reservation that had ended.
pub spec fn brings_none_back(van: Bookmobile, was: Bookmobile) -> Bool {
  every ticket, wish in van.line {
    was.line.has(ticket) or every over in was.ended {
      not over.is_of(van.route.readers[wish.reader].name, wish.book, wish.since)
    }
  }
}
