// Everything that the page knows, and the rules that no change to it may break.
import json { Json }
import time { Date }
import ./endings { Ended, Renaming, ending_of, follow_renamings, remember }
import ./line {
  Absence, Away, Barcode, Book, Line, Reservation, Ticket, books_ready, goes_before, has_copy_ready,
  ready_for, has_no_repeats, is_next, keeps_place, next_in_line, same_places,
}
import ./refusal { Refusal }
import ./route { ReaderId, Route, StopId }
import ./spelling { is_same_book, is_same_name }

part absences, corrections, driving, lending, no_shows

pub data Loan { reader: ReaderId, due: Date }
pub type Place = shelves | crate(StopId) | with_reader(Loan)

// A copy has one field for its place, and crates keep no lists of their own. So there's no way to
// write down a copy that's in two places, or in none.
pub data BookCopy { book: Book, place: Place }

pub fn BookCopy.is_aboard(self) -> Bool { @place is not :with_reader(_) }

pub fn BookCopy.is_lent_to(self, reader: ReaderId) -> Bool {
  @place is :with_reader(loan) and loan.reader == reader
}

fn Place.exists_on(self, route: Route) -> Bool {
  match self {
    :shelves => true
    :crate(stop) => route.stops.has(stop)
    :with_reader(loan) => route.readers.has(loan.reader)
  }
}

// `last_chance` has the readers with a no-show against them. `last_no_show` has the day of each
// reader's latest, even if it has been cleared.
pub type Bookmobile {
  pub readonly route: Route,
  pub readonly copies: Map<Barcode, BookCopy> = Map(),
  pub readonly line: Line = Map(),
  next_ticket: Ticket = 1,
  pub readonly ended: Set<Ended> = Set(),
  pub readonly away: Away = Map(),
  pub readonly last_chance: Set<ReaderId> = Set(),
  pub readonly last_no_show: Map<ReaderId, Date> = Map(),
  pub readonly renamings: Set<Renaming> = Set(),
}
  // Every copy is in a real place, and every reservation has a real reader.
  claim every _, item in @copies { item.place.exists_on(@route) }
  claim every ticket, wish in @line { @route.readers.has(wish.reader) and ticket < @next_ticket }
  claim every reader, _ in @away { @route.readers.has(reader) }
  claim every reader, _ in @last_no_show { @route.readers.has(reader) }
  // A no-show lasts only while its reader has a copy set aside.
  claim every reader in @last_chance { has_copy_ready(@line, reader) }
  // No copy is set aside for a reader who's away.
  claim every _, wish in @line { wish.set_aside is none or not @away.has(wish.reader) }
  // What's set aside is a copy of the right book, and is on the van.
  claim every _, wish in @line {
    if wish.set_aside is some(barcode) {
      @copies.has(barcode) and @copies[barcode].book == wish.book and @copies[barcode].is_aboard()
    }
  }
  // No copy is promised to two readers.
  // allow(slow-guard): One van has a few hundred reservations, which size.tests tries.
  claim every ticket, wish in @line {
    every other, rival in @line {
      ticket == other or wish.set_aside is none or wish.set_aside != rival.set_aside
    }
  }
  // Nobody else waits for a book while the van carries a spare copy of it.
  // allow(slow-guard): One van has a few hundred reservations, which size.tests tries.
  claim every _, wish in @line {
    if wish.set_aside is none and not @away.has(wish.reader) {
      every barcode, item in @copies {
        if item.book == wish.book and item.is_aboard() {
          any _, other in @line { other.set_aside == barcode }
        }
      }
    }
  }
  // The rest hold for every change, including any that's added later. No copy comes or goes
  // unless the driver adds it or strikes it off, and none turns into another book unless she
  // corrects it.
  claim every method except [add_copy, correct_copy] {
    every barcode, item in @copies { (old @copies).get(barcode)?.book == item.book }
  }
  claim every method except [remove_copy, correct_copy] {
    every barcode, item in old @copies { @copies.get(barcode)?.book == item.book }
  }
  // A reader leaves the line only by canceling or by getting the book, and loses a copy that was
  // set aside only if it's struck off, it's corrected or they go away. Those methods make the same
  // claim of everyone else.
  claim every method except [leave_line, cancel, hand_over, add_copy, remove_copy, correct_copy] {
    @keeps_places(old self)
  }
  // Only driving on counts against a reader, and so missing a stop never does.
  claim every method except [leave_stop] { (old @last_chance).has_all(@last_chance) }
  // A no-show is cleared only by borrowing a book, or by having no copy set aside.
  claim every method except [hand_over, lend] {
    every reader in old @last_chance { @last_chance.has(reader) == has_copy_ready(@line, reader) }
  }
  // Nothing else marks a reader away or back, or changes their date.
  claim every method except [mark_away, mark_back, send_away, leave_stop] {
    every id, _ in @route.readers { @away.get(id) == (old @away).get(id) }
  }
  // Nobody joins the line except by reserving.
  claim every method except [reserve] {
    every ticket, _ in @line { (old @line).has(ticket) }
  }
  // However a reservation ends, it's remembered, and it's never forgotten.
  claim every method {
    every ticket, wish in old @line { @line.has(ticket) or @ended.has(ending_of(wish, old @route)) }
  }
  claim every method { @ended.has_all(old @ended) }
  // It's remembered under each of its reader's earlier names too.
  claim every method {
    every ticket, wish in old @line {
      every past in old @renamings {
        if not @line.has(ticket)
            and is_same_name(past.current, ending_of(wish, old @route).reader) {
          @ended.has(Ended { reader: past.former, book: wish.book, since: wish.since })
        }
      }
    }
  }
  // However a reader is renamed, their earlier names and their ended reservations go with them.
  claim every method {
    every id, reader in (old @route).readers {
      if @route.readers.get(id) is some(now) and now.name != reader.name {
        @has_followed(Renaming { former: reader.name, current: now.name }, old self)
      }
    }
  }
  // Nobody else's earlier names are lost.
  claim every method {
    every past in old @renamings {
      @renamings.has(past) or any id, reader in (old @route).readers {
        is_same_name(past.current, reader.name)
          and @route.readers.has(id)
          and @route.readers[id].name != reader.name
      }
    }
  }
  // Nobody has two places in line for one book.
  claim every method {
    if has_no_repeats(old @line) { has_no_repeats(@line) }
  }
  // Nobody is newly both in line for a book and holding a copy, whose return would go back to them.
  claim every method {
    if has_no_repeats(old @line) { @has_no_new_overlap(old self) }
  }

// Each reservation has the same reader, book and date, and the same copy unless its reader is away.
pub spec fn Bookmobile.keeps_places(self, was: Bookmobile) -> Bool {
  every ticket, wish in was.line {
    if @away.has(wish.reader) {
      @line.get(ticket) == Reservation { ..wish, set_aside: none }
    } else {
      keeps_place(@line, ticket, wish)
    }
  }
}

spec fn Bookmobile.has_followed(self, renaming: Renaming, was: Bookmobile) -> Bool {
  @renamings.has(renaming)
    and (every past in was.renamings {
      if is_same_name(past.current, renaming.former) {
        @renamings.has(Renaming { ..past, current: renaming.current })
      }
    })
    and every over in was.ended {
      if is_same_name(over.reader, renaming.former) {
        @ended.has(Ended { ..over, reader: renaming.current })
      }
    }
}

// Wherever a reader is in line for a book that they have out, `was` had that reservation and loan.
pub spec fn Bookmobile.has_no_new_overlap(self, was: Bookmobile) -> Bool {
  every ticket, wish in @line {
    every barcode, item in @copies {
      if item.book == wish.book and item.is_lent_to(wish.reader) {
        was.line.has(ticket) and was.copies.get(barcode) == item
      }
    }
  }
}

pub Bookmobile is Json

pub fn Bookmobile.new(take route: Route) -> Bookmobile { Bookmobile { route } }

// Returns the reservation that a copy is set aside for.
pub fn Bookmobile.ticket_for(self, barcode: Str) -> Ticket? {
  claim if result is some(ticket) { @line.has(ticket) and @line[ticket].set_aside == barcode }
  claim if result is none {
    every _, wish in @line { wish.set_aside != barcode }
  }

  @line.keys().first_where(ticket => @line[ticket].set_aside == barcode)
}

// A copy that was free in `was` is now set aside for whoever was next in line, if anyone was
// waiting. Returns, new copies and cancellations all claim this.
pub spec fn Bookmobile.went_to_next(self, barcode: Str, was: Bookmobile) -> Bool {
  book = @copies[barcode].book
  if @ticket_for(barcode) is some(ticket) {
    is_next(was.line, was.route, was.away, book, ticket)
  } else {
    every _, wish in was.line { not wish.is_waiting_for(book, was.away) }
  }
}

// Every stop, reader, copy and reservation of `was` is unchanged, except that someone who was
// waiting may now have a copy, and that a new loan may have ended its reader's reservation.
pub spec fn Bookmobile.only_added_to(self, was: Bookmobile) -> Bool {
  @route.today == was.route.today
    and (every id, stop in was.route.stops { @route.stops.get(id) == stop })
    and (every id, reader in was.route.readers { @route.readers.get(id) == reader })
    and (every id: ReaderId { @away.get(id) == was.away.get(id) })
    and (every barcode, item in was.copies { @copies.get(barcode) == item })
    and every ticket, wish in was.line {
      keeps_place(@line, ticket, wish) or @has_new_loan(wish, was)
    }
}

// What holds for each row of a sheet holds for the whole of it.
pub proof fn adding_again(first: Bookmobile, second: Bookmobile, third: Bookmobile) {
  require second.only_added_to(first) and third.only_added_to(second)

  claim third.only_added_to(first)
}

spec fn Bookmobile.has_new_loan(self, wish: Reservation, was: Bookmobile) -> Bool {
  any barcode, item in @copies {
    not was.copies.has(barcode)
      and item.is_lent_to(wish.reader)
      and is_same_book(item.book, wish.book)
  }
}

pub spec fn Bookmobile.is_in_line(self, reader: ReaderId, book: Book) -> Bool {
  any _, wish in @line { wish.reader == reader and is_same_book(wish.book, book) }
}

// Older records may have one book under two spellings, and a reader's own count under either.
fn Bookmobile.reservation_of(self, reader: ReaderId, book: Book) -> Ticket? {
  // If there's one under this very spelling, it's the one that's found.
  claim every _, wish in @line {
    if wish.reader == reader and wish.book == book {
      result is some(ticket) and @line[ticket].book == book
    }
  }

  own = @line.keys()
    .filter(ticket => @line[ticket].reader == reader and is_same_book(@line[ticket].book, book))
  own.min_by(ticket => @line[ticket].book != book)
}

fn Bookmobile.has_borrowed(self, reader: ReaderId, book: Book) -> Bool {
  @copies.any((_, item) => item.is_lent_to(reader) and is_same_book(item.book, book))
}

fn Bookmobile.spare_copy(self, book: Book) -> Barcode? {
  @copies.keys().first_where(barcode => {
    item = @copies[barcode]
    item.book == book and item.is_aboard() and @ticket_for(barcode) is none
  })
}

pub fn Bookmobile.reserve(edit self, reader: ReaderId, book: Book, since: Date) -> Ticket {
  spec was = old self
  claim succeeds
    == (was.route.readers.has(reader)
      and not was.is_in_line(reader, book)
      and every _, item in was.copies {
        if item.place is :with_reader(loan) {
          loan.reader != reader or not is_same_book(item.book, book)
        }
      })

  claim if fails { identical(self, was) }

  // The type's own claims say which copy it gets: a spare of the right book, if there is one and
  // its reader isn't away.
  claim if succeeds {
    not was.line.has(result)
      and @line.size == was.line.size + 1
      and @line.get(result) is some(wish)
      and (wish.reader, wish.book, wish.since) == (reader, book, since)
  }

  // It loses any tie with a reservation that was entered before it.
  claim if succeeds {
    every ticket, _ in was.line { ticket < result }
  }

  claim every ticket, wish in was.line { @line.get(ticket) == wish }
  claim identical(@copies, was.copies) and identical(@route, was.route)

  if not @route.readers.has(reader) { fail Refusal.unknown_reader }
  if @reservation_of(reader, book) is not none { fail Refusal.already_reserved }
  if @has_borrowed(reader, book) { fail Refusal.already_borrowed }
  ticket = @next_ticket
  set_aside = if @away.has(reader) { none } else { @spare_copy(book) }
  @next_ticket += 1
  @line[ticket] = Reservation { reader, book, since, set_aside }
  ticket
}

pub fn Bookmobile.cancel(edit self, ticket: Ticket) {
  spec was = old self
  claim succeeds == was.line.has(ticket)
  claim if fails { identical(self, was) } else { @has_left_line(ticket, was) }
  claim identical(@copies, was.copies) and identical(@route, was.route)

  if not @line.has(ticket) { fail Refusal.unknown_reservation }
  @leave_line(ticket)
}

// That reservation alone has ended, and any copy that it had has passed to the next in line.
pub spec fn Bookmobile.has_left_line(self, ticket: Ticket, was: Bookmobile) -> Bool {
  not @line.has(ticket)
    and @line.size == was.line.size - 1
    and (every other, wish in was.line { other == ticket or keeps_place(@line, other, wish) })
    and if was.line[ticket].set_aside is some(barcode) { @went_to_next(barcode, was) }
}

fn Bookmobile.leave_line(edit self, ticket: Ticket) {
  require @line.has(ticket)
  spec was = old self
  claim @has_left_line(ticket, was)
  claim identical(@copies, was.copies) and identical(@route, was.route)

  wish = @line.swap_remove(ticket) else panic("the ticket is in line")
  remember(edit @ended, ending_of(wish, @route), @renamings)
  barcode = wish.set_aside else return
  if next_in_line(@line, @route, @away, wish.book) is some(next) {
    // The reservation that ended had a copy, so it was never a rival.
    prove is_next(was.line, was.route, was.away, wish.book, next)
    @line[next].set_aside = barcode
  }

  if not has_copy_ready(@line, wish.reader) { @last_chance.swap_remove(wish.reader) }
}

// Adds a copy that's on the shelves, or one that's out on `loan`, which ends its reader's wait.
pub fn Bookmobile.add_copy(edit self, barcode: Str, book: Book, loan: Loan? = none) {
  spec was = old self
  claim succeeds
    == (not was.copies.has(barcode)
      and if loan is some(lent) { was.route.readers.has(lent.reader) })
  claim if fails { identical(self, was) }
  claim if succeeds {
    @copies.size == was.copies.size + 1
      and if loan is some(lent) {
        @copies.get(barcode) == BookCopy { book, place: :with_reader(lent) }
      } else {
        @copies.get(barcode) == BookCopy { book, place: :shelves } and @went_to_next(barcode, was)
      }
  }

  claim every other, item in was.copies { @copies.get(other) == item }
  claim identical(@route, was.route)
  claim if succeeds and loan is some(lent) and was.is_in_line(lent.reader, book) {
    any ticket, wish in was.line {
      wish.reader == lent.reader and is_same_book(wish.book, book) and @has_left_line(ticket, was)
    }
  } else {
    same_places(was.line, @line) and (loan is none or identical(@line, was.line))
  }

  if @copies.has(barcode) { fail Refusal.barcode_taken }
  if loan is some(lent) {
    if not @route.readers.has(lent.reader) { fail Refusal.unknown_reader }
    if @reservation_of(lent.reader, book) is some(ticket) { @leave_line(ticket) }
    @copies[barcode] = BookCopy { book, place: :with_reader(lent) }
    return
  }

  @copies[barcode] = BookCopy { book, place: :shelves }
  if next_in_line(@line, @route, @away, book) is some(next) { @line[next].set_aside = barcode }
}

// Strikes off a copy that's lost, or has gone back to the main library. A reader that it was set
// aside for gets a spare, or goes on waiting from the date of their reservation.
pub fn Bookmobile.remove_copy(edit self, barcode: Str) {
  spec was = old self
  claim succeeds == was.copies.has(barcode)
  claim if fails { identical(self, was) }
  claim if succeeds {
    not @copies.has(barcode) and @copies.size == was.copies.size - 1
  }

  claim every other, item in was.copies { other == barcode or @copies.get(other) == item }
  claim @line.size == was.line.size and every ticket, wish in was.line {
    if wish.set_aside == barcode {
      keeps_place(@line, ticket, Reservation { ..wish, set_aside: none })
    } else {
      @line.get(ticket) == wish
    }
  }

  claim identical(@route, was.route)

  if not @copies.has(barcode) { fail Refusal.unknown_copy }
  if @ticket_for(barcode) is some(ticket) {
    spare = @spare_copy(@line[ticket].book)
    @line[ticket].set_aside = spare
    reader = @line[ticket].reader
    if not has_copy_ready(@line, reader) { @last_chance.swap_remove(reader) }
  }

  // Every other copy that was promised still is, so none has become a spare.
  prove every ticket, wish in was.line {
    wish.set_aside == barcode or @line.get(ticket)?.set_aside == wish.set_aside
  }

  prove every other, _ in was.copies {
    if other != barcode and was.ticket_for(other) is some(ticket) {
      @line.has(ticket) and @line[ticket].set_aside == other
    }
  }

  @copies.swap_remove(barcode)
}
