// Putting right a copy that was entered as the wrong book.
part of bookmobile

// The copy stays where it is, and the line ends up as if it had been struck off and entered again.
pub fn Bookmobile.correct_copy(edit self, barcode: Str, book: Book) {
  spec was = old self
  claim succeeds == was.copies.has(barcode)
  claim if fails or was.copies[barcode].book == book { identical(self, was) }
  claim if succeeds { @has_corrected(barcode, book, was) }

  // Nobody loses their place in line, unless they turn out to have the book already.
  claim every ticket, wish in was.line {
    if @line.get(ticket) is some(kept) {
      (kept.reader, kept.book, kept.since) == (wish.reader, wish.book, wish.since)
    } else {
      @copies[barcode].is_lent_to(wish.reader) and is_same_book(wish.book, book)
    }
  }

  item = copy (@copies.get(barcode) else fail Refusal.unknown_copy)
  if item.book == book { return }
  if item.place is :with_reader(loan) {
    if @reservation_of(loan.reader, book) is some(ticket) { @leave_line(ticket) }
    @copies[barcode].book = book
    return
  }

  holder = @ticket_for(barcode)
  spare = @spare_copy(item.book)
  next = next_in_line(@line, @route, @away, book)
  reassign(edit @line, barcode, holder, spare, next)
  @copies[barcode].book = book
  @last_chance.retain(reader => has_copy_ready(@line, reader))

  // Every other copy that was promised still is, so none has become a spare.
  prove every other, _ in was.copies {
    if other != barcode and was.ticket_for(other) is some(ticket) {
      @line.has(ticket) and @line[ticket].set_aside == other
    }
  }

  // The van had no spare for anyone who's left waiting.
  prove every ticket, wish in was.line {
    if (holder == ticket and spare is none) or wish.is_waiting_for(wish.book, was.away) {
      every other, rival in was.copies {
        if rival.book == wish.book and rival.is_aboard() { was.ticket_for(other) is not none }
      }
    }
  }

  prove every _, wish in @line {
    if wish.set_aside is none and not @away.has(wish.reader) {
      every other, rival in @copies {
        if rival.book == wish.book and rival.is_aboard() {
          owner = if other == barcode { next } else { was.ticket_for(other) }
          owner is some(ticket) and @line.has(ticket) and @line[ticket].set_aside == other
        }
      }
    }
  }

  // The copy itself is set aside for the next in line, if there is one.
  prove every ticket, wish in @line { (wish.set_aside == barcode) == (next == ticket) }
  prove @ticket_for(barcode) == next
}

// The copy goes to `next`, and its `holder` gets `spare` in its place.
fn reassign(edit line: Line, barcode: Str, holder: Ticket?, spare: Barcode?, next: Ticket?) {
  proved require if holder is some(ticket) { line.has(ticket) }
  proved require if next is some(ticket) { line.has(ticket) }
  spec was = old line
  claim line.size == was.size and every ticket: Ticket {
    line.get(ticket)
      == if next == ticket {
        some(Reservation { ..was[ticket], set_aside: barcode })
      } else if holder == ticket {
        some(Reservation { ..was[ticket], set_aside: spare })
      } else {
        was.get(ticket)
      }
  }

  if holder is some(ticket) { line[ticket].set_aside = spare }
  if next is some(ticket) { line[ticket].set_aside = barcode }
}

// That copy alone is another book, and no copy has come, gone or moved.
pub spec fn Bookmobile.has_corrected(self, barcode: Str, book: Book, was: Bookmobile) -> Bool {
  identical(@route, was.route)
    and @copies.size == was.copies.size
    and (every other, item in was.copies {
      @copies.get(other) == if other == barcode { BookCopy { ..item, book } } else { item }
    })
    and (was.copies[barcode].book == book or @line_follows(barcode, book, was))
}

// A loan ends its reader's wait for the book. A copy on the van goes to the next in line for it,
// and only a reader that it was set aside for can lose a copy.
spec fn Bookmobile.line_follows(self, barcode: Str, book: Book, was: Bookmobile) -> Bool {
  if was.copies[barcode].place is :with_reader(loan) {
    if was.is_in_line(loan.reader, book) {
      any ticket, wish in was.line {
        wish.reader == loan.reader and is_same_book(wish.book, book) and @has_left_line(ticket, was)
      }
    } else {
      identical(@line, was.line)
    }
  } else {
    @went_to_next(barcode, was) and @line.size == was.line.size and every ticket, wish in was.line {
      if wish.set_aside == barcode {
        keeps_place(@line, ticket, Reservation { ..wish, set_aside: none })
      } else {
        keeps_place(@line, ticket, wish)
      }
    }
  }
}
