// Books crossing the counter, in both directions.
part of bookmobile

// Takes a copy back from its reader, and puts it where it should go next.
pub fn Bookmobile.take_back(edit self, barcode: Str) {
  spec was = old self
  claim succeeds == was.is_out(barcode)
  claim if fails { identical(self, was) }
  claim if succeeds { @has_taken_back(barcode, was) }

  // The van never carries it past a reader who's waiting for it, to keep it for another day.
  claim if succeeds {
    every _, wish in was.line {
      if wish.is_waiting_for(@copies[barcode].book, @away) and @route.is_reader_ahead(wish.reader) {
        @copies[barcode].place is :crate(stop) and @route.stops[stop].next_visit == @route.today
      }
    }
  }

  item = @copies.get(barcode) else fail Refusal.unknown_copy
  if item.is_aboard() { fail Refusal.not_on_loan }
  if next_in_line(@line, @route, @away, item.book) is some(ticket) {
    @line[ticket].set_aside = barcode
    @copies[barcode].place = :crate(@route.meeting_stop(@line[ticket].reader))
  } else {
    @copies[barcode].place = :shelves
  }
}

pub spec fn Bookmobile.is_out(self, barcode: Str) -> Bool {
  @copies.has(barcode) and @copies[barcode].place is :with_reader(_)
}

// It's in the crate of whoever was next in line, or on the shelves if nobody was waiting.
pub spec fn Bookmobile.has_taken_back(self, barcode: Str, was: Bookmobile) -> Bool {
  @only_moved(barcode, was)
    and same_places(was.line, @line)
    and identical(@route, was.route)
    and @went_to_next(barcode, was)
    and if @ticket_for(barcode) is some(ticket) {
      @copies[barcode].place == :crate(@route.meeting_stop(@line[ticket].reader))
    } else {
      @copies[barcode].place == :shelves
    }
}

// Gives a reader the copy that was set aside for them, which ends their reservation.
pub fn Bookmobile.hand_over(edit self, ticket: Ticket) -> Barcode {
  spec was = old self
  claim succeeds == was.can_hand_over(ticket)
  claim if fails { identical(self, was) }
  claim if succeeds {
    was.line[ticket].set_aside == result and @has_handed_over(ticket, was)
  }

  wish = @line.get(ticket) else fail Refusal.unknown_reservation
  barcode = copy (wish.set_aside else fail Refusal.no_copy_ready)
  loan = Loan { reader: wish.reader, due: @route.in_two_weeks() }
  remember(edit @ended, ending_of(wish, @route), @renamings)
  @last_chance.swap_remove(loan.reader)
  @copies[barcode].place = :with_reader(loan)
  @line.swap_remove(ticket)
  barcode
}

pub spec fn Bookmobile.can_hand_over(self, ticket: Ticket) -> Bool {
  @line.get(ticket)?.set_aside is not none and @route.today.plus_days(14) is not none
}

pub spec fn Bookmobile.has_handed_over(self, ticket: Ticket, was: Bookmobile) -> Bool {
  was.line[ticket].set_aside is some(barcode)
    and @went_out(barcode, was.line[ticket].reader, was)
    and not @line.has(ticket)
    and @line.size == was.line.size - 1
    and every other, wish in was.line { other == ticket or @line.get(other) == wish }
}

// Lends a spare copy to a reader who has picked it out.
pub fn Bookmobile.lend(edit self, barcode: Str, reader: ReaderId) {
  spec was = old self
  claim succeeds == was.can_lend(barcode, reader)
  claim if fails { identical(self, was) }
  claim if succeeds { @has_lent(barcode, reader, was) }

  // Nobody walks off with a book that someone else has been promised, or is waiting for.
  claim if succeeds {
    every _, wish in @line {
      wish.set_aside != barcode and not wish.is_waiting_for(@copies[barcode].book, @away)
    }
  }

  item = @copies.get(barcode) else fail Refusal.unknown_copy
  if not @route.readers.has(reader) { fail Refusal.unknown_reader }
  if @away.has(reader) { fail Refusal.reader_away }
  if not item.is_aboard() { fail Refusal.on_loan }
  if @ticket_for(barcode) is not none { fail Refusal.set_aside }
  if @reservation_of(reader, item.book) is not none { fail Refusal.already_reserved }
  loan = Loan { reader, due: @route.in_two_weeks() }
  @last_chance.swap_remove(reader)
  @copies[barcode].place = :with_reader(loan)
}

pub spec fn Bookmobile.can_lend(self, barcode: Str, reader: ReaderId) -> Bool {
  @copies.has(barcode)
    and not @is_out(barcode)
    and @route.readers.has(reader)
    and not @away.has(reader)
    and not @is_in_line(reader, @copies[barcode].book)
    and @route.today.plus_days(14) is not none
    and every _, wish in @line { wish.set_aside != barcode }
}

pub spec fn Bookmobile.has_lent(self, barcode: Str, reader: ReaderId, was: Bookmobile) -> Bool {
  @went_out(barcode, reader, was) and identical(@line, was.line)
}

// The copy is with this reader, and is due two weeks from the day of the run. Their no-show is
// cleared, and nobody else's.
pub spec fn Bookmobile.went_out(self, barcode: Str, reader: ReaderId, was: Bookmobile) -> Bool {
  @only_moved(barcode, was)
    and identical(@route, was.route)
    and @copies[barcode].place is :with_reader(loan)
    and loan.reader == reader
    and loan.due == was.route.today.plus_days(14)
    and every id: ReaderId {
      @last_chance.has(id) == (id != reader and was.last_chance.has(id))
    }
}

// No copy has come or gone, and none but this one has changed its place.
spec fn Bookmobile.only_moved(self, barcode: Str, was: Bookmobile) -> Bool {
  @copies.size == was.copies.size and every other, item in was.copies {
    @copies.has(other)
      and @copies[other].book == item.book
      and (other == barcode or @copies[other].place == item.place)
  }
}
