// Readers who are away, and the copies that change hands as they go and come back.
part of bookmobile

// Marks a reader away, or changes the date of one who already is.
pub fn Bookmobile.mark_away(edit self, reader: ReaderId, until: Date?) {
  spec was = old self
  claim succeeds
    == (was.route.readers.has(reader) and if until is some(day) { day > was.route.today })
  claim if fails {
    identical(self, was)
  } else {
    @away.has(reader) and @away[reader].until == until
  }

  claim every other: ReaderId { other == reader or @away.get(other) == was.away.get(other) }
  claim @has_served_in_turn(was) and identical(@route, was.route)

  if not @route.readers.has(reader) { fail Refusal.unknown_reader }
  if until is some(day) and day <= @route.today { fail Refusal.away_too_briefly }
  @send_away([reader])
  @away[reader].until = until
}

// All of them are back before any spare is set aside, so that they take their turns together.
pub fn Bookmobile.mark_back(edit self, readers: [ReaderId]) {
  spec was = old self
  claim every id: ReaderId {
    @away.get(id) == if readers.has(id) { none } else { was.away.get(id) }
  }

  claim @has_served_in_turn(was) and identical(@route, was.route)

  // Nobody else gains or gives up a copy.
  claim every ticket, wish in was.line {
    (was.away.has(wish.reader) and readers.has(wish.reader)) or @line[ticket] == wish
  }

  @away.retain((reader, _) => not readers.has(reader))
  wanted = Set.of(@line.values().filter(wish => readers.has(wish.reader)).map(wish => wish.book))
  aboard = @copies.keys()
    .filter(barcode => wanted.has(@copies[barcode].book) and @copies[barcode].is_aboard())
  prove every _, wish in was.line {
    if readers.has(wish.reader) { wanted.has(wish.book) }
  }

  prove every barcode, item in @copies {
    aboard.has(barcode) == (wanted.has(item.book) and item.is_aboard())
  }

  pass_on(edit @line, @route, @away, @copies, aboard)

  // Whoever was already waiting had no spare to get, and each copy that was promised still is.
  prove every ticket, wish in was.line {
    if wish.set_aside is not none { @line.get(ticket) == wish }
  }

  prove every ticket, wish in was.line {
    if not was.away.has(wish.reader) and wish.set_aside is none {
      every barcode, item in @copies {
        if item.book == wish.book and item.is_aboard() {
          was.ticket_for(barcode) is some(other)
            and other != ticket
            and @line[other].set_aside == barcode
        }
      }
    }
  }

  prove every ticket, wish in was.line {
    if not was.away.has(wish.reader) and wish.set_aside is none { @line[ticket].set_aside is none }
  }
}

// No copy has moved, and everyone keeps their place. Whoever has gained a copy goes before all who
// are still waiting for that book, as they would for a return.
pub spec fn Bookmobile.has_served_in_turn(self, was: Bookmobile) -> Bool {
  identical(@copies, was.copies)
    and @line.size == was.line.size
    and @keeps_places(was)
    and were_served_in_turn(was.line, @line, @route, @away)
}

spec fn were_served_in_turn(earlier: Line, line: Line, route: Route, away: Away) -> Bool {
  every ticket, wish in line {
    if wish.set_aside is not none and earlier.get(ticket)?.set_aside is none {
      every other, rival in line {
        if rival.is_waiting_for(wish.book, away) { goes_before(line, route, ticket, other) }
      }
    }
  }
}

// All of them are away before any copy passes on, so that none goes from one to another.
fn Bookmobile.send_away(edit self, readers: [ReaderId]) {
  require every reader in readers { @route.readers.has(reader) }
  spec was = old self
  claim @has_served_in_turn(was) and identical(@route, was.route)
  claim identical(@last_no_show, was.last_no_show)
  claim if readers.is_empty() { identical(@line, was.line) }
  claim every id: ReaderId {
    @last_chance.has(id) == (was.last_chance.has(id) and not readers.has(id))
  }

  claim has_added_absences(was.away, @away, readers, was.last_chance)

  add_absences(edit @away, readers, @line, @last_chance)
  @last_chance.retain(reader => not readers.has(reader))
  freed = release(edit @line, readers)
  pass_on(edit @line, @route, @away, @copies, freed)

  // Everyone else still has their copies.
  prove every ticket, wish in was.line {
    if wish.set_aside is not none and not readers.has(wish.reader) { @line.get(ticket) == wish }
  }
}

// Those who weren't away already are now, until further notice.
spec fn has_added_absences(
  was: Away,
  away: Away,
  readers: [ReaderId],
  last_chance: Set<ReaderId>,
) -> Bool {
  every id: ReaderId {
    if readers.has(id) and not was.has(id) {
      away.has(id)
        and away[id].until is none
        and away[id].uncollected.is_empty() != last_chance.has(id)
    } else {
      away.get(id) == was.get(id)
    }
  }
}

fn add_absences(edit away: Away, readers: [ReaderId], line: Line, last_chance: Set<ReaderId>) {
  proved require every id in last_chance { has_copy_ready(line, id) }
  claim has_added_absences(old away, away, readers, last_chance)

  for at, reader in readers {
    invariant has_added_absences(old away, away, readers[..at], last_chance)

    uncollected = if last_chance.has(reader) { books_ready(line, reader) } else { [] }
    _ = away.get_or_insert(reader, Absence { uncollected })
  }
}

// Frees the copies that were set aside for these readers, and returns them in order of reservation.
fn release(edit line: Line, readers: [ReaderId]) -> List<Barcode> {
  spec was = old line
  claim line.size == was.size and every ticket: Ticket {
    line.get(ticket)
      == if was.get(ticket) is some(wish) and readers.has(wish.reader) {
        some(Reservation { ..wish, set_aside: none })
      } else {
        was.get(ticket)
      }
  }

  claim if readers.is_empty() { identical(line, was) and result.is_empty() }
  claim every barcode in result {
    any _, wish in was { wish.set_aside == barcode }
  }

  claim every _, wish in was {
    if readers.has(wish.reader) and wish.set_aside is some(barcode) { result.has(barcode) }
  }

  tickets = ready_for(line, readers)
  freed = tickets.filter_map(ticket => line[ticket].set_aside)
  for at, ticket in tickets {
    invariant line.size == was.size and every other: Ticket {
      line.get(other)
        == if tickets[..at].has(other) {
          some(Reservation { ..was[other], set_aside: none })
        } else {
          was.get(other)
        }
    }

    line[ticket].set_aside = none
  }

  freed
}

// Of these copies, sets aside each spare in turn, as a return would be.
fn pass_on(
  edit line: Line,
  route: Route,
  away: Away,
  copies: Map<Barcode, BookCopy>,
  offered: [Barcode],
) {
  proved require every barcode in offered { copies.has(barcode) }
  spec was = old line
  claim has_passed_on(was, line, away, copies, offered)
  claim were_served_in_turn(was, line, route, away)
  claim if offered.is_empty() { identical(line, was) }

  for at, barcode in offered {
    invariant has_passed_on(was, line, away, copies, offered[..at])
    invariant were_served_in_turn(was, line, route, away)
    invariant at > 0 or identical(line, was)

    if line.any((_, wish) => wish.set_aside == barcode) { continue }
    if next_in_line(line, route, away, copies[barcode].book) is some(next) {
      line[next].set_aside = barcode
    }
  }
}

// Only readers who were waiting have changed, each by gaining one of these copies to themselves.
// None of the copies is left over while it's wanted.
spec fn has_passed_on(
  was: Line,
  line: Line,
  away: Away,
  copies: Map<Barcode, BookCopy>,
  offered: [Barcode],
) -> Bool {
  same_places(was, line)
    and (every ticket, wish in line {
      was.has(ticket)
        and (wish == was[ticket]
          or (not away.has(wish.reader)
            and wish.set_aside is some(barcode)
            and offered.has(barcode)
            and copies.get(barcode)?.book == wish.book
            and every other, rival in line { other == ticket or rival.set_aside != barcode }))
    })
    and every barcode in offered {
      copies.has(barcode)
        and ((any _, wish in line { wish.set_aside == barcode })
          or every _, wish in line { not wish.is_waiting_for(copies[barcode].book, away) })
    }
}
