// Readers who are away, and the copies that change hands as they go and come back.
part of bookmobile

// Marks a reader away, or changes the date of one who already is.
pub fn Bookmobile.mark_away(edit self, reader: ReaderId, until: Date?) {
  spec was = old self
  claim succeeds
    == (was.route.readers.has(reader) and if until is some(day) { day > was.route.today })
  claim if fails {
    identical(self, was)
  } else {
    @away.has(reader) and @away[reader].until == until
  }

  claim every other: ReaderId { other == reader or @away.get(other) == was.away.get(other) }
  claim @has_served_in_turn(was) and identical(@route, was.route)

  if not @route.readers.has(reader) { fail Refusal.unknown_reader }
  if until is some(day) and day <= @route.today { fail Refusal.away_too_briefly }
  @send_away([reader])
  @away[reader].until = until
}

// All of them are back before any spare is set aside, so that they take their turns together.
pub fn Bookmobile.mark_back(edit self, readers: [ReaderId]) {
  spec was = old self
  claim every id: ReaderId {
    @away.get(id) == if readers.has(id) { none } else { was.away.get(id) }
  }

  claim @has_served_in_turn(was) and identical(@route, was.route)

  // Nobody else gains or gives up a copy.
  claim every ticket, wish in was.line {
    (was.away.has(wish.reader) and readers.has(wish.reader)) or @line[ticket] == wish
  }

  @away.retain((reader, _) => not readers.has(reader))
  wanted = Set.of(@line.values().filter(wish => readers.has(wish.reader)).map(wish => wish.book))
  spares = @copies.keys().filter(barcode => {
    item = @copies[barcode]
    wanted.has(item.book)
      and item.is_aboard()
      and not @line.any((_, wish) => wish.set_aside == barcode)
  })

  pass_on(edit @line, @route, @away, @copies, spares)
}

// No copy has moved, and everyone keeps their place. Whoever has gained a copy goes before all who
// are still waiting for that book, as they would for a return.
pub spec fn Bookmobile.has_served_in_turn(self, was: Bookmobile) -> Bool {
  identical(@copies, was.copies)
    and @line.size == was.line.size
    and @keeps_places(was)
    and were_served_in_turn(was.line, @line, @route, @away)
}

spec fn were_served_in_turn(earlier: Line, line: Line, route: Route, away: Away) -> Bool {
  every ticket, wish in line {
    if wish.set_aside is not none and earlier.get(ticket)?.set_aside is none {
      every other, rival in line {
        if rival.is_waiting_for(wish.book, away) { goes_before(line, route, ticket, other) }
      }
    }
  }
}

// All of them are away before any copy passes on, so that none goes from one to another.
fn Bookmobile.send_away(edit self, readers: [ReaderId]) {
  require every reader in readers { @route.readers.has(reader) }
  spec was = old self
  claim @has_served_in_turn(was) and identical(@route, was.route)

  theirs = ready_for(@line, readers)
  for reader in readers {
    had_no_show = @last_chance.swap_remove(reader)
    uncollected = theirs
      .filter(ticket => had_no_show and @line[ticket].reader == reader)
      .map(ticket => @line[ticket].book)
    _ = @away.get_or_insert(reader, Absence { uncollected })
  }

  var freed = List<Barcode>()
  for ticket in theirs {
    if @line[ticket].set_aside.take() is some(barcode) { freed.push(barcode) }
  }

  pass_on(edit @line, @route, @away, @copies, freed)
}

// Sets aside each of these spares in turn, as a return would be.
fn pass_on(
  edit line: Line,
  route: Route,
  away: Away,
  copies: Map<Barcode, BookCopy>,
  spares: [Barcode],
) {
  for barcode in spares {
    if next_in_line(line, route, away, copies[barcode].book) is some(next) {
      line[next].set_aside = barcode
    }
  }
}
