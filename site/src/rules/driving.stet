// Changes to the route, and the repacking that follows from them.
part of bookmobile

pub fn Bookmobile.miss_stop(edit self, stop: StopId) {
  spec was = old self
  claim succeeds == was.route.can_close(stop)
  claim if fails { identical(self, was) } else { @has_missed(stop, was) }

  // Its readers are met at their alternate if that's within two weeks, or else at the next visit.
  claim if succeeds {
    every id, reader in @route.readers {
      if reader.home == stop {
        next_visit = @route.stops[stop].next_visit
        next_visit == @route.today.plus_days(14)
          and if reader.alternate is some(other) and @route.stops[other].next_visit < next_visit {
            @route.meeting_stop(id) == other
          } else {
            @route.meeting_stop(id) == stop
          }
      }
    }
  }

  // Whether it was their own stop or their alternate, nobody waits more than two weeks for the van.
  claim if succeeds {
    every id, _ in @route.readers {
      if was.route.meeting_stop(id) == stop {
        @route.stops[@route.meeting_stop(id)].next_visit <= @route.stops[stop].next_visit
      }
    }
  }

  // Nobody else's delivery is disturbed.
  claim every id, _ in @route.readers {
    was.route.meeting_stop(id) == stop or @route.meeting_stop(id) == was.route.meeting_stop(id)
  }

  @route.close_stop(stop, :missed)
}

// Nobody's place in line changes, nobody loses a copy, and no book moves until it's repacked.
pub spec fn Bookmobile.has_missed(self, stop: StopId, was: Bookmobile) -> Bool {
  identical(@line, was.line)
    and identical(@copies, was.copies)
    and @has_same_attendance(was)
    and @route.only_changed(stop, was.route)
    and @route.outcome_today(stop) == :missed
    and @route.stops[stop].next_visit == was.route.today.plus_days(14)
}

// Misses every stop that's still ahead, as after a breakdown.
pub fn Bookmobile.call_off_run(edit self) {
  spec was = old self
  claim if was.route.today.plus_days(14) is not none { succeeds }
  claim identical(@line, was.line) and identical(@copies, was.copies)
  claim @has_same_attendance(was)
  claim if succeeds { @route.has_missed_just(was.route.stops.keys(), was.route) }

  stops = @route.todays_stops()
  for at, stop in stops {
    invariant @route.has_missed_just(stops[..at], was.route)

    if @route.is_stop_ahead(stop) { @miss_stop(stop) }
  }
}

// Makes any other change to the stops or the readers, unless it would strand a book.
pub fn Bookmobile.change_route(edit self, change: fn(edit Route) fails Refusal) fails Refusal {
  claim identical(@line, old @line) and identical(@copies, old @copies)
  claim if fails { identical(self, old self) }

  var changed = copy @route
  change(edit changed)
  if @line.any((_, wish) => not changed.readers.has(wish.reader)) { fail Refusal.reader_in_use }
  if @copies.values().first_where(item => not item.place.exists_on(changed)) is some(stranded) {
    fail if stranded.is_aboard() { Refusal.stop_in_use } else { Refusal.reader_in_use }
  }

  follow_renamings(edit @ended, edit @renamings, @route, changed)
  @route = changed

  // A later reader may be given the id of one who's removed.
  @away.retain((reader, _) => changed.readers.has(reader))
  @last_no_show.retain((reader, _) => changed.readers.has(reader))
}

// Returns where a copy ought to be. A copy's `place` is where it really is, so the two differ
// until the driver has moved it.
pub fn Bookmobile.proper_place(self, barcode: Str) -> Place {
  require @copies.has(barcode)
  claim every _, wish in @line {
    if wish.set_aside == barcode { result == :crate(@route.meeting_stop(wish.reader)) }
  }

  claim if @ticket_for(barcode) is none {
    result == if @is_out(barcode) { @copies[barcode].place } else { :shelves }
  }

  if @ticket_for(barcode) is some(ticket) {
    return :crate(@route.meeting_stop(@line[ticket].reader))
  }

  if @copies[barcode].is_aboard() { :shelves } else { @copies[barcode].place }
}

// Records that the driver has moved a copy to its proper place.
pub fn Bookmobile.repack(edit self, barcode: Str) {
  claim succeeds == (old self).copies.has(barcode)
  claim if succeeds { @copies[barcode].place == (old self).proper_place(barcode) }
  claim identical(@line, old @line) and identical(@route, old @route)
  claim @only_moved(barcode, old self)

  // A moved copy never has to be moved again straight away.
  claim if succeeds { @copies[barcode].place == @proper_place(barcode) }

  if not @copies.has(barcode) { fail Refusal.unknown_copy }
  place = @proper_place(barcode)
  @copies[barcode].place = place
}
