// Changes to the route, and the repacking that follows from them.
part of bookmobile

pub fn Bookmobile.miss_stop(edit self, stop: StopId) {
  spec was = old self
  claim succeeds == was.route.can_close(stop)
  claim if fails { identical(self, was) } else { @has_missed(stop, was) }

  // Its readers are met at their alternate if that's within two weeks, or else at the next visit.
  claim if succeeds {
    every id, reader in @route.readers {
      if reader.home == stop {
        next_visit = @route.stops[stop].next_visit
        next_visit == @route.today.plus_days(14)
          and if reader.alternate is some(other) and @route.stops[other].next_visit < next_visit {
            @route.meeting_stop(id) == other
          } else {
            @route.meeting_stop(id) == stop
          }
      }
    }
  }

  // Whether it was their own stop or their alternate, nobody waits more than two weeks for the van.
  claim if succeeds {
    every id, _ in @route.readers {
      if was.route.meeting_stop(id) == stop {
        @route.stops[@route.meeting_stop(id)].next_visit <= @route.stops[stop].next_visit
      }
    }
  }

  // Nobody else's delivery is disturbed.
  claim every id, _ in @route.readers {
    was.route.meeting_stop(id) == stop or @route.meeting_stop(id) == was.route.meeting_stop(id)
  }

  @route.close_stop(stop, :missed)
}

// Nobody's place in line changes, nobody loses a copy, and no book moves until it's repacked.
pub spec fn Bookmobile.has_missed(self, stop: StopId, was: Bookmobile) -> Bool {
  identical(@line, was.line)
    and identical(@copies, was.copies)
    and @has_same_attendance(was)
    and @route.only_changed(stop, was.route)
    and @route.outcome_today(stop) == :missed
    and @route.stops[stop].next_visit == was.route.today.plus_days(14)
}

// Misses every stop that's still ahead, as after a breakdown.
pub fn Bookmobile.call_off_run(edit self) {
  spec was = old self
  claim if was.route.today.plus_days(14) is not none { succeeds }
  claim identical(@line, was.line) and identical(@copies, was.copies)
  claim @has_same_attendance(was)
  claim if succeeds { @route.has_missed_just(was.route.stops.keys(), was.route) }

  stops = @route.todays_stops()
  for at, stop in stops {
    invariant @route.has_missed_just(stops[..at], was.route)

    if @route.is_stop_ahead(stop) { @miss_stop(stop) }
  }
}

// Makes any other change to the stops or the readers, unless it would strand a book.
pub fn Bookmobile.change_route(edit self, change: fn(edit Route) fails Refusal) fails Refusal {
  claim identical(@line, old @line) and identical(@copies, old @copies)
  claim if fails { identical(self, old self) }

  var changed = copy @route
  change(edit changed)
  if @line.any((_, wish) => not changed.readers.has(wish.reader)) { fail Refusal.reader_in_use }
  if @copies.values().first_where(item => not item.place.exists_on(changed)) is some(stranded) {
    fail if stranded.is_aboard() { Refusal.stop_in_use } else { Refusal.reader_in_use }
  }

  renamed = changed_names(@route, changed)
  @ended.extend(under_new_names(@ended, renamed))
  @renamings = followed_by(@renamings, renamed)
  @route = changed

  // A later reader may be given the id of one who's removed.
  @away.retain((reader, _) => changed.readers.has(reader))
  @last_no_show.retain((reader, _) => changed.readers.has(reader))
}

fn changed_names(was: Route, now: Route) -> List<Renaming> {
  claim every id, reader in was.readers {
    if now.readers.get(id) is some(later) and later.name != reader.name {
      result.has(Renaming { former: reader.name, current: later.name })
    }
  }

  claim every it in result {
    any id, reader in was.readers {
      reader.name == it.former and now.readers.has(id) and now.readers[id].name != reader.name
    }
  }

  was.readers.keys()
    .filter(id => now.readers.has(id) and now.readers[id].name != was.readers[id].name)
    .map(id => Renaming { former: was.readers[id].name, current: now.readers[id].name })
}

// A later sheet may have either name for a reader who's been renamed, so both are remembered.
fn under_new_names(ended: Set<Ended>, renamed: [Renaming]) -> List<Ended> {
  claim every it in renamed {
    every over in ended {
      if is_same_name(over.reader, it.former) { result.has(Ended { ..over, reader: it.current }) }
    }
  }

  renamed.flat_map(it => {
    own = ended.filter(over => is_same_name(over.reader, it.former))
    own.map(over => Ended { ..over, reader: it.current })
  })
}

// A reader's earlier names go with them.
fn carried_on(earlier: Set<Renaming>, renamed: [Renaming]) -> List<Renaming> {
  claim every it in renamed {
    every past in earlier {
      if is_same_name(past.current, it.former) {
        result.has(Renaming { ..past, current: it.current })
      }
    }
  }

  renamed.flat_map(it => {
    own = earlier.filter(past => is_same_name(past.current, it.former))
    own.map(past => Renaming { ..past, current: it.current })
  })
}

// None is left behind for whoever has their old name next.
fn followed_by(earlier: Set<Renaming>, renamed: [Renaming]) -> Set<Renaming> {
  claim every it in renamed {
    result.has(it) and every past in earlier {
      if is_same_name(past.current, it.former) {
        result.has(Renaming { ..past, current: it.current })
      }
    }
  }

  claim every past in earlier {
    result.has(past) or any it in renamed { is_same_name(past.current, it.former) }
  }

  var later = earlier.filter(past => not renamed.any(it => is_same_name(past.current, it.former)))
  later.extend(carried_on(earlier, renamed))
  later.extend(renamed)
  later
}

// Returns where a copy ought to be. A copy's `place` is where it really is, so the two differ
// until the driver has moved it.
pub fn Bookmobile.proper_place(self, barcode: Str) -> Place {
  require @copies.has(barcode)
  claim every _, wish in @line {
    if wish.set_aside == barcode { result == :crate(@route.meeting_stop(wish.reader)) }
  }

  claim if @ticket_for(barcode) is none {
    result == if @is_out(barcode) { @copies[barcode].place } else { :shelves }
  }

  if @ticket_for(barcode) is some(ticket) {
    return :crate(@route.meeting_stop(@line[ticket].reader))
  }

  if @copies[barcode].is_aboard() { :shelves } else { @copies[barcode].place }
}

// Records that the driver has moved a copy to its proper place.
pub fn Bookmobile.repack(edit self, barcode: Str) {
  claim succeeds == (old self).copies.has(barcode)
  claim if succeeds { @copies[barcode].place == (old self).proper_place(barcode) }
  claim identical(@line, old @line) and identical(@route, old @route)
  claim @only_moved(barcode, old self)

  // A moved copy never has to be moved again straight away.
  claim if succeeds { @copies[barcode].place == @proper_place(barcode) }

  if not @copies.has(barcode) { fail Refusal.unknown_copy }
  place = @proper_place(barcode)
  @copies[barcode].place = place
}
