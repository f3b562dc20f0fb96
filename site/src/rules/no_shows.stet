// Driving on from a stop, and the readers who didn't come for their books.
part of bookmobile

// `borrowers` were handed or lent a book earlier today.
pub fn Bookmobile.leave_stop(edit self, stop: StopId, borrowers: [ReaderId]) {
  spec was = old self
  claim succeeds == was.route.can_close(stop)
  claim if fails { identical(self, was) } else { @has_left(stop, borrowers, was) }

  // A missed stop never counts against a reader.
  claim if was.route.was_missed_today(stop) {
    @has_same_attendance(was) and identical(@line, was.line)
  }

  absent = @route.readers.keys().filter(id => @is_no_show(id, stop) and not borrowers.has(id))
  again = absent.filter(id => @last_chance.has(id))
  prove if absent.size > 0 { @is_no_show(absent[0], stop) }
  prove if @route.was_missed_today(stop) { absent.is_empty() and again.is_empty() }
  @route.close_stop(stop, :served)
  @last_chance.extend(absent)
  set_days(edit @last_no_show, absent, @route.today)
  @send_away(again)
}

fn set_days(edit days: Map<ReaderId, Date>, readers: [ReaderId], day: Date) {
  claim every id: ReaderId {
    days.get(id) == if readers.has(id) { some(day) } else { (old days).get(id) }
  }

  for at, reader in readers {
    invariant every id: ReaderId {
      days.get(id) == if readers[..at].has(id) { some(day) } else { (old days).get(id) }
    }

    days[reader] = day
  }
}

fn Bookmobile.is_no_show(self, id: ReaderId, stop: StopId) -> Bool {
  @route.readers.get(id)?.home == stop
    and not @route.was_missed_today(stop)
    and @last_no_show.get(id) != @route.today
    and has_copy_ready(@line, id)
}

// A first no-show is a last chance, and a second sends its reader away until further notice. The
// copies that they give up go by the route as it is once the stop is behind the van.
pub spec fn Bookmobile.has_left(
  self,
  stop: StopId,
  borrowers: [ReaderId],
  was: Bookmobile,
) -> Bool {
  @route.only_changed(stop, was.route)
    and @route.outcome_today(stop) == :served
    and @has_served_in_turn(was)
    and every id, reader in was.route.readers {
      counts = reader.home == stop
        and has_copy_ready(was.line, id)
        and not borrowers.has(id)
        and not was.route.was_missed_today(stop)
        and was.last_no_show.get(id) != was.route.today
      @last_chance.has(id) == (was.last_chance.has(id) != counts)
        and @last_no_show.get(id)
          == (if counts { some(was.route.today) } else { was.last_no_show.get(id) })
        and if counts and was.last_chance.has(id) {
          @away.has(id) and @away[id].until is none and not @away[id].uncollected.is_empty()
        } else {
          @away.get(id) == was.away.get(id)
        }
    }
}

// Nobody has gone away or come back, and no no-show has been counted or cleared.
pub spec fn Bookmobile.has_same_attendance(self, was: Bookmobile) -> Bool {
  every id: ReaderId {
    @away.get(id) == was.away.get(id)
      and @last_chance.has(id) == was.last_chance.has(id)
      and @last_no_show.get(id) == was.last_no_show.get(id)
  }
}
