// The stops, their readers, and where the van will next meet each reader.
import json { Json }
import time { Date }
import ./refusal { Refusal }

pub const days_between_visits = 14

pub type StopId = distinct Int
pub type ReaderId = distinct Int

pub type Outcome = served | missed
pub data Visit { day: Date, outcome: Outcome }

// `rank` is the stop's place in the order of driving. `earlier_miss` is the day of the latest miss
// that `last_visit` no longer shows.
pub data Stop {
  name: Text,
  note: Text = "",
  rank: Int = 0,
  next_visit: Date,
  last_visit: Visit? = none,
  earlier_miss: Date? = none,
}

pub fn Stop.was_missed(self) -> Bool { @last_visit?.outcome == :missed }

fn Stop.last_miss(self) -> Date? {
  if @was_missed() { @last_visit?.day } else { @earlier_miss }
}

fn Stop.set_visits(edit self, last_visit: Visit?, next_visit: Date) {
  @earlier_miss = @last_miss()
  (@last_visit, @next_visit) = (last_visit, next_visit)
}

pub data Reader { name: Text, phone: Text = "", home: StopId, alternate: StopId? = none }

// `today` is the day of the run that's being driven. It moves on when the driver starts her next
// run, and not with the clock, so that she can pack the night before.
pub type Route {
  pub readonly today: Date,
  pub readonly stops: Map<StopId, Stop> = Map(),
  pub readonly readers: Map<ReaderId, Reader> = Map(),
}
  // Every reader's stops are on the route.
  claim every _, reader in @readers { @stops.has(reader.home) }
  claim every _, reader in @readers {
    if reader.alternate is some(stop) { @stops.has(stop) }
  }
  // Only starting a run changes the day.
  claim every method except [start_next_run] { @today == old @today }
  // A miss is remembered all day, however the stop is put back on the route.
  claim every method except [start_next_run] {
    every id, _ in @stops {
      if (old self).was_missed_today(id) { @was_missed_today(id) }
    }
  }
  // No stop is left with a visit in the past, which the van would never make.
  claim every method {
    if (old self).has_no_visit_past() { @has_no_visit_past() }
  }

pub spec fn Route.has_no_visit_past(self) -> Bool {
  every _, stop in @stops { stop.next_visit >= @today }
}

pub Route is Json

pub fn Route.new(today: Date) -> Route { Route { today } }

// The stop where the van is standing counts as ahead until the driver leaves it.
pub fn Route.is_stop_ahead(self, id: StopId) -> Bool { @stops.get(id)?.next_visit == @today }

// Returns how today's visit went, or none if it's still to come or isn't today.
pub fn Route.outcome_today(self, id: StopId) -> Outcome? {
  visit = try (try @stops.get(id)).last_visit
  if visit.day == @today and not @is_stop_ahead(id) { visit.outcome } else { none }
}

pub fn Route.was_missed_today(self, id: StopId) -> Bool {
  claim if @outcome_today(id) == :missed { result }

  @stops.get(id) is some(stop) and stop.last_miss() == @today
}

// Returns the stop where the van will next meet a reader. This is worked out and never stored, so
// missing a stop has no reservation to rewrite, and none that it could lose.
pub fn Route.meeting_stop(self, id: ReaderId) -> StopId {
  require @readers.has(id)
  spec own = @readers[id].home
  claim @stops.has(result)

  // Readers are only ever sent to their own alternate, after a miss, and if it saves them a wait.
  claim result == own or (result == @readers[id].alternate and @stops[own].was_missed())
  claim result == own or @stops[result].next_visit < @stops[own].next_visit

  // And then they always are, even if the miss was on an earlier day.
  claim if @readers[id].alternate is some(other) and @stops[own].last_visit?.outcome == :missed {
    @stops[result].next_visit <= @stops[other].next_visit
  }

  reader = @readers[id]
  home = @stops[reader.home]
  alternate = reader.alternate else return reader.home
  is_sooner = @stops[alternate].next_visit < home.next_visit
  if home.was_missed() and is_sooner { alternate } else { reader.home }
}

pub fn Route.is_reader_ahead(self, id: ReaderId) -> Bool {
  claim result == (@readers.has(id) and @stops[@meeting_stop(id)].next_visit == @today)

  @readers.has(id) and @is_stop_ahead(@meeting_stop(id))
}

pub fn Route.in_order(self) -> List<StopId> {
  claim is_permutation(result, @stops.keys())
  claim every at in 1..result.size { @stops[result[at - 1]].rank <= @stops[result[at]].rank }

  @stops.keys().sorted_by(id => @stops[id].rank)
}

pub fn Route.todays_stops(self) -> List<StopId> {
  claim every id: StopId {
    result.has(id) == (@is_stop_ahead(id) or @outcome_today(id) is not none)
  }

  @in_order().filter(id => @is_stop_ahead(id) or @outcome_today(id) is not none)
}

pub fn Route.current_stop(self) -> StopId? {
  claim if result is some(here) { @is_stop_ahead(here) }
  claim every _, stop in @stops {
    if stop.next_visit == @today { result is some(here) and @stops[here].rank <= stop.rank }
  }

  @in_order().first_where(id => @is_stop_ahead(id))
}

pub fn Route.in_two_weeks(self) -> Date {
  @today.plus_days(days_between_visits) else fail Refusal.beyond_the_calendar
}

// Puts a stop behind the van until its next visit.
pub fn Route.close_stop(edit self, id: StopId, outcome: Outcome) {
  claim if fails { identical(self, old self) }
  claim succeeds == (old self).can_close(id)
  claim if succeeds { @stops[id].next_visit == @today.plus_days(14) }
  claim if succeeds { @outcome_today(id) == outcome }
  claim if succeeds {
    @was_missed_today(id) == (outcome == :missed or (old self).was_missed_today(id))
  }

  claim @only_changed(id, old self)

  if not @is_stop_ahead(id) { fail Refusal.stop_not_ahead }
  next_visit = @in_two_weeks()
  @stops[id].set_visits(Visit { day: @today, outcome }, next_visit)
}

pub spec fn Route.can_close(self, id: StopId) -> Bool {
  @is_stop_ahead(id) and @today.plus_days(14) is not none
}

// Of these stops, each that was ahead is now missed. Nothing else has changed.
pub spec fn Route.has_missed_just(self, ids: [StopId], was: Route) -> Bool {
  @today == was.today and identical(@readers, was.readers) and every id: StopId {
    if ids.has(id) and was.is_stop_ahead(id) {
      @outcome_today(id) == :missed and @stops[id].next_visit == was.today.plus_days(14)
    } else {
      @stops.get(id) == was.stops.get(id)
    }
  }
}

// Puts a stop back on today's route, as when its road has been cleared.
pub fn Route.reopen_stop(edit self, id: StopId) {
  claim succeeds == ((old self).outcome_today(id) is not none)
  claim if fails { identical(self, old self) } else { @is_stop_ahead(id) }
  claim @was_missed_today(id) == (old self).was_missed_today(id)
  claim @only_changed(id, old self)

  if @outcome_today(id) is none { fail Refusal.stop_not_behind }
  @stops[id].set_visits(none, @today)
}

// The day, the readers and every other stop are as they were.
pub spec fn Route.only_changed(self, id: StopId, was: Route) -> Bool {
  @today == was.today
    and identical(@readers, was.readers)
    and every other: StopId { other == id or @stops.get(other) == was.stops.get(other) }
}

pub fn Route.next_run(self) -> Date? { @stops.values().map(stop => stop.next_visit).min() }

pub fn Route.start_next_run(edit self) {
  spec was = old self
  claim succeeds
    == (not was.stops.is_empty() and every _, stop in was.stops { stop.next_visit != was.today })
  claim if fails { identical(self, was) }
  claim identical(@stops, was.stops) and identical(@readers, was.readers)

  // The new day has a stop to drive to, and no stop's day is skipped.
  claim if succeeds {
    any _, stop in @stops { stop.next_visit == @today }
  }

  claim if succeeds {
    every _, stop in @stops { stop.next_visit >= @today }
  }

  if @current_stop() is not none { fail Refusal.run_unfinished }
  @today = @next_run() else fail Refusal.unknown_stop
}

pub fn Route.add_stop(edit self, name: Str, note: Str, next_visit: Date) -> StopId {
  claim succeeds == (next_visit >= @today)
  claim if fails { identical(self, old self) }
  claim if succeeds {
    not (old @stops).has(result) and @only_changed(result, old self)
  }

  claim if succeeds {
    @stops[result].name == name and @stops[result].next_visit == next_visit
  }

  if next_visit < @today { fail Refusal.visit_in_the_past }
  id = StopId((@stops.keys().map(other => Int(other)).max() else 0) + 1)
  rank = (@stops.values().map(stop => stop.rank).max() else 0) + 1
  @stops[id] = Stop { name, note, rank, next_visit }
  id
}

pub fn Route.edit_stop(edit self, id: StopId, name: Str, note: Str, next_visit: Date) {
  if next_visit < @today { fail Refusal.visit_in_the_past }
  stop = @stops.get(id) else fail Refusal.unknown_stop
  @stops[id] = Stop { ..stop, name, note, next_visit }
}

pub fn Route.reorder(edit self, order: [StopId]) {
  for rank, id in order {
    if @stops.has(id) { @stops[id].rank = rank }
  }
}

pub fn Route.remove_stop(edit self, id: StopId) {
  if @readers.any((_, reader) => reader.home == id or reader.alternate == id) {
    fail Refusal.stop_in_use
  }

  @stops.swap_remove(id)
}

pub fn Route.unused_reader_id(self) -> ReaderId {
  // A new reader who took another's id would take over their loans and their places in line.
  claim not @readers.has(result)

  ReaderId((@readers.keys().map(id => Int(id)).max() else 0) + 1)
}

pub fn Route.put_reader(edit self, id: ReaderId, reader: Reader) {
  claim if succeeds { @readers.get(id) == reader }
  claim every other: ReaderId {
    other == id or @readers.get(other) == (old @readers).get(other)
  }

  if not @stops.has(reader.home) { fail Refusal.unknown_stop }
  if reader.alternate is some(stop) and not @stops.has(stop) { fail Refusal.unknown_stop }
  @readers[id] = reader
}

pub fn Route.remove_reader(edit self, id: ReaderId) { @readers.swap_remove(id) }
