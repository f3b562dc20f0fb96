// A plain model of the van, written from the README's rules and sharing no code with them. The
// claims each cover one change, and this follows many changes over several runs.
import time
import ./bookmobile { Bookmobile, Loan }
import ./fixtures { january, valley }
import ./line { Book }
import ./lists
import ./logbook { Logbook }
import ./route { ReaderId, StopId }

// There are few of everything, so that steps often meet. Days count from the start of January.
type Who = Int where 1 <= it <= 5
type Which = Int where 1 <= it <= 4

type Step =
  | reserve(Who, title: Which, day: Which)
  | cancel(Who, title: Which)
  | hand_over(Who, title: Which)
  | add_copy(Which)
  | enter_loan(Which, Who)
  | lose_copy(Which)
  | correct(Which, title: Which)
  | lend(Which, Who)
  | take_back(Which)
  | repack(Which)
  | miss(Which)
  | reopen(Which)
  | go_away(Who, weeks: Which?)
  | come_back(Who)
  | call_off
  | drive_on

type Spot = shelves | crate(Int) | out(reader: Int, due: Int)
data Wish { reader: Int, title: Int, since: Int, held: Int? = none }
data Halt { next: Int, last: Int = 0, was_missed: Bool = false }

// `wishes` is in the order of entry.
data Model {
  today: Int = 8,
  stops: Map<Int, Halt> =
    Map.of([(1, 8), (2, 8), (3, 8), (4, 15)], it => (it.0, Halt { next: it.1 })),
  spots: Map<Int, Spot> = Map(),
  corrected: Map<Int, Int> = Map(),
  wishes: List<Wish> = [],
  away: Map<Int, Int?> = Map(),
  warned: Set<Int> = Set(),
  // These last for a day.
  excused: Set<Int> = Set(),
  missed: Set<Int> = Set(),
}

data Refused {}

fn title_of(item: Int) -> Int { item % 2 }
fn Model.title(self, item: Int) -> Int { @corrected.get(item) else title_of(item) }

// Each reader's own stop and alternate in the fixtures' valley. Zero stands for none.
const readers_stops = [(1, 0), (2, 3), (2, 1), (2, 4), (3, 0)]

fn Model.meeting(self, reader: Int) -> Int {
  (home, other) = readers_stops[reader - 1]
  is_diverted = other != 0 and @stops[home].was_missed and @stops[other].next < @stops[home].next
  if is_diverted { other } else { home }
}

fn Model.ahead(self) -> List<Int> { @stops.keys().filter(stop => @stops[stop].next == @today) }
fn Model.holder(self, item: Int) -> Int? { @wishes.find_where(wish => wish.held == item) }

fn Model.wish_of(self, reader: Int, title: Int) -> Int? {
  @wishes.find_where(wish => wish.reader == reader and wish.title == title)
}

fn Model.is_spare(self, item: Int) -> Bool {
  @spots.get(item) is some(:shelves | :crate(_)) and @holder(item) is none
}

fn Model.spare(self, title: Int) -> Int? {
  @spots.keys().first_where(item => @title(item) == title and @is_spare(item))
}

fn Model.pass_on(edit self, item: Int) {
  for must_be_ahead in [true, false] {
    var best: Int? = none
    for at, wish in @wishes {
      if wish.title != @title(item) or wish.held is not none { continue }
      if @away.has(wish.reader) { continue }
      if must_be_ahead and not @ahead().has(@meeting(wish.reader)) { continue }
      if best is some(leader) and @wishes[leader].since <= wish.since { continue }
      best = at
    }

    if best is some(at) {
      @wishes[at].held = item
      return
    }
  }
}

fn Model.replace(edit self, item: Int) {
  spare = @spare(@title(item))
  if @holder(item) is some(at) { @wishes[at].held = spare }
}

fn Model.drop(edit self, at: Int) {
  if @wishes.remove(at).held is some(item) { @pass_on(item) }
}

// Gives up the copies of everyone who's away, oldest reservation first.
fn Model.release(edit self) {
  loop {
    places = List
      .filled_by(@wishes.size, at => at)
      .filter(at => @away.has(@wishes[at].reader) and @wishes[at].held is not none)
    at = places.min_by(at => (@wishes[at].since, at)) else return
    if @wishes[at].held.take() is some(item) { @pass_on(item) }
  }
}

// Offering every spare comes to the same, since nobody else is waiting for one.
fn Model.offer_spares(edit self) {
  for item in @spots.keys() {
    if @is_spare(item) { @pass_on(item) }
  }
}

// A date falls on a run's day, or the day after one.
fn back_on(today: Int, weeks: Int) -> Int { today + weeks / 2 * 7 + weeks % 2 }

fn Model.put_away(edit self, item: Int) {
  spot = @holder(item).map(at => Spot.crate(@meeting(@wishes[at].reader))) else :shelves
  @spots[item] = spot
}

fn Model.leave(edit self, stop: Int, was_missed: Bool) {
  @stops[stop] = Halt { next: @today + 14, last: @today, was_missed }
  if was_missed { @missed.add(stop) }
  if @missed.has(stop) { return }

  for reader in 1..=5 {
    if readers_stops[reader - 1].0 != stop or not @has_copy(reader) { continue }
    if not @excused.add(reader) { continue }
    if not @warned.add(reader) { @away[reader] = none }
  }

  @release()
}

fn Model.has_copy(self, reader: Int) -> Bool {
  @wishes.any(wish => wish.reader == reader and wish.held is not none)
}

fn Model.borrow(edit self, item: Int, reader: Int) {
  @spots[item] = :out(reader, @today + 14)
  @excused.add(reader)
  @warned.swap_remove(reader)
}

fn needs(condition: Bool) {
  if not condition { fail Refused {} }
}

fn Model.take_step(edit self, step: Step) {
  match step {
    :reserve(reader, which, since) => {
      title = title_of(which)
      needs(@wish_of(reader, title) is none)
      needs(not @spots.any((item, spot) => {
        @title(item) == title and spot is :out(holder, _) and holder == reader
      }))

      held = if @away.has(reader) { none } else { @spare(title) }
      @wishes.push(Wish { reader, title, since, held })
    }
    :cancel(reader, which) => @drop(@wish_of(reader, title_of(which)) else fail Refused {})
    :hand_over(reader, which) => {
      at = @wish_of(reader, title_of(which)) else fail Refused {}
      @borrow(@wishes[at].held else fail Refused {}, reader)
      @wishes.remove(at)
    }
    :add_copy(item) => {
      needs(not @spots.has(item))
      @spots[item] = :shelves
      @pass_on(item)
    }
    :enter_loan(item, reader) => {
      needs(not @spots.has(item))
      @spots[item] = :out(reader, 8)
      if @wish_of(reader, title_of(item)) is some(at) { @drop(at) }
    }
    :lose_copy(item) => {
      needs(@spots.has(item))
      @replace(item)
      @spots.swap_remove(item)
      @corrected.swap_remove(item)
    }
    // It's struck off and entered again, in the same spot.
    :correct(item, which) => {
      spot = copy (@spots.get(item) else fail Refused {})
      if @title(item) == title_of(which) { return }
      @replace(item)
      @corrected[item] = title_of(which)
      match spot {
        :out(reader, _) => if @wish_of(reader, title_of(which)) is some(at) { @drop(at) }
        else => @pass_on(item)
      }
    }
    :lend(item, reader) => {
      needs(@is_spare(item) and @wish_of(reader, @title(item)) is none and not @away.has(reader))
      @borrow(item, reader)
    }
    :take_back(item) => {
      needs(@spots.get(item) is some(:out(_, _)))
      @pass_on(item)
      @put_away(item)
    }
    :repack(item) => if (@spots.get(item) else fail Refused {}) is not :out(_, _) {
      @put_away(item)
    }
    :miss(stop) => {
      needs(@ahead().has(stop))
      @leave(stop, true)
    }
    :reopen(stop) => {
      needs(@stops[stop].last == @today)
      @stops[stop] = Halt { next: @today }
    }
    :go_away(reader, weeks) => {
      @away[reader] = weeks.map(count => back_on(@today, count))
      @release()
    }
    :come_back(reader) => {
      @away.swap_remove(reader)
      @offer_spares()
    }
    :call_off => for stop in @ahead() { @leave(stop, true) }
    :drive_on => match @ahead().first() {
      some(stop) => @leave(stop, false)
      none => {
        today = @stops.values().map(stop => stop.next).min() else panic("there are stops")
        (@today, @excused, @missed) = (today, Set(), Set())
        @away.retain((_, until) => if until is some(day) { today < day } else { true })
        @offer_spares()
      }
    }
  }

  @warned = @warned.filter(reader => @has_copy(reader))
}

fn book(which: Int) -> Book { Book { title: "{title_of(which)}" } }

// No reservation has ticket zero.
fn ticket(van: Bookmobile, reader: Int, which: Int) -> Int {
  van.line.keys().first_where(
    ticket => van.line[ticket].reader == ReaderId(reader) and van.line[ticket].book == book(which)
  ) else 0
}

fn take_step(edit log: Logbook, step: Step) {
  match step {
    :reserve(who, which, day) => _ = log.van.reserve(ReaderId(who), book(which), january(day))
    :cancel(who, which) => log.van.cancel(ticket(log.van, who, which))
    :hand_over(who, which) => log.hand_over(ticket(log.van, who, which))
    :add_copy(which) => log.van.add_copy("{which}", book(which))
    :enter_loan(which, who) => {
      loan = Loan { reader: ReaderId(who), due: january(8) }
      log.van.add_copy("{which}", book(which), loan: loan)
    }
    :lose_copy(which) => log.van.remove_copy("{which}")
    :correct(which, title) => log.correct_copy("{which}", book(title))
    :lend(which, who) => log.lend("{which}", ReaderId(who))
    :take_back(which) => log.take_back("{which}")
    :repack(which) => log.van.repack("{which}")
    :miss(stop) => log.van.miss_stop(StopId(stop))
    :reopen(stop) => log.van.change_route(it => it.reopen_stop(StopId(stop)))
    :go_away(who, weeks) => {
      until = weeks.map(count => date_of(back_on(day_of(log.van.route.today), count)))
      log.van.mark_away(ReaderId(who), until)
    }
    :come_back(who) => log.van.mark_back([ReaderId(who)])
    :call_off => log.van.call_off_run()
    :drive_on => match log.van.route.current_stop() {
      some(stop) => log.leave_stop(stop)
      none => log.start_next_run()
    }
  }
}

fn day_of(date: time.Date) -> Int { time.days_between(january(1), date) + 1 }
fn date_of(day: Int) -> time.Date { january(1).plus_days(day - 1) else panic("the day is near") }
fn number(text: Str) -> Int { text.to_int() else panic("the tests' names are numbers") }

fn expect_same(log: Logbook, model: Model) {
  van = log.van
  expect day_of(van.route.today) == model.today
  expect van.line.keys().sorted().map(ticket => {
    wish = van.line[ticket]
    Wish {
      reader: Int(wish.reader),
      title: number(wish.book.title),
      since: day_of(wish.since),
      held: wish.set_aside.map(barcode => number(barcode)),
    }
  }) == model.wishes

  expect Map.of(van.away.keys(), id => (Int(id), van.away[id].until.map(day => day_of(day))))
    == model.away
  expect van.last_chance.map(id => Int(id)).sorted() == model.warned.keys().sorted()

  expect van.copies.size == model.spots.size
  for barcode, item in van.copies {
    expect number(item.book.title) == model.title(number(barcode))
    expect model.spots[number(barcode)] == match item.place {
      :shelves => :shelves
      :crate(stop) => :crate(Int(stop))
      :with_reader(loan) => :out(Int(loan.reader), day_of(loan.due))
    }
  }

  for stop, halt in model.stops {
    expect day_of(van.route.stops[StopId(stop)].next_visit) == halt.next
    going =
      model.wishes.filter(wish => model.meeting(wish.reader) == stop).filter_map(wish => wish.held)
    coming = model.spots.filter((_, spot) => {
      spot is :out(reader, due) and model.meeting(reader) == stop and due < model.today + 14
    })

    listed = lists.handover(log, StopId(stop)).unfinished().map(task => number(task.barcode))
    expect listed.sorted() == (going + coming.keys()).sorted()
  }
}

// Every copy is out and several readers want each, so that returns are contested.
const busy_start: List<Step> = [
  :add_copy(1), :add_copy(2), :add_copy(3), :lend(1, 5), :lend(2, 1), :lend(3, 5),
  :reserve(4, 1, 2), :reserve(3, 1, 2), :reserve(1, 1, 1), :reserve(2, 1, 3), :reserve(5, 2, 3),
  :reserve(2, 2, 3),
]

// A fortnight later, the van is at Mill, where two readers are on their last chance for one title.
const late_start: List<Step> = [
  :add_copy(1), :add_copy(2), :add_copy(3), :reserve(3, 1, 3), :reserve(2, 1, 2), :reserve(2, 2, 1),
  :reserve(4, 1, 1), :reserve(5, 1, 4), :reserve(1, 1, 1), :reserve(3, 2, 2),
] + List.filled(7, Step.drive_on)

// A correction makes a third copy of one title, so that a lost copy has two spares to choose from.
const two_spares: List<Step> = [
  :add_copy(1), :correct(1, 2), :add_copy(2), :add_copy(4), :reserve(1, 2, 1), :lose_copy(1),
]

test "the van agrees with a plain model, over any days of driving" (steps: List<Step>) {
  var log = Logbook { van: Bookmobile(valley()) }, model = Model {}
  for step in each(List<Step>(), busy_start, late_start, two_spares) + steps {
    var refusals = (false, false)
    model.take_step(step) catch _ { refusals.0 = true }
    take_step(edit log, step) catch _ { refusals.1 = true }
    expect refusals.0 == refusals.1
    expect_same(log, model)
  }
}
