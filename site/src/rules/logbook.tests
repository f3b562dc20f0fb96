import ./bookmobile { Place }
import ./fixtures { ann, bo, cy, di, ed, ford, january, mill, ridge, valley }
import ./lists
import ./restoring
import ./route { Reader }

// There are few of everything, so that steps often meet.
type Who = Int where 1 <= it <= 5
type Which = Int where 1 <= it <= 4

type Step =
  | reserve(Who, title: Which, day: Which)
  | cancel(Which)
  | add_copy(Which)
  | lose_copy(Which)
  | correct(Which, title: Which)
  | lend(Which, Who)
  | take_back(Which)
  | hand_over(Which)
  | repack(Which)
  | miss(Which)
  | reopen(Which)
  | go_away(Who)
  | come_back(Who)
  | drive_on

fn title(which: Which) -> Book { Book { title: "Volume {which % 2}" } }

fn take_step(edit log: Logbook, step: Step) {
  match step {
    :reserve(who, which, day) => _ = log.van.reserve(ReaderId(who), title(which), january(day))
    :cancel(ticket) => log.van.cancel(ticket)
    :add_copy(which) => log.van.add_copy("{which}", title(which))
    :lose_copy(which) => log.van.remove_copy("{which}")
    :correct(which, other) => log.correct_copy("{which}", title(other))
    :lend(which, who) => log.lend("{which}", ReaderId(who))
    :take_back(which) => log.take_back("{which}")
    :hand_over(ticket) => log.hand_over(ticket)
    :repack(which) => log.van.repack("{which}")
    :miss(stop) => log.van.miss_stop(StopId(stop))
    :reopen(stop) => log.van.change_route(it => it.reopen_stop(StopId(stop)))
    :go_away(who) => log.van.mark_away(ReaderId(who), none)
    :come_back(who) => log.van.mark_back([ReaderId(who)])
    :drive_on => match log.van.route.current_stop() {
      some(stop) => log.leave_stop(stop)
      none => log.start_next_run()
    }
  }
}

test "on any day, each copy is listed once and the logbook reads back" (steps: List<Step>) {
  var log = Logbook { van: Bookmobile(valley()) }
  for step in [Step.add_copy(1), :add_copy(2), :lend(1, 1), :lend(2, 2)] + steps {
    before = copy log
    take_step(edit log, step) catch _ { expect log == before }

    places = log.van.route.in_order().map(stop => Place.crate(stop)) + [Place.shelves]
    listed = places.flat_map(place => lists.contents(log.van, place))
    lent = log.van.copies.filter((_, item) => not item.is_aboard()).keys()
    expect (listed + lent).sorted() == log.van.copies.keys().sorted()
    expect restoring.read_backup(json.encode(log)) == log
  }
}

test "saved text that promises a copy twice can't be read" {
  var log = Logbook { van: Bookmobile(valley()) }
  for step in [Step.add_copy(1), :add_copy(3), :reserve(1, 1, 1), :reserve(2, 1, 1)] {
    take_step(edit log, step)
  }

  tampered = json.encode(log).replace(`"set_aside":"3"`, `"set_aside":"1"`)
  expect json.try_decode<Logbook>(tampered) is none
}

// Bo and Cy, at Mill, each have a copy of one title. Di, at Mill too, is waiting for it, and so are
// Ann at Ford and Ed at Ridge. The van is at Mill.
fn at_mill() -> Logbook {
  var log = Logbook { van: Bookmobile(valley()) }
  for which in [1, 2, 3] { take_step(edit log, :add_copy(which)) }
  for (who, day) in [(3, 3), (2, 2), (4, 1), (1, 2), (5, 4)] {
    take_step(edit log, :reserve(who, 1, day))
  }

  log.leave_stop(ford)
  log
}

fn drive_on(edit log: Logbook, times: Int) {
  for _ in 0..times { take_step(edit log, :drive_on) }
}

fn holder(log: Logbook, barcode: Str) -> ReaderId? {
  log.van.line[try log.van.ticket_for(barcode)].reader
}

test "second no-shows all go away, and then their copies pass on with the stop behind the van" {
  var log = at_mill()
  drive_on(edit log, 6)
  expect log.van.route.current_stop() == mill and log.van.last_chance == Set.of([bo, cy])
  log.leave_stop(mill)
  expect log.van.away.keys() == [bo, cy] and log.van.last_chance.is_empty()

  // Bo's is the older reservation, so his copy goes first, to the one reader who's still ahead.
  expect holder(log, "3") == ed and holder(log, "1") == di
}

test "a no-show counts once a day, even if it was cleared in between" {
  var log = at_mill()
  log.leave_stop(mill)
  log.van.remove_copy("3")
  for ticket in [3, 4, 5] { log.van.cancel(ticket) }
  take_step(edit log, :add_copy(3))
  expect holder(log, "3") == bo and log.van.last_chance.keys() == [cy]
  take_step(edit log, :reopen(2))
  log.leave_stop(mill)
  expect log.van.last_chance.keys() == [cy] and log.van.away.is_empty()
}

test "a loan excuses its reader for the day, under a new name or in an earlier page's record" {
  var log = at_mill()
  log.lend("2", bo)
  if each(true, false) {
    log.van.change_route(it => {
      it.put_reader(bo, Reader { name: "Bob", home: mill })
      it.put_reader(cy, Reader { name: "Bo", home: mill })
    })
  } else {
    log.exchanges[0].reader_id = none
  }

  log.leave_stop(mill)
  expect log.van.last_chance.keys() == [cy]
}

test "a new reader doesn't inherit the day of one who was removed" {
  var log = Logbook { van: Bookmobile(valley()) }
  for step in [Step.add_copy(1), :reserve(5, 1, 1)] { take_step(edit log, step) }
  log.leave_stop(ridge)
  for step in [Step.hand_over(1), :take_back(1), :reopen(3)] { take_step(edit log, step) }
  log.remove_reader(ed)
  log.van.change_route(it => it.put_reader(ed, Reader { name: "Flo", home: ridge }))
  take_step(edit log, :reserve(5, 1, 2))
  log.leave_stop(ridge)
  expect log.van.last_chance.keys() == [ed]
}

test "a corrected copy's reader gets a spare or waits, and it goes to the next for its own book" {
  var log = at_mill()
  expect holder(log, "1") == cy and holder(log, "3") == bo
  for who in [1, 4, 5] { take_step(edit log, :reserve(who, 2, 1)) }
  expect holder(log, "2") == ann
  log.correct_copy("1", title(2))
  expect holder(log, "1") == di and holder(log, "3") == bo
  expect lists.waiting_for(log.van, title(1)).map(it => log.van.line[it].reader)
    == [di, ann, cy, ed]

  for ticket in [3, 4, 5] { log.van.cancel(ticket) }
  log.correct_copy("1", title(1))
  log.van.add_copy("5", title(1))
  log.correct_copy("3", title(2))
  expect holder(log, "1") == cy and holder(log, "5") == bo and holder(log, "3") == di
}

test "a correction clears a no-show only if it leaves that reader with no copy" {
  var log = at_mill()
  log.leave_stop(mill)
  for who in [1, 2] { take_step(edit log, :reserve(who, 2, 1)) }
  for barcode in ["3", "1"] { log.correct_copy(barcode, title(2)) }
  expect holder(log, "3") == bo and log.van.last_chance.keys() == [bo]
}

test "correcting a loan to a book that its reader is in line for ends that reservation" {
  var log = at_mill()
  log.lend("2", bo)
  loan = copy log.van.copies["2"].place
  log.correct_copy("2", title(1))
  expect log.van.copies["2"].place == loan and holder(log, "3") == di
  expect log.van.ended.map(over => over.reader) == ["Bo"] and log.van.line.size == 4
  expect log.exchanges.map(done => (done.deed, done.book)) == [(Deed.lent, title(1))]
}

test "a correction leaves the day's entries for other copies, even one that had its barcode" {
  var log = Logbook { van: Bookmobile(valley()) }
  for step in [Step.add_copy(1), :add_copy(2), :lend(1, 1), :lend(2, 1), :lose_copy(1)] {
    take_step(edit log, step)
  }

  log.van.add_copy("1", title(2))
  for step in [Step.lend(1, 2), :take_back(1)] { take_step(edit log, step) }
  log.correct_copy("1", Book { title: "Emma" })
  expect log.exchanges.map(done => done.book.title) == ["Volume 1", "Volume 0", "Emma", "Emma"]
}
