import ./bookmobile { Place }
import ./fixtures { january, valley }
import ./lists
import ./restoring

// There are few of everything, so that steps often meet.
type Who = Int where 1 <= it <= 5
type Which = Int where 1 <= it <= 4

type Step =
  | reserve(Who, title: Which, day: Which)
  | cancel(Which)
  | add_copy(Which)
  | lose_copy(Which)
  | lend(Which, Who)
  | take_back(Which)
  | hand_over(Which)
  | repack(Which)
  | miss(Which)
  | reopen(Which)
  | drive_on

fn title(which: Which) -> Book { Book { title: "Volume {which % 2}" } }

fn take_step(edit log: Logbook, step: Step) {
  match step {
    :reserve(who, which, day) => _ = log.van.reserve(ReaderId(who), title(which), january(day))
    :cancel(ticket) => log.van.cancel(ticket)
    :add_copy(which) => log.van.add_copy("{which}", title(which))
    :lose_copy(which) => log.van.remove_copy("{which}")
    :lend(which, who) => log.lend("{which}", ReaderId(who))
    :take_back(which) => log.take_back("{which}")
    :hand_over(ticket) => log.hand_over(ticket)
    :repack(which) => log.van.repack("{which}")
    :miss(stop) => log.van.miss_stop(StopId(stop))
    :reopen(stop) => log.van.change_route(it => it.reopen_stop(StopId(stop)))
    :drive_on => match log.van.route.current_stop() {
      some(stop) => log.van.change_route(it => it.close_stop(stop, :served))
      none => log.start_next_run()
    }
  }
}

test "on any day, each copy is listed once and the logbook reads back" (steps: List<Step>) {
  var log = Logbook { van: Bookmobile(valley()) }
  for step in [Step.add_copy(1), :add_copy(2), :lend(1, 1), :lend(2, 2)] + steps {
    before = copy log
    take_step(edit log, step) catch _ { expect log == before }

    places = log.van.route.in_order().map(stop => Place.crate(stop)) + [Place.shelves]
    listed = places.flat_map(place => lists.contents(log.van, place))
    lent = log.van.copies.filter((_, item) => not item.is_aboard()).keys()
    expect (listed + lent).sorted() == log.van.copies.keys().sorted()
    expect restoring.read_backup(json.encode(log)) == log
  }
}

test "saved text that promises a copy twice can't be read" {
  var log = Logbook { van: Bookmobile(valley()) }
  for step in [Step.add_copy(1), :add_copy(3), :reserve(1, 1, 1), :reserve(2, 1, 1)] {
    take_step(edit log, step)
  }

  tampered = json.encode(log).replace(`"set_aside":"3"`, `"set_aside":"1"`)
  expect json.try_decode<Logbook>(tampered) is none
}
