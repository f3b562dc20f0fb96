import ./fixtures { ann, bo, cy, di, ed, ford, january, lake, mill, ridge, valley }

test "a missed stop's readers go to an alternate only if the van gets there sooner" {
  var route = valley()
  route.close_stop(ford, :served)
  route.close_stop(mill, :missed)
  expect [bo, cy, di].map(id => route.meeting_stop(id)) == [ridge, mill, lake]
  expect [ann, bo, cy, di, ed].filter(id => route.is_reader_ahead(id)) == [bo, ed]
  expect route.stops[mill].next_visit == january(22)
}

test "readers of a stop that was served aren't sent to their alternates" {
  var route = valley()
  route.close_stop(mill, :served)
  expect route.meeting_stop(bo) == mill and not route.is_reader_ahead(bo)
}

test "a reader whose alternate is missed too waits for their own stop" {
  var route = valley()
  route.close_stop(mill, :missed)
  route.close_stop(ridge, :missed)
  expect route.meeting_stop(bo) == mill
}

test "a cleared road brings its readers back" {
  var route = valley()
  route.close_stop(mill, :missed)
  expect route.close_stop(mill, :missed) fails Refusal.stop_not_ahead
  route.reopen_stop(mill)
  var expected = valley()
  expected.stops[mill].earlier_miss = january(8)
  expect route == expected
  expect route.reopen_stop(lake) fails Refusal.stop_not_behind
}

test "a miss is remembered for the day, however the stop is put back" {
  var route = valley()
  route.close_stop(mill, :missed)
  for is_edited in each([true, false], [false, true]) {
    if is_edited { route.edit_stop(mill, "Mill", "", january(8)) } else { route.reopen_stop(mill) }
    expect route.was_missed_today(mill) and not route.was_missed_today(ford)
    route.close_stop(mill, :served)
  }

  for id in [ford, ridge] { route.close_stop(id, :served) }
  route.start_next_run()
  expect not route.was_missed_today(mill)
}

test "runs follow each other through the fortnight" {
  var route = valley()
  expect route.start_next_run() fails Refusal.run_unfinished
  for id in [ford, mill, ridge] { route.close_stop(id, :served) }
  expect route.todays_stops() == [ford, mill, ridge] and route.current_stop() is none

  route.start_next_run()
  expect route.today == january(15) and route.todays_stops() == [lake]
  route.close_stop(lake, :served)
  route.start_next_run()
  expect route.today == january(22) and route.current_stop() == ford
}

test "the route can be edited, but a reader can't be left without a stop" {
  var route = valley()
  route.reorder([ridge, lake, ford, mill])
  expect route.todays_stops() == [ridge, ford, mill]
  expect route.remove_stop(lake) fails Refusal.stop_in_use
  expect route.edit_stop(ford, "Ford", "", january(7)) fails Refusal.visit_in_the_past
  expect route.put_reader(ann, Reader { name: "Ann", home: StopId(9) }) fails Refusal.unknown_stop
}
