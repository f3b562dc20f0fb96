// A backup is the one way for records to come in without going through the rules.
import json
import unicode
import ./bookmobile { Bookmobile }
import ./entry { has_distinct_names, has_distinct_stops }
import ./line { has_no_repeats }
import ./logbook { Logbook }

// Each change keeps these true, if they were true before it.
spec fn keeps_the_rules(van: Bookmobile) -> Bool {
  van.route.has_no_visit_past()
    and has_no_repeats(van.line)
    and has_distinct_names(van.route)
    and has_distinct_stops(van.route)
}

pub fn read_backup(text: Str) -> Logbook? {
  claim if json.try_decode<Logbook>(text) is some(log) and keeps_the_rules(log.van) {
    result == log
  } else {
    result is none
  }

  log = try json.try_decode<Logbook>(text)
  (route, line) = (log.van.route, log.van.line)
  if route.stops.any((_, stop) => stop.next_visit < route.today) { return none }
  if has_repeats(line, wish => (wish.reader, wish.book)) { return none }
  if has_repeats(route.readers, reader => unicode.name_key(reader.name)) { return none }
  if has_repeats(route.stops, stop => unicode.name_key(stop.name)) { return none }
  log
}

fn has_repeats<K: Key, V, T: Key + Copy>(records: Map<K, V>, key: pure fn(V) -> T) -> Bool {
  claim result == any id, record in records {
    any other, rival in records { id != other and key(record) == key(rival) }
  }

  Set.of(records.map((_, record) => key(record))).size < records.size
}
