// A backup is the one way for records to come in without going through the rules.
import json
import ./bookmobile { Bookmobile }
import ./entry { has_distinct_names, has_distinct_stops }
import ./line { has_no_repeats }
import ./logbook { Logbook }

// Each change keeps these true, if they were true before it.
spec fn keeps_the_rules(van: Bookmobile) -> Bool {
  van.route.has_no_visit_past()
    and has_no_repeats(van.line)
    and has_distinct_names(van.route)
    and has_distinct_stops(van.route)
}

pub fn read_backup(text: Str) -> Logbook? {
  claim if json.try_decode<Logbook>(text) is some(log) and keeps_the_rules(log.van) {
    result == log
  } else {
    result is none
  }

  json.try_decode<Logbook>(text)
}
