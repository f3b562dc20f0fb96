import random
import test_tabs { BrowserTab, css, open_tab }
import ../rules/fixtures { january }
import ../rules/sample
import ./driver { drive_on, look_at, miss_stop, scan, take_back }

with test_tabs

// On a stop's card, each row ends with a button, which away.tests tries.
fn read_rows(tab: BrowserTab, selector: Str) -> List<Text> {
  tab.texts(css(selector)).map(row => Text(row.strip_suffix(" Mark away…") else row))
}

test "the dialog shows where each book would go, and Cancel changes nothing" {
  tab = open_tab("/")
  look_at(tab, "Quarry Hill")
  tab.click("Road closed…")
  expect tab.texts(css(".diversions cite")) == ["Piranesi", "The Overstory", "Kindred"]
  expect tab.texts(css(".instead .tag"))
    == ["Two Churches crate", "Quarry Hill crate", "Pine Hollow crate"]
  expect tab.texts(css(".instead small"))
    == ["Alternate stop, today", "Next visit, Mar 15", "Alternate stop, Mar 8"]
  tab.click("Cancel")
  expect tab.is_disabled("Undo") and tab.is_visible("Every book is where it belongs.")
}

test "a missed stop's books stay in their crate until they've been moved" {
  tab = open_tab("/")
  miss_stop(tab, "Quarry Hill")
  expect tab.count(css(".washout")) == 1 and tab.is_visible("Hattie Boone · 555-0106")
  expect tab.texts(css(".way .tag"))
    == ["Quarry Hill crate", "Two Churches crate", "Quarry Hill crate", "Pine Hollow crate"]

  look_at(tab, "Two Churches")
  expect tab.texts(css(".incoming cite")) == ["Hatchet", "Rebecca"]
  expect tab.texts(css(".outgoing .tag")) == ["Quarry Hill crate"]
  tab.click("Moved Piranesi")
  expect tab.count(css(".outgoing .tag")) == 0 and tab.texts(css(".repack cite")) == ["Kindred"]
}

test "when the road clears, a book that was moved has to be moved back" {
  tab = open_tab("/")
  miss_stop(tab, "Quarry Hill")
  tab.click("Moved Kindred")
  tab.click("Put back on today's route")
  expect tab.texts(css(".way .tag")) == ["Pine Hollow crate", "Quarry Hill crate"]
  expect tab.count(css(".washout")) == 0 and tab.count(css(".outgoing li")) == 3
}

test "a reader whose stop is missed still wins a return, at their alternate" {
  tab = open_tab("/")
  miss_stop(tab, "Heron Landing")
  tab.click("Show Alder Ford")
  tab.click("Take back Braiding Sweetgrass from Mabel Okafor")
  expect tab.texts(css(".destination h2")) == ["Larkspur crate"]
  expect tab.is_visible("for Cal Yazzie, waiting since Jan 18")
}

test "a missed stop's books are delivered over the next two weeks" {
  tab = open_tab("/")
  miss_stop(tab, "Quarry Hill")
  tab.click("I've moved them all")
  tab.click("Show Alder Ford")
  drive_on(tab, stops: 3)
  tab.click("Hand over Piranesi to Hattie Boone")
  drive_on(tab, stops: 2)
  expect tab.texts(css(".stats dd")) == ["0", "1", "0", "1"]
  tab.click("Start the next run")
  tab.click("Hand over Kindred to Priya Raman")
  drive_on(tab, stops: 2)
  tab.click("Start the next run")
  look_at(tab, "Quarry Hill")
  expect tab.texts(css(".outgoing cite")) == ["The Overstory"]
  expect tab.texts(css(".incoming cite")) == ["Piranesi", "Rebecca", "Kindred"]
}

test "missing the next stop leaves its readers' numbers in view" {
  tab = open_tab("/")
  miss_stop(tab, "Alder Ford")
  expect tab.is_visible("Mabel Okafor · 555-0101")
  tab.click("Show Millrace")
  tab.click("Hand over Gilead to Mabel Okafor")
}

test "calling off a run misses just the stops that were still ahead" {
  tab = open_tab("/")
  drive_on(tab, stops: 2)
  look_at(tab, "Library")
  tab.click("Call off the rest of the run…")
  tab.click("Call it off")
  expect tab.texts(css(".stats dd")).last() == "4" and tab.is_visible("The run is over")
  expect tab.texts(css(".repack cite")) == ["Kindred", "Beloved"]
}

test "a reader who only has a book to bring back is named" {
  tab = open_tab("/")
  look_at(tab, "Two Churches")
  for (button, place) in [("Road closed…", "dialog"), ("Miss this stop", ".stop")] {
    tab.click(button)
    expect read_rows(tab, "{place} h3, {place} li")
      == ["Coming back", "Hatchet Eli Stoltz · 555-0111 Larkspur Alternate stop, today"]
    expect not tab.has_text(css(place), "No books")
  }

  expect tab.is_visible("Every book is where it belongs.")
}

test "a slip says to phone a reader who'll be met at their alternate" {
  tab = open_tab("/")
  scan(tab, "B103")
  expect tab.texts(css(".destination h2")) == ["Two Churches crate"]
  expect not tab.has_text(css(".slip"), "alternate") and not tab.has_text(css(".slip"), "555")
  tab.click("Done, it's there")
  tab.click("Undo")

  miss_stop(tab, "Two Churches")
  scan(tab, "B103")
  expect tab.texts(css(".destination h2")) == ["Larkspur crate"]
  expect tab.is_visible("for Eli Stoltz, waiting since Feb 9")
  expect tab.texts(css(".slip .alert"))
    == ["Larkspur is Eli Stoltz's alternate stop, so let them know at 555-0111."]
}

test "books that are coming back are listed apart from those that are going out" {
  tab = open_tab("/")
  var rows: List<Text> = [
    "Coming back",
    "Braiding Sweetgrass Mabel Okafor · 555-0101 Millrace Alternate stop, today",
    "The Hobbit Tom Reddick · 555-0102 Alder Ford Next visit, Mar 15",
    "Going out",
    "Gilead Mabel Okafor · 555-0101 Millrace crate Alternate stop, today",
    "Charlotte's Web June Whitlock · 555-0103 Pine Hollow crate Alternate stop, Mar 8",
  ]
  if each(false, true) {
    take_back(tab, "The Hobbit", "Tom Reddick")
    rows.remove(2)
  }

  for (button, place) in [("Road closed…", "dialog"), ("Miss this stop", ".stop")] {
    tab.click(button)
    expect read_rows(tab, "{place} h3, {place} li") == rows
  }
}

test "a preview that's too long for a phone opens at its top" {
  tab = open_tab("/")
  tab.resize(360, 600)
  tab.click("Road closed…")
  expect tab.bounding_box(css("dialog h2")).y >= 0.0
}

test "the page says that no books were waiting only if none was" {
  tab = open_tab("/")
  miss_stop(tab, "Two Churches")
  scan(tab, "B106")
  tab.click("Done, it's there")
  expect tab.texts(css(".stop > .muted")) == ["No books are left to go out or come back."]
  tab.click("Put back on today's route")
  tab.click("Road closed…")
  expect tab.texts(css("dialog .muted")) == ["No books were waiting for this stop."]
}

test "each stop of a run that was called off names its readers" {
  tab = open_tab("/")
  look_at(tab, "Library")
  tab.click("Call off the rest of the run…")
  tab.click("Call it off")
  look_at(tab, "Two Churches")
  expect read_rows(tab, ".stop li")
    .has("Hatchet Eli Stoltz · 555-0111 Two Churches Next visit, Mar 15")
}

test "a reader with no phone is still named, and their slip still mentions the alternate" {
  tab = open_tab("/records")
  tab.click("Readers")
  tab.click("Eli Stoltz")
  tab.type("Phone number", "")
  tab.click("Save")
  tab.click("Today")
  miss_stop(tab, "Two Churches")
  expect read_rows(tab, ".stop li") == ["Hatchet Eli Stoltz Larkspur Alternate stop, today"]
  scan(tab, "B103")
  expect tab.is_visible("Larkspur is Eli Stoltz's alternate stop, so let them know.")
}

const todays_stops: List<Text> = [
  "Alder Ford", "Millrace", "Quarry Hill", "Heron Landing", "Two Churches", "Larkspur",
]

data Call { phone: Text, stop: Text, day: Text, is_alternate: Bool }

// What a reader has to be told, worked out from the sample's sheet and the stops that were missed.
fn call_for(name: Str, missed: [Text]) -> Call {
  rows = sample.sheet_text(:readers, january(1))
  row = rows.lines().first_where(line => line.starts_with(name)) else panic("a sample's reader")
  [_, home, alternate, phone] = row.split(',').list() else panic("four columns")
  is_alternate = missed.has(home) and alternate != "" and not missed.has(alternate)
  stop = if is_alternate { alternate } else { home }
  day = if missed.has(stop) { "Mar 15" } else if todays_stops.has(stop) { "today" } else { "Mar 8" }
  Call { phone, stop, day, is_alternate }
}

fn expect_named(tab: BrowserTab, place: Str, titles: [Text], readers: [Text], missed: [Text]) {
  rows = read_rows(tab, "{place} li")
  expect rows.size == titles.size and tab.has_text(css(place), "No books") == titles.is_empty()
  for at, title in titles {
    call = call_for(readers[at], missed)
    expect rows.any(row => {
      row.starts_with("{title} {readers[at]} · {call.phone} {call.stop}")
        and row.ends_with(call.day)
    })
  }
}

test "in any order of misses and returns, the page names each reader who has to be told" {
  set_time_limit(120s)

  // Each day takes many seconds in Chromium, so just a few are drawn.
  var chance = random.new(each(0..4))
  var stops = copy todays_stops, barcodes = List.filled_by(8, n => "B{101 + n}")
  chance.shuffle(edit stops)
  chance.shuffle(edit barcodes)

  tab = open_tab("/")
  for at, stop in stops {
    missed = stops[..at + 1]
    look_at(tab, stop)
    titles = tab.texts(css(".stop li:not(.done) cite"))
    readers = tab.texts(css(".stop li:not(.done) b"))
    tab.click("Road closed…")
    expect_named(tab, "dialog", titles, readers, missed)
    tab.click("Miss this stop")
    expect_named(tab, ".stop", titles, readers, missed)

    scan(tab, barcodes[at])
    if tab.texts(css(".destination p")).last()?.strip_prefix("for ") is some(line) {
      call = call_for(line.cut(',').0, missed)
      for word in ["alternate", call.phone] {
        expect tab.has_text(css(".slip"), word) == call.is_alternate
      }
    }

    tab.click("Done, it's there")
  }
}
