import json
import test_tabs { BrowserTab, css, open_tab }
import ./views/driver {
  author_field, drive_on, miss_stop, open_empty, open_sheet_file, saved, scan, scan_at_focus,
  title_field,
}

with test_tabs

fn preview_rows(tab: BrowserTab, sheet: Str, columns: Str, count: Size, row: fn(Int) -> Text) {
  open_sheet_file(tab, sheet, "{columns}\n{List.filled_by(count, n => row(n)).join("\n")}")
}

fn load_rows(tab: BrowserTab, sheet: Str, columns: Str, count: Size, row: fn(Int) -> Text) {
  preview_rows(tab, sheet, columns, count, row)
  tab.click(css("form .primary"))
}

// There are two copies of each title.
fn book(n: Int) -> Text { "The Collected Almanac Volume {n % 1500},Author {n % 1500}" }

fn reservation(n: Int) -> Text { "Reader {n},{book(n % 200)},2027-02-01" }

fn open_with_reservations() -> BrowserTab {
  tab = open_empty()
  load_rows(tab, "Route", "stop,date", 36, n => "Stop {n},2027-03-0{n / 9 + 1}")
  load_rows(tab, "Readers", "reader,stop", 400, n => "Reader {n},Stop {n % 36}")
  load_rows(tab, "Reservations", "reader,title,author,reserved", 400, reservation)
  tab
}

test "a full-sized van can be loaded, reopened and driven" {
  set_time_limit(120s)
  tab = open_with_reservations()
  load_rows(
    tab,
    "Due back",
    "barcode,title,author,reader,due",
    800,
    n => "{n},{book(n)},Reader {(n + 7) % 400},2027-03-01",
  )
  load_rows(tab, "On the van", "barcode,title,author", 2200, n => "{n + 800},{book(n + 800)}")
  tab.click("Crates")
  tab.click("I've moved them all")
  tab.reload()
  expect tab.texts(css(".stats dd")) == ["200", "2000", "800", "3000"]

  // Reader 220 is ahead today, and got the shelves' copy of volume 20. That leaves Reader 20.
  tab.click("Today")
  scan(tab, "20")
  expect tab.texts(css(".destination h2")) == ["Stop 20 crate"]
  scan_at_focus(tab, "21")
  expect tab.texts(css(".destination h2")) == ["Stop 21 crate"]
  for barcode in ["2999", "122"] { scan_at_focus(tab, barcode) }
  expect tab.texts(css("dialog cite")) == ["The Collected Almanac Volume 122"]
  expect tab.count(css(".slip")) == 1
  tab.press("enter")

  // Stop 0 has twelve readers, with two books out each.
  miss_stop(tab, "Stop 0")
  expect tab.count(css(".meeting")) == 24

  // A spare turns out to be volume 100, which Reader 300 lost a tie for.
  scan(tab, "2999")
  tab.click("Correct…")
  tab.type(title_field(), "the collected almanac volume 100")
  tab.type(author_field(), "")
  expect tab.has_text(css("dialog .alert"), "2999 will be set aside for Reader 300,")
  tab.click("Save")
  expect tab.is_visible("2999 is now The Collected Almanac Volume 100, by Author 100.")
}

test "a sheet of loans can end every reservation, and the old sheet then brings none back" {
  set_time_limit(120s)
  tab = open_with_reservations()
  preview_rows(tab, "Due back", "barcode,reader,title,author,due", 400, n => "{n},{reservation(n)}")
  expect tab.count(css(".ending li")) == 400
  tab.click("Load 400 rows")
  tab.reload()
  preview_rows(tab, "Reservations", "reader,title,author,reserved", 400, reservation)
  expect tab.count(css(".skipped li"), showing: "is over") == 400
}

test "every reader of a full-sized van can be a no-show, and all can be back on one run" {
  set_time_limit(120s)
  tab = open_with_reservations()
  load_rows(tab, "On the van", "barcode,title,author", 3000, n => "{n},{book(n)}")

  // Nobody comes for a fortnight, and each of the 400 readers has a copy set aside.
  var log = saved(tab)
  for _ in 0..4 {
    while log.van.route.current_stop() is some(stop) { log.leave_stop(stop) }
    log.start_next_run()
  }

  for barcode in log.van.line.values().filter_map(wish => wish.set_aside) {
    log.van.repack(barcode)
  }

  tab.store(:unsent, "logbook", json.encode(log))
  tab.visit("/")
  tab.click("Drive on")
  expect tab.count(css(".forfeits li")) == 12
  tab.click("Leave anyway")
  drive_on(tab, stops: 8)
  expect tab.count(css(".no-shows li")) == 103

  log = saved(tab)
  for id in log.van.route.readers.keys() { log.van.mark_away(id, log.van.route.next_run()) }
  tab.store(:unsent, "logbook", json.encode(log))
  tab.reload()
  tab.click("Start the next run")
  van = saved(tab).van
  expect van.away.is_empty() and van.line.all((_, wish) => wish.set_aside is not none)
}
