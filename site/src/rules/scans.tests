import ./entry { ReaderDetails }
import ./fixtures { valley }
import ./line { Book }

// B2 is a reader's name as well as a barcode.
fn stocked_van() -> Bookmobile {
  var van = Bookmobile(valley())
  for barcode in ["B1", "B2"] {
    van.add_copy(barcode, Book { title: "Emma", author: "Austen" })
  }

  entry.save_reader(edit van, none, ReaderDetails { name: "B2", home: "Ford" })
  van
}

// In `keys`, a bar stands for a pause. The others are `gap` apart, and so is the Enter.
fn entered(keys: Str, gap: Duration) -> Entered {
  var keying = Keying()
  for run in keys.split('|') {
    for at, key in run.chars.list() {
      keying.add("{key}", if at == 0 { 1s } else { gap })
    }
  }

  Entered.after(keying, gap, stocked_van())
}

table Case | keys: Str | gap: Duration | barcode: Str | in_reader: Str? | in_date: Bool
    | in_title: Bool {
  fast       | "b1"    | 10ms  | "B1"   | "b1" | true  | true
  slow       | "b1"    | 300ms | "B1"   | "b1" | false | true
  paused     | "to|b1" | 10ms  | "B1"   | "b1" | true  | true
  run_on     | "tob1"  | 10ms  | "TOB1" | none | false | true
  slow_later | "to|b1" | 300ms | "TOB1" | none | false | true
  unknown    | "b9"    | 10ms  | "B9"   | none | false | false
  name       | "b2"    | 10ms  | "B2"   | none | true  | true
}

test "each field has its own answer to the same keys" {
  (case, van) = (each(Case.all), stocked_van())
  (enter, typed) = (entered(case.keys, case.gap), case.keys.replace("|", ""))
  expect enter.scan_outside_fields() == case.barcode
  expect enter.scan_in_counter(typed) == case.barcode
  expect enter.scan_in_reader(typed, "", van) == case.in_reader
  expect enter.is_scan_in_date() == case.in_date
  expect enter.is_scan_in_correction(van) == case.in_title
}

test "a slow scan counts after a name that was refused, but only if that's still there" {
  enter = entered("b1", 300ms)
  expect enter.scan_in_reader("Zedb1", "Zed", stocked_van()) == "b1"
  expect enter.scan_in_reader("Zeb1", "Zed", stocked_van()) is none
}

test "Enter alone is no scan, and a burst that went elsewhere isn't this field's" {
  expect entered("", 10ms).scan_outside_fields() is none
  expect entered("b1", 10ms).scan_in_counter("b9") == "B9"
  expect entered("b1", 10ms).scan_in_reader("Zed", "", stocked_van()) is none
}
