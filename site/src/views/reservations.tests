import test_tabs { BrowserTab, css, open_tab }
import ./driver {
  destination, line_for, load_sheet, look_at, miss_stop, paste_sheet, restore, sample_log, saved,
  scan, skipped, title_field,
}

with test_tabs

fn standings(tab: BrowserTab) -> List<Text> { tab.texts(css("td .badge")) }

test "the line reads the same after every stop has been missed" {
  tab = open_tab("/records")
  before = standings(tab)
  expect before[..4] == ["B208 set aside", "No. 1 in line", "No. 2 in line", "No. 3 in line"]
  tab.click("Today")
  for stop in tab.texts(css(".sign b"))[..6] { miss_stop(tab, stop) }
  tab.click("Records")
  expect standings(tab) == before
  expect tab.texts(css("tbody td"))[..4] == ["Beloved", "Rosa Medina", "Saltmarsh", "Feb 15, 2027"]
}

test "a reservation joins the line by its date, and a refusal keeps the form filled in" {
  tab = open_tab("/records")
  tab.click("Add a reservation")
  tab.type("Reader", "Cal Yazzie")
  tab.type(title_field(), "Braiding Sweetgrass")
  tab.type("Reserved on", "2027-01-12")
  tab.click("Save")
  expect tab.is_visible("That reader is already in line for this title.")
  tab.type("Reader", "Wen Liu")
  tab.click("Save")
  expect tab.has_text(css("tr", showing: "Jan 12"), "No. 2 in line")
}

test "canceling passes the copy on, and asks for it to be moved" {
  tab = open_tab("/records")
  tab.click("Cancel Piranesi for Hattie Boone")
  tab.click("Keep it")
  expect tab.is_disabled("Undo")
  tab.click("Cancel Piranesi for Hattie Boone")
  tab.click("Cancel the reservation")
  tab.click("Today")
  expect tab.texts(css(".way .tag")) == ["Quarry Hill crate", "Larkspur crate"]
}

const cals_row = "reader,title,reserved\nCal Yazzie,Braiding Sweetgrass,2027-01-18"
const over = "That reservation is over. To bring it back, use Add a reservation."

fn cancel_cals() -> BrowserTab {
  tab = open_tab("/records")
  tab.click("Cancel Braiding Sweetgrass for Cal Yazzie")
  tab.click("Cancel the reservation")
  tab
}

test "an old sheet skips what was canceled or filled, here and wherever a backup is restored" {
  set_time_limit(120s)
  tab = cancel_cals()
  for label in ["Today", "Hand over Gilead to Mabel Okafor"] { tab.click(label) }
  scan(tab, "B201")
  tab.reload()
  rows = "{cals_row}\nMabel Okafor,gilead,2027-02-15"
  paste_sheet(tab, "Reservations", rows)
  expect skipped(tab) == ["Row 2: {over}", "Row 3: {over}"]
  expect tab.is_disabled("Load 0 rows")
  tab.click("Today")
  scan(tab, "B101")
  expect destination(tab) == ["Millrace crate"] and tab.has_text(css(".slip"), "for Ines Carvalho")

  for label in ["Done, it's there", "Load", "Download a backup"] { tab.click(label) }
  phone = open_tab("/load", browser: "phone")
  restore(phone, tab.downloads()[0].body)
  paste_sheet(phone, "Reservations", rows)
  expect skipped(phone) == ["Row 2: {over}", "Row 3: {over}"]
}

test "a row with another date is a new reservation" {
  tab = cancel_cals()
  expect load_sheet(tab, "Reservations", cals_row.replace("01-18", "02-28")) == []
  expect line_for(tab, "Braiding Sweetgrass").last() == "Cal Yazzie, Feb 28: No. 3 in line"
}

test "Add a reservation takes the date of one that's over" {
  tab = cancel_cals()
  tab.click("Add a reservation")
  tab.type("Reader", "Cal Yazzie")
  tab.type(title_field(), "Braiding Sweetgrass")
  tab.type("Reserved on", "2027-01-18")
  tab.click("Save")
  expect line_for(tab, "Braiding Sweetgrass")[1] == "Cal Yazzie, Jan 18: No. 2 in line"
}

test "Undo takes back the memory of an ending, and Redo restores it" {
  tab = cancel_cals()
  tab.click("Undo")
  paste_sheet(tab, "Reservations", cals_row)
  expect skipped(tab) == ["Row 2: That reader is already in line for this title."]
  tab.click("Redo")
  paste_sheet(tab, "Reservations", cals_row)
  expect skipped(tab) == ["Row 2: {over}"]
}

test "a loan in a sheet ends its reader's reservation, so their return goes to the next in line" {
  tab = open_tab("/load")
  loan = "barcode,title,reader,due\nB300,Braiding Sweetgrass,Cal Yazzie,2027-03-01"
  paste_sheet(tab, "Due back", loan)
  expect tab.texts(css(".ending li"))
    == ["Cal Yazzie's reservation for Braiding Sweetgrass will end."]
  tab.click("Load 1 row")
  expect line_for(tab, "Braiding Sweetgrass")
    == ["Gus Tremblay, Jan 11: No. 1 in line", "Ines Carvalho, Feb 15: No. 2 in line"]
  tab.click("Today")
  scan(tab, "B300")
  expect destination(tab) == ["Millrace crate"] and tab.has_text(css(".slip"), "for Ines Carvalho")
  tab.click("Done, it's there")
  look_at(tab, "Library")
  expect tab.texts(css(".stats dd")) == ["1", "0", "0", "0"]
  paste_sheet(tab, "Reservations", cals_row)
  expect skipped(tab) == ["Row 2: {over}"]
}

test "a loan in the form passes its reader's copy on, and one Undo takes it all back" {
  tab = open_tab("/records?show=books")
  tab.click("Add a book")
  tab.type(css("[name=barcode]"), "B301")
  tab.type(title_field(), "Piranesi")
  tab.click("It's out with a reader")
  tab.type("Reader", "Hattie Boone")
  for label in ["Save", "Reservations"] { tab.click(label) }
  expect not tab.has_text(css("tbody"), "Hattie Boone")
  expect tab.has_text(css("tr", showing: "B204 set aside"), "Rosa Medina")
  tab.click("Today")
  expect tab.texts(css(".way .tag")) == ["Quarry Hill crate", "Larkspur crate"]
  tab.click("Undo")
  expect saved(tab) == sample_log()
}
