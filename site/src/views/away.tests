import test_tabs { css, open_tab, wait }
import ./driver {
  destination, drive_as_usual, key_by_hand, lend, line_for, load_sheet, look_at, mark_away,
  miss_stop, moves, reserve, sample_log, save_absence, saved, scan, scan_at_focus, take_back,
}

with test_tabs

test "a reader who's away until a date gets nothing, and is back when that run starts" {
  set_time_limit(120s)
  tab = open_tab("/")
  mark_away(tab, "Mabel Okafor", until: "2027-03-01")
  expect tab.is_visible("The date has to be after the day of the run that you're on.")
  expect saved(tab) == sample_log()
  save_absence(tab, until: "2027-03-15")
  expect tab.texts(css("td .badge")) == ["Away until Mar 15"]
  expect moves(tab) == ["B201: Alder Ford crate to Shelves"]

  reserve(tab, "Mabel Okafor", "Persuasion")
  expect line_for(tab, "Persuasion") == ["Mabel Okafor, Mar 1: Away until Mar 15"]
  expect saved(tab).van.ticket_for("B210") is none
  lend(tab, "B216", "Mabel Okafor")
  expect tab.is_visible("That reader is away. Mark them back first.")
  tab.click("Close")
  lend(tab, "B201", "Tom Reddick")

  drive_as_usual(tab, "Mar 8", "Library")
  expect line_for(tab, "Gilead") == ["Mabel Okafor, Feb 15: Away until Mar 15"]
  drive_as_usual(tab, "Mar 15", "Alder Ford")
  expect moves(tab) == ["B210 · for Mabel Okafor: Shelves to Alder Ford crate"]
  expect line_for(tab, "Gilead") == ["Mabel Okafor, Feb 15: No. 1 in line"]
}

test "readers who are back on the same run share the spares as returns would be shared" {
  set_time_limit(120s)
  tab = open_tab("/")
  for reader in ["Hattie Boone", "Rosa Medina", "Wen Liu"] {
    mark_away(tab, reader, until: "2027-03-08")
  }

  reserve(tab, "Wen Liu", "Piranesi")
  drive_as_usual(tab, "Mar 8", "Pine Hollow")
  expect saved(tab).van.away.is_empty()
  expect line_for(tab, "Piranesi") == [
    "Hattie Boone, Feb 1: No. 1 in line",
    "Rosa Medina, Feb 24: No. 2 in line",
    "Wen Liu, Mar 1: B204 set aside",
  ]
  expect line_for(tab, "Beloved") == ["Rosa Medina, Feb 15: B208 set aside"]
  expect line_for(tab, "Pachinko") == ["Wen Liu, Feb 22: B209 set aside"]
}

test "a date can be changed or dropped, but not left blank, and Undo takes back each step" {
  tab = open_tab("/")
  mark_away(tab, "Wen Liu", until: "2028-03-15")
  tab.click("Change Wen Liu's date")
  expect tab.value("Away until") == "2028-03-15"
  tab.type("Away until", "")
  tab.click("Save")
  expect tab.is_visible("The date is missing.")
  save_absence(tab)
  tab.click("Mark Wen Liu back")
  expect saved(tab) == sample_log()

  for label in ["Away", "Away until Mar 15, 2028"] {
    tab.click("Undo")
    expect tab.texts(css("td .badge")) == [label]
  }
}

test "editing a reader or loading a sheet leaves them away, and a loaded reservation waits" {
  tab = open_tab("/")
  mark_away(tab, "Wen Liu", until: "2027-03-08")
  tab.click("Wen Liu")
  tab.type("Name", "Wen Li")
  tab.click("Save")
  load_sheet(tab, "Reservations", "reader,title,reserved\nWen Li,Dune,2027-02-02")
  load_sheet(tab, "Due back", "barcode,title,reader,due\nB300,Holes,Wen Li,2027-03-08")
  tab.reload()
  expect line_for(tab, "Dune") == ["Wen Li, Feb 2: Away until Mar 8"]
}

test "an Away form is refused once another tab has changed that absence" {
  (first, second) = (open_tab("/records?show=readers"), open_tab("/"))
  first.click("Mark Wen Liu away")
  mark_away(second, "Wen Liu", until: "2027-03-08")
  first.click("Save")
  expect first.is_visible("Another tab has changed this since you opened it. Open it again.")
  expect second.texts(css("td .badge")) == ["Away until Mar 8"]
}

test "an Away form is refused once another tab has changed its reader" {
  (first, second) = (open_tab("/"), open_tab("/records?show=readers"))
  first.click("Mark Tom Reddick away")
  second.click("Tom Reddick")
  second.type("Phone number", "555-0199")
  for tab in [second, first] { tab.click("Save") }
  expect first.is_visible("Another tab has changed this since you opened it. Open it again.")
  expect saved(first).van.away.is_empty()
}

test "a reader who's marked away from their row is listed at their stop, and comes back in turn" {
  tab = open_tab("/")
  look_at(tab, "Quarry Hill")
  tab.click(css(".outgoing [aria-label='Mark Hattie Boone away']"))
  save_absence(tab)
  expect moves(tab) == ["B204 · for Rosa Medina: Quarry Hill crate to Larkspur crate"]
  expect line_for(tab, "Piranesi")
    == ["Hattie Boone, Feb 1: Away", "Rosa Medina, Feb 24: B204 set aside"]

  tab.click("Today")
  expect tab.count(css(".away")) == 0
  look_at(tab, "Quarry Hill")
  expect tab.texts(css(".away .contact > *"))
    == ["Hattie Boone · 555-0106", "Away until further notice"]
  expect tab.texts(css(".incoming small")) == ["Hattie Boone · B104"]
  tab.click("Mark Hattie Boone back")
  expect line_for(tab, "Piranesi")
    == ["Hattie Boone, Feb 1: No. 1 in line", "Rosa Medina, Feb 24: B204 set aside"]

  for _ in 0..2 { tab.click("Undo") }
  expect moves(tab) == [] and saved(tab) == sample_log()
}

test "numbers in line skip a reader who's away, and a slip names them apart" {
  set_time_limit(120s)
  tab = open_tab("/")
  mark_away(tab, "Cal Yazzie")
  expect line_for(tab, "Braiding Sweetgrass") == [
    "Gus Tremblay, Jan 11: No. 1 in line",
    "Cal Yazzie, Jan 18: Away",
    "Ines Carvalho, Feb 15: No. 2 in line",
  ]
  tab.click("Today")
  scan(tab, "B101")
  expect destination(tab) == ["Millrace crate"] and tab.has_text(css(".slip"), "for Ines Carvalho")
  expect tab.texts(css(".others b")) == ["Gus Tremblay"]
  expect tab.texts(css(".slip .away li")) == ["Cal Yazzie, in line since Jan 18 · Away"]

  for label in ["Done, it's there", "Records", "Readers", "Mark Cal Yazzie back"] {
    tab.click(label)
  }

  expect line_for(tab, "Braiding Sweetgrass")[..2]
    == ["Gus Tremblay, Jan 11: No. 1 in line", "Cal Yazzie, Jan 18: No. 2 in line"]
  tab.click("Today")
  scan(tab, "B107")
  expect destination(tab) == ["Heron Landing crate"]
  expect tab.is_visible("for Cal Yazzie, waiting since Jan 18")
}

test "a return that only an away reader wants is shelved, and its slip names them" {
  tab = open_tab("/")
  mark_away(tab, "Eli Stoltz", until: "2027-04-01")
  tab.click("Today")
  scan(tab, "B103")
  expect destination(tab) == ["Shelves"]
  expect tab.texts(css(".slip .away li")) == ["Eli Stoltz, in line since Feb 9 · Away until Apr 1"]
}

test "a reader can be marked away from a finished row or a missed stop's, and still returns books" {
  set_time_limit(120s)
  tab = open_tab("/")
  take_back(tab, "The Hobbit", "Tom Reddick")
  tab.click("Mark Tom Reddick away")
  save_absence(tab)
  expect tab.texts(css(".away b")) == ["Tom Reddick"]

  miss_stop(tab, "Quarry Hill")
  tab.click(css(".diversions [aria-label='Mark Hattie Boone away']"))
  save_absence(tab, until: "2027-03-20")
  expect tab.texts(css(".away .contact > *")) == ["Hattie Boone · 555-0106", "Away until Mar 20"]
  tab.click("Show Alder Ford")
  drive_as_usual(tab, "Mar 1", "Two Churches")
  expect tab.count(css(".away")) == 0
  take_back(tab, "Rebecca", "Hattie Boone")
  expect tab.texts(css(".incoming .attendance .badge")) == ["Away until Mar 20"]
}

test "a scan doesn't save the Away form, but Enter alone in its date does" {
  tab = open_tab("/")
  tab.click("Mark Tom Reddick away")
  scan_at_focus(tab, "B102")
  tab.click("Until further notice")
  tab.type("Away until", "2027-04-01")
  scan_at_focus(tab, "B102")
  expect saved(tab) == sample_log() and tab.count(css("dialog .alert")) == 0
  tab.type("Away until", "2027-04-01")
  wait(1s)
  tab.press("enter")
  expect tab.texts(css(".away small")) == ["Away until Apr 1"]
}

test "a date that's keyed by hand saves the Away form, though it ends in a known barcode" {
  tab = open_tab("/")
  load_sheet(tab, "On the van", "barcode,title,author\n2027,Emma,Jane Austen")
  for label in ["Today", "Mark Tom Reddick away", "Until further notice"] { tab.click(label) }
  tab.press("tab")
  key_by_hand(tab, "04012027")
  expect tab.texts(css(".away small")) == ["Away until Apr 1"]
}
