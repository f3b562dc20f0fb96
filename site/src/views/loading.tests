import json
import test_tabs { css, open_tab }
import ../rules/sheets { Sheet }
import ./driver {
  destination, load_sheet, open_empty, open_sheet_file, paste_sheet, restore, saved, scan,
  show_sheet, skipped,
}

with test_tabs

test "a driver loads her own lists, packs, and passes a return on" {
  tab = open_empty()
  load_sheet(tab, "Route", "stop,date\nFord,2027-03-02\nMill,2027-03-02", rows: 2)
  paste_sheet(tab, "Readers", "reader,stop\nAnn,Ford\nBo,Mill\nCy,Mil")
  expect skipped(tab) == ["Row 4: There's no stop called “Mil” on the route."]
  tab.click("Load 2 rows")
  load_sheet(
    tab,
    "Reservations",
    "reader,title,author,reserved\nBo,Emma,Austen,2027-02-01\nAnn,Dune,Herbert,2027-02-02",
    rows: 2,
  )
  load_sheet(tab, "Due back", "barcode,title,reader,due\n1,emma,ann,2027-03-02")
  load_sheet(tab, "On the van", "barcode,title\n2,Dune\n3,Dune\n4,Dune", rows: 3)
  expect tab.texts(css("[role=tab] .badge")) == ["2", "2", "2", "1", "3"]

  tab.click("Today")
  expect tab.is_visible("No stops on this day")
  expect tab.texts(css(".way .tag")) == ["Shelves", "Ford crate"]
  tab.click("Start the next run")
  tab.click("Take back Emma from Ann")
  expect tab.texts(css(".destination h2")) == ["Mill crate"]
}

test "a file is previewed and not loaded, and its rows stay with their own list" {
  tab = open_tab("/load")
  open_sheet_file(tab, "Route", "stop;date\nCrow Gap;2027-03-01")
  paste_sheet(tab, "Readers", "name,stop\nAnn,Ford")
  expect tab.is_visible("The first row needs a column called “reader”.")
  expect tab.is_disabled("Load 0 rows")
  show_sheet(tab, "Route")
  expect tab.is_visible("Load 1 row") and tab.is_disabled("Undo")
}

test "each screen of an empty van says so" {
  tab = open_empty()
  for (link, sentence) in [
    ("Today", "The van has nowhere to go yet"),
    ("Crates", "The shelves are bare."),
    ("Route", "There are no stops yet."),
    ("Records", "Nobody is waiting for a book."),
    ("Books", "There are no books yet."),
    ("Readers", "There are no readers yet."),
  ] {
    tab.click(link)
    expect tab.is_visible(sentence)
  }
}

test "the records are replaced only after a yes, and Undo brings them back" {
  tab = open_tab("/")
  tab.click("Hand over Gilead to Mabel Okafor")
  before = saved(tab)
  tab.click("Load")
  button = each("Start empty…", "Use the sample…")
  tab.click(button)
  tab.click("Cancel")
  expect saved(tab) == before

  tab.click(button)
  tab.click("Replace")
  expect saved(tab).exchanges.is_empty()
  tab.click("Undo")
  expect saved(tab) == before
}

test "a backup carries the run to another device, and a damaged one is refused" {
  tab = open_tab("/")
  tab.click("Hand over Gilead to Mabel Okafor")
  tab.click("Load")
  tab.click("Download a backup")
  saved = tab.downloads()[0].body

  phone = open_tab("/load", browser: "phone")
  phone.add_file("cut.json", "application/json", saved[..900])
  phone.click("Restore a backup")
  phone.type(css("input[accept='.json']"), "cut.json")
  expect phone.is_visible("That file isn't a backup from this page, or it's damaged.")
  restore(phone, saved)
  phone.click("Today")
  expect phone.texts(css(".done cite")) == ["Gilead"]
}

test "rows that haven't been loaded are still there after a look at another screen" {
  tab = open_tab("/load")
  rows = "reader,stop\nAnn,Crow Gap"
  paste_sheet(tab, "Readers", rows)
  for link in ["Records", "Load"] { tab.click(link) }
  expect tab.value("Rows to load") == rows
  expect skipped(tab) == ["Row 2: There's no stop called “Crow Gap” on the route."]
}

test "loading a sheet empties its box, skipped rows included, and Undo doesn't refill it" {
  tab = open_tab("/load")
  rows = "reader,title,reserved\nTom Reddick,Dune,2027-02-01\nAda Pike,Holes,2027-02-02"
  expect load_sheet(tab, "Reservations", rows) == ["Row 3: There's no reader called “Ada Pike”."]
  expect tab.value("Rows to load") == ""
  tab.click("Undo")
  expect tab.is_visible("Undone: loading a sheet") and tab.value("Rows to load") == ""
}

test "each list keeps its rows, wherever the driver goes and however she comes back" {
  tab = open_tab("/load")
  labels = Sheet.all.map(sheet => Text(sheet.label))
  for label in labels { paste_sheet(tab, label, "rows for {label}") }
  tab.click(each("Today", "Crates", "Records"))
  if each(true, false) { tab.click("Load") } else { tab.back() }
  for label in labels {
    tab.click(css("[role=tab]", showing: label))
    expect tab.value("Rows to load") == "rows for {label}"
  }
}

test "a backup that was edited into something that the page never allows is refused" {
  (from, to) = each(
    (`"next_visit":"2027-03-08"`, `"next_visit":"2027-02-08"`),
    ("Tom Reddick", "Mabel Okafor"),
    (`"reader":4,"book"`, `"reader":9,"book"`),
    ("Millrace", "Alder Ford"),
  )
  tab = open_tab("/load")
  edited = json.encode(saved(tab)).replace(from, to)
  tab.add_file("edited.json", "application/json", edited.bytes)
  tab.click("Restore a backup")
  tab.type(css("input[accept='.json']"), "edited.json")
  expect tab.is_visible("That file isn't a backup from this page, or it's damaged.")
}

test "an author's surname may come first, and a row that makes another book is noted" {
  (author, notes, place) = each(
    (`"Tolkien, J. R. R."`, List<Text>(), "Heron Landing crate"),
    ("Tolkien", ["Row 2 makes another book than The Hobbit by J. R. R. Tolkien."], "Shelves"),
  )
  tab = open_tab("/load")
  row = "Nora Finch,The Hobbit,{author},2027-02-01"
  expect load_sheet(tab, "Reservations", "reader,title,author,reserved\n{row}") == notes
  tab.click("Today")
  scan(tab, "B102")
  expect destination(tab) == [place]
  expect tab.has_text(css(".slip"), "for Nora Finch") == notes.is_empty()
}

test "the preview names each heading that it ignores, and refuses one that's repeated" {
  tab = open_tab("/load")
  row = "Ada Pike,Quarry Hill,Larkspur,555-0120"
  paste_sheet(tab, "Readers", "reader,stop,alternate stop,phone number\n{row}")
  expect tab.texts(css("form li")) == ["“alternate stop” is ignored.", "“phone number” is ignored."]
  expect tab.is_enabled("Load 1 row")
  paste_sheet(tab, "Readers", "reader,stop,phone,Phone\n{row}")
  expect tab.is_visible("The heading “phone” is repeated. Keep just one such column.")
  expect tab.is_disabled("Load 0 rows")
}

const with_dittos: List<Text> = [
  "reader\ttitle\tauthor\treserved",
  "Tom Reddick\tPersuasion\tJane Austen\t2027-02-01",
  "Walt Dunning\tEmma\t\"\t2027-02-02",
  "Nora Finch\tSanditon\t\"\t2027-02-20",
]

test "a sheet with ditto marks is refused at the first, whether it's pasted or from a file" {
  text = with_dittos[..each(4, 3)].join("\n").replace("\t", each("\t", ","))
  tab = open_tab("/load")
  if each(true, false) {
    paste_sheet(tab, "Reservations", text)
  } else {
    open_sheet_file(tab, "Reservations", text)
  }

  expect tab.is_visible("Line 3 has a cell of just a quote mark. Write that cell out in full.")
  expect tab.is_disabled("Load 0 rows")
}

test "other quoted cells load, and the preview names a row that runs over several lines" {
  tab = open_tab("/load")
  rows = "Ada New,Millrace,\"1 Mill Lane\nMillrace\"\nBen New,Millrace,2 Mill Lane"
  expect load_sheet(tab, "Readers", "reader,stop,address\n{rows}", rows: 2)
    == ["“address” is ignored.", "Row 2 runs over several lines, from line 2 to line 3."]
  expect saved(tab).van.route.readers.values()[14..].map(it => it.name) == ["Ada New", "Ben New"]

  pasted = "barcode\ttitle\tauthor\nB413\t\"C\" Is for Corpse\tSue Grafton"
  expect load_sheet(tab, "On the van", pasted) == []
  expect saved(tab).van.copies["B413"].book.title == `"C" Is for Corpse`
}
