// Old sheets that are loaded again after a name or a book has been put right.
import test_tabs { BrowserTab, css, open_tab }
import ./driver { author_field, destination, line_for, load_sheet, restore, scan }

with test_tabs

fn is_over(row: Int) -> Text {
  "Row {row}: That reservation is over. To bring it back, use Add a reservation."
}

test "a reservation that was filled after a renaming is over under the old name" {
  set_time_limit(120s)
  tab = open_tab("/")
  readers = "reader,stop\nAda Nwe,Alder Ford"
  reservations = "reader,title,reserved\nAda Nwe,Dune,2027-02-01"
  expect load_sheet(tab, "Readers", readers) == []
  expect load_sheet(tab, "Reservations", reservations) == []
  for label in ["Records", "Readers", "Ada Nwe"] { tab.click(label) }
  tab.type("Name", "Ada New")
  tab.click("Save")
  tab.reload()
  for label in ["Today", "Hand over Dune to Ada New"] { tab.click(label) }

  expect load_sheet(tab, "Readers", readers) == []
  expect load_sheet(tab, "Reservations", "{reservations}\nWalt Dunning,Dune,2027-02-25")
    == [is_over(2)]
  tab.click("Today")
  scan(tab, "B216")
  expect destination(tab) == ["Millrace crate"] and tab.has_text(css(".slip"), "for Walt Dunning")
}

test "a row with no author is still over once its book's author has been corrected" {
  set_time_limit(120s)
  tab = open_tab("/")
  reservations = "reader,title,reserved\nTom Reddick,Pale Fire,2027-02-01"
  expect load_sheet(tab, "On the van", "barcode,title,author\nB300,Pale Fire,Vladimir Nabakov")
    == []
  expect load_sheet(tab, "Reservations", reservations) == []
  for label in ["Today", "Hand over Pale Fire to Tom Reddick"] { tab.click(label) }
  scan(tab, "B300")
  tab.click("Done, it's there")
  scan(tab, "B300")
  tab.click("Correct…")
  tab.type(author_field(), "Vladimir Nabokov")
  tab.click("Save")

  expect load_sheet(tab, "Reservations", "{reservations}\nWalt Dunning,Pale Fire,2027-02-25")
    == [is_over(2)]
  expect load_sheet(tab, "Reservations", reservations.replace("02-01", "02-26")) == []
  expect line_for(tab, "Pale Fire")
    == ["Walt Dunning, Feb 25: B300 set aside", "Tom Reddick, Feb 26: No. 1 in line"]
}

// An earlier page made this on 2027-03-01, after the steps that `backup_after_renaming` takes.
const earlier_backup = embed "renamed_backup.json"

fn backup_after_renaming() -> List<u8> {
  tab = open_tab("/records?show=readers")
  for (former, current) in [("Wen Liu", "Wen Li"), ("Wen Li", "Wen Lee")] {
    tab.click(former)
    tab.type("Name", current)
    tab.click("Save")
  }

  for label in ["Load", "Download a backup"] { tab.click(label) }
  tab.downloads()[0].body
}

test "a backup carries a reader's earlier names, even if an earlier page made it" {
  set_time_limit(120s)
  tab = open_tab("/load", browser: "other")
  if each(true, false) {
    restore(tab, backup_after_renaming())
  } else {
    restore(tab, earlier_backup)
  }

  for label in ["Records", "Cancel Pachinko for Wen Lee", "Cancel the reservation"] {
    tab.click(label)
  }

  load_sheet(tab, "Readers", "reader,stop\nWen Liu,Saltmarsh")
  reservations = """
    reader,title,reserved
    Wen Liu,Pachinko,2027-02-22
    Wen Li,Pachinko,2027-02-22
    Wen Lee,Pachinko,2027-02-22
    Wen Liu,Pachinko,2027-02-23
    """
  expect load_sheet(tab, "Reservations", reservations) == [2, 3, 4].map(row => is_over(row))
  expect line_for(tab, "Pachinko") == ["Wen Liu, Feb 23: B209 set aside"]
}
