import test_tabs { BrowserTab, css, open_tab, wait }
import ./driver { destination, load_sheet, look_at, places, sample_log, saved, scan_at_focus }

with test_tabs

fn open_persuasion() -> BrowserTab {
  tab = open_tab("/")
  scan_at_focus(tab, "B210")
  tab
}

test "a stack goes on past books that are on the van" {
  tab = open_tab("/")
  scan_at_focus(tab, "B101")
  expect destination(tab) == ["Heron Landing crate"]
  scan_at_focus(tab, "B204")
  expect tab.texts(css("dialog cite")) == ["Piranesi"] and destination(tab) == []
  scan_at_focus(tab, "B103")
  expect destination(tab) == ["Two Churches crate"] and tab.count(css("dialog")) == 1
  scan_at_focus(tab, "B101")
  expect tab.texts(css("dialog cite")) == ["Braiding Sweetgrass"]
  expect tab.is_visible("This copy is set aside for Cal Yazzie, so nobody else can borrow it.")
  scan_at_focus(tab, "B104")
  expect destination(tab) == ["Shelves"]
  tab.click("Done, it's there")
  look_at(tab, "Library")
  expect tab.texts(css(".stats dd")) == ["3", "0", "0", "0"]
}

test "a card ignores its own barcode, and another closes it without lending" {
  tab = open_persuasion()
  scan_at_focus(tab, "B210")
  expect tab.texts(css("dialog cite")) == ["Persuasion"]
  expect tab.value("Reader") == "" and tab.count(css(".alert.danger")) == 0
  scan_at_focus(tab, "B102")
  expect tab.texts(css("dialog cite, .destination h2")) == ["The Hobbit", "Shelves"]
  expect places(tab, ["B210"]) == ["Shelves"]
}

test "a name that's keyed in on a card is lent the book" {
  tab = open_persuasion()
  scan_at_focus(tab, "Tom Reddick")
  expect tab.is_visible("Lent to Tom Reddick until Mar 15.")
  expect places(tab, ["B210"]) == ["Tom Reddick"]
}

test "a spare is refused to a reader who has another copy set aside, and lent to the next" {
  tab = open_tab("/")
  load_sheet(tab, "On the van", "barcode,title\nB300,Gilead")
  driver.lend(tab, "B300", "Mabel Okafor")
  expect tab.texts(css("dialog .alert")) == ["That reader is already in line for this title."]
  tab.type("Reader", "Tom Reddick")
  tab.click("Lend for two weeks")
  expect places(tab, ["B300", "B201"]) == ["Tom Reddick", "Alder Ford crate"]
}

test "an unknown barcode in the Reader field is a name, and doesn't spoil the next scan" {
  tab = open_persuasion()
  for barcode in ["B999", "B210"] {
    scan_at_focus(tab, barcode)
    expect tab.texts(css("dialog .alert")) == ["There's no reader called “B999”."]
    expect tab.value("Reader") == "B999"
  }

  scan_at_focus(tab, "B102")
  expect tab.texts(css("dialog cite, .destination h2")) == ["The Hobbit", "Shelves"]
}

test "a slow scan counts in the Reader field, even after a refused name" {
  tab = open_persuasion()
  if each(true, false) { scan_at_focus(tab, "Nobody") }
  for key in ["b", "1", "0", "2", "enter"] {
    wait(1500ms)
    tab.press(key)
  }

  expect tab.texts(css("dialog cite, .destination h2")) == ["The Hobbit", "Shelves"]
}

test "one card gives way to the next, which starts afresh" {
  tab = open_persuasion()
  for barcode in ["B999", "B211"] { scan_at_focus(tab, barcode) }
  expect tab.texts(css("dialog cite, dialog .alert")) == ["Watership Down"]
  expect tab.is_focused("Reader") and tab.value("Reader") == ""
}

test "a scan doesn't press Hand over" {
  tab = open_tab("/")
  scan_at_focus(tab, "B204")
  tab.focus("Hand over to Hattie Boone")
  scan_at_focus(tab, "B999")
  expect tab.count(css("dialog")) == 0 and saved(tab) == sample_log()
  expect tab.has_text(css(".alert.danger"), "No book has the barcode B999.")
}

test "a card's own book is taken back if another tab has lent it" {
  (first, second) = (open_persuasion(), open_persuasion())
  scan_at_focus(second, "Tom Reddick")
  expect first.is_visible("With Tom Reddick")
  scan_at_focus(first, "B210")
  expect first.texts(css("dialog cite, .destination h2")) == ["Persuasion", "Shelves"]
}

test "a barcode that's also a reader's name is a name in the Reader field" {
  tab = open_tab("/load")
  load_sheet(tab, "Readers", "reader,stop\nb102,Alder Ford")
  tab.click("Today")
  for keys in ["B210", "B102"] { scan_at_focus(tab, keys) }
  expect places(tab, ["B210", "B102"]) == ["b102", "Tom Reddick"]
}

test "a reader can be picked from the list after typing a barcode" {
  tab = open_tab("/load")
  load_sheet(tab, "Readers", "reader,stop\nRoom B102,Alder Ford")
  tab.click("Today")
  scan_at_focus(tab, "B210")
  tab.type("Reader", "B102")
  for key in ["down", "enter"] { tab.press(key) }
  expect tab.value("Reader") == "Room B102" and places(tab, ["B102"]) == ["Tom Reddick"]
}

test "a barcode is a name for the Lend button, and on other screens" {
  tab = open_persuasion()
  tab.type("Reader", "B102")
  tab.click("Lend for two weeks")
  expect tab.is_visible("There's no reader called “B102”.")
  for label in ["Close", "Crates", "Persuasion, B210"] { tab.click(label) }
  scan_at_focus(tab, "B102")
  expect tab.is_visible("There's no reader called “B102”.") and saved(tab) == sample_log()
}
