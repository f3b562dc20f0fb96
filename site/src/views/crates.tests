import test_tabs { BrowserTab, css, open_tab }
import ./driver { field, load_sheet, miss_stop, take_back }

with test_tabs

fn crate_titles(tab: BrowserTab, stop: Str) -> List<Text> {
  tab.texts(css("[aria-label='{stop} crate'] .spine"))
}

test "the crates, the shelves and the totals follow each exchange" {
  tab = open_tab("/")
  take_back(tab, "Braiding Sweetgrass", "Mabel Okafor")
  take_back(tab, "The Hobbit", "Tom Reddick")
  tab.click("Hand over Gilead to Mabel Okafor")
  expect crate_titles(tab, "Alder Ford") == ["Charlotte's Web"]

  tab.click("Crates")
  expect tab.texts(css(".stats dd")) == ["9", "17", "7", "33"]
  expect crate_titles(tab, "Heron Landing") == ["Braiding Sweetgrass", "H Is for Hawk"]
  expect tab.texts(css(".shelf .spine"))[..5]
    == ["The Hobbit", "Persuasion", "Watership Down", "Salt, Fat, Acid, Heat", "Plainsong"]
  expect tab.count(css(".shelf .spine")) == 17
  tab.click("Braiding Sweetgrass, B101")
  expect tab.is_visible("Hand over to Cal Yazzie")
}

test "a book is drawn in its new crate only once it has been moved" {
  tab = open_tab("/")
  miss_stop(tab, "Quarry Hill")
  tab.click("Crates")
  expect crate_titles(tab, "Quarry Hill").size == 3
  tab.click("I've moved them all")
  expect crate_titles(tab, "Quarry Hill") == ["The Overstory"]
  expect crate_titles(tab, "Two Churches") == ["Piranesi"]
  expect tab.texts(css(".nameplate small")).last() == "1 book · Mar 15"
}

test "a long shelf is counted in full but drawn in part, and a search offers six of its copies" {
  tab = open_tab("/")
  rows = List.filled_by(80, at => "C{at + 1},Dune")
  load_sheet(tab, "On the van", "barcode,title\n{rows.join("\n")}", rows: 80)
  tab.click("Crates")
  expect tab.texts(css(".stats dd")) == ["9", "96", "8", "113"]
  expect tab.count(css(".shelf .spine")) == 90
  expect tab.is_visible("And 6 more, which are listed under Records.")
  tab.click("Today")
  tab.type(field, "dune")
  expect tab.texts(css("[role=option] small"))
    == ["B216", "C1", "C2", "C3", "C4", "C5"].map(barcode => "{barcode} · Shelves")
}
