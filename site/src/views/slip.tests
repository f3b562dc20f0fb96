import test_tabs { BrowserTab, css, open_tab }
import ./driver { scan_at_focus }

with test_tabs

const field = "Return or lend any book"

fn destination(tab: BrowserTab) -> List<Text> { tab.texts(css(".destination h2")) }

test "each book of a stack is taken back, with nothing pressed between the scans" {
  tab = open_tab("/")
  tab.click(field)
  var slips = List<Text>()
  for number in 101..=106 {
    scan_at_focus(tab, "B{number}")
    slips += destination(tab)
  }

  expect slips == [
    "Heron Landing crate",
    "Shelves",
    "Two Churches crate",
    "Shelves",
    "Quarry Hill crate",
    "Shelves",
  ]
  tab.press("enter")
  tab.click("Crates")
  expect tab.texts(css(".stats dd")) == ["12", "19", "2", "33"]
}
