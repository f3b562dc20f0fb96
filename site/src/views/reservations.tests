import test_tabs { BrowserTab, css, open_tab }
import ./driver { miss_stop }

with test_tabs

fn standings(tab: BrowserTab) -> List<Text> { tab.texts(css("td .badge")) }

test "the line reads the same after every stop has been missed" {
  tab = open_tab("/records")
  before = standings(tab)
  expect before[..4] == ["B208 set aside", "No. 1 in line", "No. 2 in line", "No. 3 in line"]
  tab.click("Today")
  for stop in tab.texts(css(".sign b"))[..6] { miss_stop(tab, stop) }
  tab.click("Records")
  expect standings(tab) == before
  expect tab.texts(css("tbody td"))[..4] == ["Beloved", "Rosa Medina", "Saltmarsh", "Feb 15, 2027"]
}

test "a reservation joins the line by its date, and a refusal keeps the form filled in" {
  tab = open_tab("/records")
  tab.click("Add a reservation")
  tab.type("Reader", "Cal Yazzie")
  tab.type(css("dialog [aria-label=Title]"), "Braiding Sweetgrass")
  tab.type("Reserved on", "2027-01-12")
  tab.click("Save")
  expect tab.is_visible("That reader is already in line for this title.")
  tab.type("Reader", "Wen Liu")
  tab.click("Save")
  expect tab.has_text(css("tr", showing: "Jan 12"), "No. 2 in line")
}

test "canceling passes the copy on, and asks for it to be moved" {
  tab = open_tab("/records")
  tab.click("Cancel Piranesi for Hattie Boone")
  tab.click("Keep it")
  expect tab.is_disabled("Undo")
  tab.click("Cancel Piranesi for Hattie Boone")
  tab.click("Cancel the reservation")
  tab.click("Today")
  expect tab.texts(css(".way .tag")) == ["Quarry Hill crate", "Larkspur crate"]
}
