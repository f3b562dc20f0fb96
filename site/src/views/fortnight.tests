import test_tabs { BrowserTab, css, open_tab }
import ./driver { drive_on, look_at, scan }

with test_tabs

test "a stop that's dragged to the end of its day is driven to last" {
  tab = open_tab("/route")
  tab.drag(css(".names b", text: "Alder Ford"), css(".names small", text: "3:45 at the grange"))
  tab.click("Today")
  expect tab.texts(css(".stop h2")) == ["Millrace"]
  expect tab.texts(css(".sign b"))[4..] == ["Larkspur", "Alder Ford", "Library"]
}

test "a stop can be added, moved to another day and removed" {
  tab = open_tab("/route")
  tab.click("Add a stop")
  tab.type("Name", "Crow Gap")
  tab.type("Next visit", "2027-02-28")
  tab.click("Save")
  expect tab.is_visible("The next visit can't be earlier than the run that you're on.")
  tab.type("Next visit", "2027-03-03")
  tab.click("Save")
  expect tab.texts(css(".day h2")) == ["Monday, Mar 1", "Wednesday, Mar 3", "Monday, Mar 8"]

  tab.click("Edit Crow Gap")
  tab.type("Next visit", "2027-03-08")
  tab.click("Save")
  expect tab.texts(css(".day:last-child b")) == ["Pine Hollow", "Saltmarsh", "Crow Gap"]
  tab.click("Remove Crow Gap")
  tab.click("Remove Saltmarsh")
  expect tab.is_visible("That stop still has readers, or books in its crate.")
  expect tab.texts(css(".day:last-child b")) == ["Pine Hollow", "Saltmarsh"]
}

fn add_stop(tab: BrowserTab, name: Str) {
  tab.click("Add a stop")
  tab.type("Name", name)
  tab.click("Save")
}

test "a new stop doesn't list what was done at one that was removed" {
  tab = open_tab("/route")
  add_stop(tab, "County Fair")
  tab.click("Today")
  drive_on(tab, stops: 6)
  scan(tab, "B102")
  tab.click("Done, it's there")
  expect tab.texts(css(".stop cite")) == ["The Hobbit"]

  for button in ["Route", "Remove County Fair"] { tab.click(button) }
  add_stop(tab, "Crow Gap")
  tab.click("Today")
  expect tab.texts(css(".stop h2, .stop cite")) == ["Crow Gap"]
  look_at(tab, "Library")
  expect tab.texts(css(".stats dd")) == ["1", "0", "0", "0"]
}
