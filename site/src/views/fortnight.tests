import test_tabs { css, open_tab }

with test_tabs

test "a stop that's dragged to the end of its day is driven to last" {
  tab = open_tab("/route")
  tab.drag(css(".names b", text: "Alder Ford"), css(".names small", text: "3:45 at the grange"))
  tab.click("Today")
  expect tab.texts(css(".stop h2")) == ["Millrace"]
  expect tab.texts(css(".sign b"))[4..] == ["Larkspur", "Alder Ford", "Library"]
}

test "a stop can be added, moved to another day and removed" {
  tab = open_tab("/route")
  tab.click("Add a stop")
  tab.type("Name", "Crow Gap")
  tab.type("Next visit", "2027-02-28")
  tab.click("Save")
  expect tab.is_visible("The next visit can't be earlier than the run that you're on.")
  tab.type("Next visit", "2027-03-03")
  tab.click("Save")
  expect tab.texts(css(".day h2")) == ["Monday, Mar 1", "Wednesday, Mar 3", "Monday, Mar 8"]

  tab.click("Edit Crow Gap")
  tab.type("Next visit", "2027-03-08")
  tab.click("Save")
  expect tab.texts(css(".day:last-child b")) == ["Pine Hollow", "Saltmarsh", "Crow Gap"]
  tab.click("Remove Crow Gap")
  tab.click("Remove Saltmarsh")
  expect tab.is_visible("That stop still has readers, or books in its crate.")
  expect tab.texts(css(".day:last-child b")) == ["Pine Hollow", "Saltmarsh"]
}
