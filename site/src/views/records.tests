import test_tabs { css, open_tab }
import ./driver { author_field, miss_stop, title_field }

with test_tabs

test "a book that's entered as on loan joins its stop's list" {
  tab = open_tab("/records?show=books")
  tab.click("Add a book")
  tab.type(css("[name=barcode]"), "b101")
  tab.type(title_field(), "Anna Karenina")
  tab.type(author_field(), "Leo Tolstoy")
  tab.click("It's out with a reader")
  tab.type("Reader", "June Whitlock")
  tab.type("Due back on", "2027-03-03")
  tab.click("Save")
  expect tab.is_visible("Another book already has that barcode.")
  tab.type(css("[name=barcode]"), "b300")
  tab.click("Save")
  expect tab.texts(css("tbody td"))[..5]
    == ["Anna Karenina", "Leo Tolstoy", "B300", "With June Whitlock", "Mar 3, 2027"]
  tab.click("Today")
  expect tab.texts(css(".incoming cite")).first() == "Anna Karenina"
}

test "a reader who names an alternate after a miss gets their book there" {
  tab = open_tab("/")
  miss_stop(tab, "Quarry Hill")
  tab.click("I've moved them all")
  tab.click("Records")
  tab.click("Readers")
  tab.click("Otis Lindqvist")
  tab.type("If that stop is missed", "Larkspur")
  tab.click("Save")
  tab.click("Today")
  expect tab.texts(css(".repack cite, .way .tag"))
    == ["The Overstory", "Quarry Hill crate", "Larkspur crate"]
}

test "a reader can be added and removed, unless they have a book" {
  tab = open_tab("/records?show=readers")
  tab.click("Tom Reddick")
  tab.type("Name", "Half typed")
  tab.click("Cancel")
  tab.click("Add a reader")
  expect tab.value("Name") == ""
  tab.type("Name", "Abe")
  tab.type("Usual stop", "Millrace")
  tab.click("Save")
  expect tab.texts(css("tbody td"))[..3] == ["Abe", "Millrace", ""]

  tab.click("Remove Abe")
  expect tab.texts(css("tbody td"))[..4] == ["Cal Yazzie", "Heron Landing", "Larkspur", "555-0109"]
  tab.click("Remove Tom Reddick")
  expect tab.is_visible("That reader still has a book out, or a reservation.")
}
