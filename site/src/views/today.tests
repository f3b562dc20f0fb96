import test_tabs { css, open_tab }
import ./driver { drive_on, load_sheet, look_at, open_empty, scan, take_back }

with test_tabs

test "the road shows today's stops, and what's to be done at each" {
  tab = open_tab("/")
  expect tab.texts(css(".sign b")) == [
    "Alder Ford", "Millrace", "Quarry Hill", "Heron Landing", "Two Churches", "Larkspur", "Library",
  ]
  expect tab.texts(css(".sign small"))[..3] == ["2 in · 2 out", "1 in · 1 out", "1 in · 3 out"]
  expect tab.is_visible("6 of 6 stops to go")
}

test "a return goes to the longest wait ahead, and joins that stop's list" {
  tab = open_tab("/")
  tab.click("Take back Braiding Sweetgrass from Mabel Okafor")
  expect tab.texts(css(".destination h2")) == ["Heron Landing crate"]
  expect tab.is_visible("for Cal Yazzie, waiting since Jan 18")
  expect tab.texts(css(".others li")) == [
    "Gus Tremblay, since Jan 11, isn't ahead today, and keeps this place",
    "Ines Carvalho, since Feb 15",
  ]
  tab.click("Done, it's there")
  expect tab.texts(css(".incoming .tag")) == ["Heron Landing crate"]

  look_at(tab, "Heron Landing")
  expect tab.texts(css(".outgoing cite")) == ["Braiding Sweetgrass", "H Is for Hawk"]
  expect tab.count(css(".outgoing button"), showing: "Hand over") == 0
}

test "a return that nobody wants goes on the shelves, even after a double click" {
  tab = open_tab("/")
  expect tab.texts(css(".incoming .badge")) == ["Was due Feb 15"]
  tab.double_click("Take back The Hobbit from Tom Reddick")
  expect tab.texts(css(".destination h2")) == ["Shelves"]
}

test "with nobody ahead, a return is kept for the longest wait of all" {
  tab = open_tab("/")
  drive_on(tab, stops: 5)
  tab.click("Take back Braiding Sweetgrass from Rosa Medina")
  expect tab.texts(css(".destination h2")) == ["Pine Hollow crate"]
  expect tab.is_visible("Nobody ahead today is waiting for it, so it's kept for Monday, Mar 8.")
}

test "leaving early asks first, and keeps what wasn't collected" {
  tab = open_tab("/")
  tab.click("Hand over Gilead to Mabel Okafor")
  tab.click("Drive on")
  expect tab.is_visible("Leave Alder Ford with 3 books still on the list?")
  tab.click("Stay")
  expect tab.texts(css(".stop h2")) == ["Alder Ford"]

  drive_on(tab)
  expect tab.texts(css(".stop h2")) == ["Millrace"] and tab.is_visible("5 of 6 stops to go")
  expect tab.attribute(css(".van"), "style") == "--position: 1;"
  look_at(tab, "Alder Ford")
  expect tab.texts(css(".outgoing .badge, .outgoing .deed"))
    == ["Kept for the next visit", "Last chance", "Handed over"]
  tab.click("Put back on today's route")
  tab.click("Hand over Charlotte's Web to June Whitlock")
}

test "a run ends with its figures, and the next one starts afresh" {
  tab = open_tab("/")
  take_back(tab, "The Hobbit", "Tom Reddick")
  tab.click("Hand over Gilead to Mabel Okafor")
  tab.click("Hand over Charlotte's Web to June Whitlock")
  drive_on(tab, stops: 6)
  expect tab.texts(css(".stats dd")) == ["1", "2", "0", "0"]
  expect tab.is_visible("The next run is on Monday, Mar 8, to Pine Hollow and Saltmarsh.")

  tab.click("Start the next run")
  expect tab.texts(css("h1, .stop h2")) == ["Monday, Mar 8", "Pine Hollow"]
  look_at(tab, "Library")
  expect tab.texts(css(".stats dd")) == ["0", "0", "0", "0"]
}

test "a handover can be undone and redone, and outlasts a reload" {
  tab = open_tab("/")
  tab.click("Hand over Gilead to Mabel Okafor")
  tab.click("Undo")
  expect tab.count(css(".deed")) == 0 and tab.is_disabled("Undo")
  tab.click("Redo")
  tab.reload()
  expect tab.texts(css(".done cite")) == ["Gilead"]
}

test "two tabs share the run, and neither can undo the other's work" {
  (first, second) = (open_tab("/"), open_tab("/"))
  first.click("Hand over Gilead to Mabel Okafor")
  second.click("Hand over Charlotte's Web to June Whitlock")
  expect first.count(css(".deed")) == 2 and first.is_disabled("Undo")

  first.click("Drive on")
  drive_on(second)
  first.click("Leave anyway")
  expect first.is_visible("That stop isn't ahead on today's route.")
  expect first.is_visible("5 of 6 stops to go")
}

test "a double click drives on by one stop" {
  tab = open_empty()
  load_sheet(tab, "Route", "stop,date\nFord,2027-03-01\nMill,2027-03-01\nRidge,2027-03-01", rows: 3)
  tab.click("Today")
  tab.double_click("Drive on")
  expect tab.texts(css(".stop h2")) == ["Mill"]
}

test "a return that's wanted at the same stop can be handed straight over" {
  tab = open_tab("/")
  drive_on(tab, stops: 3)
  scan(tab, "B101")
  expect tab.is_visible("That's this stop, so it's now on your list to hand over.")
  tab.click("Done, it's there")
  tab.click("Hand over Braiding Sweetgrass to Cal Yazzie")
  expect tab.texts(css(".incoming .tag")) == ["With Cal Yazzie"]
}
