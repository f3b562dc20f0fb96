import test_tabs { BrowserTab, css, open_tab, role, wait }
import ./driver { destination, field, places, sample_log, saved, scan, scan_at_focus }

with test_tabs

test "a scan takes a book back, but part of a barcode doesn't" {
  tab = open_tab("/")
  scan(tab, "B10")
  expect tab.has_text(css(".alert.danger"), "No book has the barcode B10.")
    and tab.is_disabled("Undo")
  scan(tab, "b105")
  expect tab.texts(css(".destination h2")) == ["Quarry Hill crate"]
}

test "a book from the shelves is found by its title, and lent" {
  tab = open_tab("/")
  tab.type("Return or lend any book", "persua")
  tab.click(role(:option))
  tab.click("Lend for two weeks")
  expect tab.is_visible("The reader is missing.")
  tab.type("Reader", "redd")
  tab.click(role(:option))
  tab.click("Lend for two weeks")
  expect tab.is_visible("Lent to Tom Reddick until Mar 15.")
  expect tab.texts(css(".outgoing .done cite, .deed")) == ["Persuasion", "Lent"]
}

test "a copy that's set aside is offered only to its reader, and a second scan doesn't give it" {
  tab = open_tab("/")
  scan(tab, "B204")
  tab.press("enter")
  expect not tab.is_visible("Lend for two weeks")
  tab.click("Hand over to Hattie Boone")
  expect tab.texts(css(".done cite")) == ["Piranesi"]
}

test "a lost copy leaves the handover list" {
  tab = open_tab("/")
  scan(tab, "B201")
  tab.click("Lost or withdrawn…")
  tab.click("Strike off")
  expect tab.texts(css(".outgoing cite")) == ["Charlotte's Web"]
}

test "a scan counts on a page that has just been opened" {
  tab = open_tab("/")
  scan_at_focus(tab, "B101")
  expect destination(tab) == ["Heron Landing crate"]
  expect tab.is_visible("for Cal Yazzie, waiting since Jan 18")
}

test "a scan counts on coming back from another screen" {
  tab = open_tab("/")
  tab.click("Crates")
  if each(true, false) { tab.click("Today") } else { tab.back() }
  scan_at_focus(tab, "B101")
  expect destination(tab) == ["Heron Landing crate"]
}

test "a scan after Undo takes its book back, and undoes nothing more" {
  tab = open_tab("/")
  tab.click("Hand over Gilead to Mabel Okafor")
  scan_at_focus(tab, "B102")
  tab.click("Done, it's there")
  expect not tab.is_focused(field)
  tab.click("Undo")
  scan_at_focus(tab, "B103")
  expect destination(tab) == ["Two Churches crate"] and tab.has_text(css(".slip"), "for Eli Stoltz")
  expect places(tab, ["B201", "B102"]) == ["Mabel Okafor", "Tom Reddick"]
  tab.click("Done, it's there")
  tab.click("Undo")
  expect places(tab, ["B201", "B102", "B103"]) == ["Mabel Okafor", "Tom Reddick", "Ines Carvalho"]
}

test "a scan counts after Drive on, whatever the answer was" {
  (answer, stop) = each(("Leave anyway", "Millrace"), ("Stay", "Alder Ford"))
  tab = open_tab("/")
  tab.click("Drive on")
  tab.click(answer)
  expect not tab.is_focused(field)
  scan_at_focus(tab, "B103")
  expect destination(tab) == ["Two Churches crate"] and tab.count(css("dialog")) == 1
  tab.click("Done, it's there")
  expect tab.texts(css(".stop .heading .eyebrow, .stop h2")) == ["You are here", stop]
}

fn open_with_focus_on_undo() -> BrowserTab {
  tab = open_tab("/")
  tab.click("Hand over Gilead to Mabel Okafor")
  tab.click("Hand over Charlotte's Web to June Whitlock")
  tab.click("Undo")
  tab
}

test "Enter or Space alone presses the button that has the focus" {
  tab = open_with_focus_on_undo()
  tab.press(each("enter", "space"))
  expect places(tab, ["B201", "B202"]) == ["Alder Ford crate", "Alder Ford crate"]
}

test "an unknown barcode gets its message, and presses no button" {
  barcode = each("B999", "3 99/X-1")
  tab = open_with_focus_on_undo()
  scan_at_focus(tab, barcode)
  expect tab.has_text(css(".alert.danger"), "No book has the barcode {barcode}.")
  expect places(tab, ["B201"]) == ["Mabel Okafor"]
}

test "a scan changes nothing until the closed road's question has been answered" {
  tab = open_tab("/")
  tab.click("Road closed…")
  scan_at_focus(tab, "B101")
  expect tab.count(css(".washout")) == 0 and places(tab, ["B101"]) == ["Mabel Okafor"]
  tab.click("Cancel")
  scan_at_focus(tab, "B101")
  expect destination(tab) == ["Heron Landing crate"] and tab.count(css("dialog")) == 1
}

test "a scan doesn't answer a question, even with the focus on its yes" {
  (presses, yes) = each(
    (["Drive on"][..], "Leave anyway"),
    (["Road closed…"][..], "Miss this stop"),
    (["Library End of the run", "Call off the rest of the run…"][..], "Call it off"),
    (["Gilead, B201", "Lost or withdrawn…"][..], "Strike off"),
  )
  tab = open_tab("/")
  for label in presses { tab.click(label) }
  tab.focus(yes)
  scan_at_focus(tab, "B101")
  expect tab.is_focused(yes) and saved(tab) == sample_log()
}

test "a phone is scrolled to an unknown barcode's message" {
  tab = open_tab("/")
  tab.resize(360, 740)
  scan_at_focus(tab, "B999")
  message = tab.bounding_box(css(".alert.danger"))
  expect 0.0 < message.y and message.y + message.height <= tab.bounding_box(css("nav")).y
  expect not tab.is_focused(field)
}

test "a scan's Enter presses nothing if it's held" {
  tab = open_with_focus_on_undo()
  tab.press("x")
  tab.key_down("enter")
  tab.key_repeat("enter")
  tab.key_up("enter")
  expect places(tab, ["B201"]) == ["Mabel Okafor"]
}

test "other screens don't act on a scan, which only closes another book's slip" {
  tab = open_tab("/")
  for link in ["Records", "Books"] { tab.click(link) }
  tab.click(css("h1"))
  scan_at_focus(tab, "B102")
  expect tab.count(css("dialog")) == 0
  tab.click("Hatchet")
  tab.click("Take back")
  scan_at_focus(tab, "B106")
  expect destination(tab) == ["Shelves"]
  scan_at_focus(tab, "B102")
  expect tab.count(css("dialog")) == 0 and places(tab, ["B102"]) == ["Tom Reddick"]
}

test "a scan counts after a stray key, or a title or name that was left half typed" {
  tab = open_tab("/")
  match each("nowhere", "field", "slip", "card") {
    "field" => tab.click(field)
    "slip" => scan_at_focus(tab, "B102")
    "card" => scan_at_focus(tab, "B210")
    else => {}
  }

  for key in ["t", "o"] { tab.press(key) }
  wait(2s)
  scan_at_focus(tab, "B101")
  expect destination(tab) == ["Heron Landing crate"]
}

test "a barcode that's typed slowly is read whole, even if it ends with another" {
  tab = open_tab("/")
  if each(true, false) { tab.click(field) }
  tab.press("9")
  wait(2s)
  for key in ["b", "1", "0", "1"] {
    tab.press(key)
    wait(150ms)
  }

  tab.press("enter")
  expect tab.has_text(css(".alert.danger"), "No book has the barcode 9B101.")
}
