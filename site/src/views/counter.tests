import test_tabs { css, open_tab, role }
import ./driver { scan }

with test_tabs

test "a scan takes a book back, but part of a barcode doesn't" {
  tab = open_tab("/")
  scan(tab, "B10")
  expect tab.has_text(css(".alert.danger"), "No book has the barcode B10.")
    and tab.is_disabled("Undo")
  scan(tab, "b105")
  expect tab.texts(css(".destination h2")) == ["Quarry Hill crate"]
}

test "a book from the shelves is found by its title, and lent" {
  tab = open_tab("/")
  tab.type("Return or lend any book", "persua")
  tab.click(role(:option))
  tab.click("Lend for two weeks")
  expect tab.is_visible("The reader is missing.")
  tab.type("Reader", "redd")
  tab.click(role(:option))
  tab.click("Lend for two weeks")
  expect tab.is_visible("Lent to Tom Reddick until Mar 15.")
  expect tab.texts(css(".outgoing .done cite, .deed")) == ["Persuasion", "Lent"]
}

test "a copy that's set aside is offered only to its reader, and a second scan doesn't give it" {
  tab = open_tab("/")
  scan(tab, "B204")
  tab.press("enter")
  expect not tab.is_visible("Lend for two weeks")
  tab.click("Hand over to Hattie Boone")
  expect tab.texts(css(".done cite")) == ["Piranesi"]
}

test "a lost copy leaves the handover list" {
  tab = open_tab("/")
  scan(tab, "B201")
  tab.click("Lost or withdrawn…")
  tab.click("Strike off")
  expect tab.texts(css(".outgoing cite")) == ["Charlotte's Web"]
}
