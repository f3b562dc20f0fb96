import test_tabs { BrowserTab, css, open_tab }
import ./driver { scan, scan_at_focus }

with test_tabs

const field = "Return or lend any book"

fn destination(tab: BrowserTab) -> List<Text> { tab.texts(css(".destination h2")) }

test "each book of a stack is taken back, with nothing pressed between the scans" {
  tab = open_tab("/")
  tab.click(field)
  var slips = List<Text>()
  for number in 101..=106 {
    scan_at_focus(tab, "B{number}")
    slips += destination(tab)
  }

  expect slips == [
    "Heron Landing crate",
    "Shelves",
    "Two Churches crate",
    "Shelves",
    "Quarry Hill crate",
    "Shelves",
  ]
  tab.press("enter")
  tab.click("Crates")
  expect tab.texts(css(".stats dd")) == ["12", "19", "2", "33"]
}

table Label     | barcode: Str {
  wanted        | "B101"
  unwanted      | "B102"
  in_lower_case | "b103"
  second_copy   | "B107"
  set_aside     | "B204"
  shelved       | "B210"
  unknown       | "3 99/X-1"
}

type Stack = List<Label> where 3 <= it.size <= 7

fn expect_alike(tab: BrowserTab, other: BrowserTab) {
  expect tab.texts(css("dialog, [role=alert]")) == other.texts(css("dialog, [role=alert]"))
  expect tab.stored(:unsent, "logbook") == other.stored(:unsent, "logbook")
}

// The careful driver closes each slip, and goes back to the field for the next book.
test "any stack ends up as it does with Done pressed between its scans" (
  stack: Stack,
  starts_from_the_list: Bool,
) {
  set_time_limit(120s)
  (hasty, careful) = (open_tab("/"), open_tab("/", browser: "careful"))
  for tab in [hasty, careful] {
    tab.click(if starts_from_the_list { "Take back The Hobbit from Tom Reddick" } else { field })
  }

  for label in stack {
    scan_at_focus(hasty, label.barcode)
    if not careful.is_visible(css(".slip", showing: label.barcode.upper_ascii())) {
      if careful.is_visible(css(".slip")) { careful.click("Done, it's there") }
      scan(careful, label.barcode)
    }

    expect_alike(hasty, careful)
    for tab in [hasty, careful] {
      if tab.is_visible("Close") { tab.click("Close") }
    }
  }

  while careful.is_visible(css(".slip")) or careful.is_enabled("Undo") {
    for tab in [hasty, careful] {
      if tab.is_visible(css(".slip")) { tab.press("enter") } else { tab.click("Undo") }
    }

    expect_alike(hasty, careful)
  }

  expect hasty.is_disabled("Undo")
}
