import json
import random
import test_tabs { BrowserTab, css, open_tab, wait }
import ../rules/entry { ReaderDetails }
import ../rules/bookmobile { Loan }
import ../rules/line { Book }
import ../rules/logbook { Logbook }
import ./driver { destination, field, load_sheet, look_at, sample_log, scan, scan_at_focus }

with test_tabs

test "each book of a stack is taken back, with nothing pressed between the scans" {
  tab = open_tab("/")
  tab.click(field)
  var slips = List<Text>()
  for number in 101..=106 {
    scan_at_focus(tab, "B{number}")
    slips += destination(tab)
  }

  expect slips == [
    "Heron Landing crate",
    "Shelves",
    "Two Churches crate",
    "Shelves",
    "Quarry Hill crate",
    "Shelves",
  ]
  tab.press("enter")
  tab.click("Crates")
  expect tab.texts(css(".stats dd")) == ["12", "19", "2", "33"]
}

test "a scan follows on from Take back, and each return is one step of Undo" {
  tab = open_tab("/")
  tab.click("Take back The Hobbit from Tom Reddick")
  scan_at_focus(tab, "B101")
  expect destination(tab) == ["Heron Landing crate"]
  expect tab.is_visible("for Cal Yazzie, waiting since Jan 18")
  tab.press("enter")
  expect destination(tab) == [] and tab.is_focused(field)
  tab.click("Undo")
  expect tab.is_visible("Take back Braiding Sweetgrass from Mabel Okafor")
  expect tab.texts(css(".incoming .done cite, .incoming .tag")) == ["The Hobbit", "Shelves"]
}

test "scanning the slip's own book again changes nothing" {
  tab = open_tab("/")
  tab.click(field)
  for barcode in ["B101", "B101", "b101 "] {
    scan_at_focus(tab, barcode)
    expect destination(tab) == ["Heron Landing crate"]
  }

  tab.press("enter")
  look_at(tab, "Library")
  expect tab.texts(css(".stats dd")) == ["1", "0", "0", "0"]
}

test "an unknown barcode closes the slip, and gets the usual message" {
  tab = open_tab("/")
  tab.click(field)
  for barcode in ["B102", "B999"] { scan_at_focus(tab, barcode) }
  expect tab.has_text(css(".alert.danger"), "No book has the barcode B999.")
  expect destination(tab) == [] and tab.texts(css(".incoming .tag")) == ["Shelves"]
}

test "a book on the van closes the slip and opens its card, and isn't handed over" {
  tab = open_tab("/")
  tab.click(field)
  for barcode in ["B102", "B204"] { scan_at_focus(tab, barcode) }
  expect tab.texts(css("dialog cite, dialog .tag")) == ["Piranesi", "Quarry Hill crate"]
  expect tab.is_visible("This copy is set aside for Hattie Boone, so nobody else can borrow it.")
}

test "Enter, Space or Escape alone closes the slip" {
  tab = open_tab("/")
  scan(tab, "B101")
  tab.press(each("enter", "space", "escape"))
  expect tab.count(css("dialog, .alert.danger")) == 0
}

test "a held Enter doesn't close the slip that it opened" {
  tab = open_tab("/")
  tab.type(field, "B102")
  tab.key_down("enter")
  tab.key_repeat("enter")
  tab.key_up("enter")
  expect destination(tab) == ["Shelves"]
}

test "a scan isn't spoiled by a click on the slip, a shortcut, or an earlier slip's stray key" {
  tab = open_tab("/")
  scan(tab, "B101")
  tab.press("x")
  tab.click("Done, it's there")
  scan(tab, "B102")
  tab.click(css(".destination h2"))
  for key in ["ctrl+c", "shift+b"] { tab.press(key) }
  scan_at_focus(tab, "103")
  expect destination(tab) == ["Two Churches crate"]
}

table Label     | barcode: Str {
  wanted        | "B101"
  unwanted      | "B102"
  in_lower_case | "b103"
  second_copy   | "B107"
  set_aside     | "B204"
  shelved       | "B210"
  unknown       | "3 99/X-1"
}

fn expect_alike(tab: BrowserTab, other: BrowserTab) {
  expect tab.texts(css("dialog, [role=alert]")) == other.texts(css("dialog, [role=alert]"))
  expect tab.stored(:unsent, "logbook") == other.stored(:unsent, "logbook")
}

// The careful driver closes each slip, and goes back to the field for the next book.
test "any stack ends up as it does with Done pressed between its scans" {
  set_time_limit(120s)

  // Each stack takes many seconds in Chromium, so just a few are drawn.
  seed = each(0..4)
  var chance = random.new(seed)
  var stack = Label.all[..] + Label.all
  chance.shuffle(edit stack)
  starts_from_the_list = seed % 2 == 1

  (hasty, careful) = (open_tab("/"), open_tab("/", browser: "careful"))
  for tab in [hasty, careful] {
    tab.click(if starts_from_the_list { "Take back The Hobbit from Tom Reddick" } else { field })
  }

  for label in stack {
    scan_at_focus(hasty, label.barcode)
    if not careful.is_visible(css(".slip", showing: label.barcode.upper_ascii())) {
      if careful.is_visible(css(".slip")) { careful.click("Done, it's there") }
      scan(careful, label.barcode)
    }

    expect_alike(hasty, careful)
    for tab in [hasty, careful] {
      if tab.is_visible("Close") { tab.click("Close") }
    }
  }

  while careful.is_visible(css(".slip")) or careful.is_enabled("Undo") {
    for tab in [hasty, careful] {
      if tab.is_visible(css(".slip")) { tab.press("enter") } else { tab.click("Undo") }
    }

    expect_alike(hasty, careful)
  }

  expect hasty.is_disabled("Undo")
}

// The book, its destination and its reader are inside the slip's frame, with nothing over them.
fn expect_head_in_sight(tab: BrowserTab, window_height: Int) {
  wait(1s)
  frame = tab.bounding_box(css("dialog"))
  expect frame.y >= 0 and frame.y + frame.height <= F64(window_height)
  covers = tab.bounding_boxes(css("dialog button, dialog footer"))
  lines = tab.bounding_boxes(css(".slip cite, .destination h2, .destination p"))
  expect lines.size == 4
  for line in lines {
    expect line.y >= frame.y and line.y + line.height <= frame.y + frame.height
    expect not covers.any(cover => cover.overlaps(line))
  }
}

test "with twenty more in line, a slip opens on its book, its crate and its reader" {
  set_time_limit(120s)
  (width, height) = each((390, 664), (844, 390), (1280, 720))
  tab = open_tab("/load")
  for (sheet, headings, cells) in [
    ("Readers", "reader,stop", "Larkspur"),
    ("Reservations", "reader,title,reserved", "Braiding Sweetgrass,2027-02-20"),
  ] {
    rows = List.filled_by(20, at => "Reader {at + 1},{cells}")
    load_sheet(tab, sheet, "{headings}\n{rows.join("\n")}", rows: 20)
  }

  tab.click("Today")
  tab.resize(width, height)
  tab.click("Take back Braiding Sweetgrass from Mabel Okafor")
  expect destination(tab) == ["Heron Landing crate"]
  expect tab.has_text(css(".destination"), "for Cal Yazzie")
  expect_head_in_sight(tab, height)
  if each(true, false) {
    tab.press("enter")
    expect tab.count(css("dialog")) == 0
  } else {
    scan_at_focus(tab, "B102")
    expect destination(tab) == ["Shelves"]
    expect_head_in_sight(tab, height)
  }
}

// Tom has L1 and L2 out, and forty readers are in line. Their own stop was missed, so a slip has
// all of its notes.
fn with_long_line(away: Int) -> Logbook {
  var log = sample_log()
  book = Book {
    title: "The Guernsey Literary and Potato Peel Pie Society: A Novel in Letters",
    author: "Mary Ann Shaffer and Annie Barrows",
  }

  today = log.van.route.today
  loan = Loan { reader: entry.find_reader(log.van.route, "Tom Reddick"), due: today }
  for barcode in ["L1", "L2"] { log.van.add_copy(barcode, book, loan: loan) }
  for number in 0..40 {
    name = "Wilhelmina Featherstonehaugh {number}"
    details = ReaderDetails {
      name,
      phone: "555-0150",
      home: "Alder Ford",
      alternate: "Pine Hollow",
    }

    entry.save_reader(edit log.van, none, details)
    reader = entry.find_reader(log.van.route, name)
    _ = log.van.reserve(reader, book, today)
    if number < away { log.van.mark_away(reader, none) }
  }

  log.van.miss_stop(log.van.route.current_stop() else panic("the run has just begun"))
  log
}

test "whatever its lists and notes, each slip of a stack opens with its head in sight" {
  set_time_limit(120s)
  tab = open_tab("/")
  tab.store(:unsent, "logbook", json.encode(with_long_line(each(0, 20, 40))))
  tab.set_storage_full(true)
  (width, height) = each((320, 568), (667, 375), (844, 340), (1280, 720))
  tab.resize(width, height)
  for barcode in ["L1", "L2"] {
    scan_at_focus(tab, barcode)
    expect_head_in_sight(tab, height)
    tab.scroll_by(css("dialog"), 0, 5000)
  }
}
