// What the page says while the device is too full to save.
import json
import random
import test_tabs { BrowserTab, css, open_tab, wait }
import ./rules/logbook { Logbook }
import ./rules/line { Book }
import ./views/driver { load_sheet, places, restore, saved, take_back }

with test_tabs

const warning = "Your changes aren't saved."

fn warns_of_unsaved(tab: BrowserTab) -> Bool { tab.has_text(css(".shell > header"), warning) }

test "every screen warns of unsaved changes and offers a backup of them, until they're saved" {
  set_time_limit(120s)
  tab = open_tab("/")
  expect not warns_of_unsaved(tab)
  tab.set_storage_full(true)
  take_back(tab, "Braiding Sweetgrass", "Mabel Okafor")
  take_back(tab, "The Hobbit", "Tom Reddick")
  wait(1m)
  tab.press("escape")
  for link in ["Crates", "Records", "Books", "Readers", "Route", "Load", "Today"] {
    tab.click(link)
    expect warns_of_unsaved(tab) and tab.texts(css("[role=alert] button")) == ["Download backup"]
    expect not tab.is_visible("Dismiss")
  }

  tab.click("Download backup")
  other = open_tab("/load", browser: "other")
  restore(other, tab.downloads()[0].body)
  expect places(other, ["B101", "B102"]) == ["Heron Landing crate", "Shelves"]
    and warns_of_unsaved(tab)

  tab.set_storage_full(false)
  tab.click("Hand over Gilead to Mabel Okafor")
  expect not warns_of_unsaved(tab)
  tab.reload()
  expect tab.texts(css(".done cite")) == ["Braiding Sweetgrass", "The Hobbit", "Gilead"]
  expect places(tab, ["B101", "B102", "B201"]) == ["Heron Landing crate", "Shelves", "Mabel Okafor"]
}

test "a full device says so, and its changes are saved once there's room" {
  tab = open_tab("/")
  tab.click("Hand over Gilead to Mabel Okafor")
  tab.set_storage_full(true)
  take_back(tab, "The Hobbit", "Tom Reddick")
  expect warns_of_unsaved(tab) and places(tab, ["B102"]) == ["Tom Reddick"]
  take_back(tab, "Braiding Sweetgrass", "Mabel Okafor")
  tab.click("Undo")
  expect tab.texts(css(".done cite")) == ["The Hobbit", "Gilead"]

  tab.set_storage_full(false)
  tab.click("Hand over Charlotte's Web to June Whitlock")
  expect places(tab, ["B101", "B102", "B201", "B202"])
    == ["Mabel Okafor", "Shelves", "Mabel Okafor", "June Whitlock"]
}

type Step = add_stop | undo | redo | use_sample | start_empty | other_tab | reload

// Each is taken on the Load screen. `number` keeps one step's change from being another's.
fn take_step(tab: BrowserTab, step: Step, number: Int) {
  match step {
    :add_stop => load_sheet(tab, "Route", "stop,date\nFair {number},2027-03-01")
    :undo => if tab.is_enabled("Undo") { tab.click("Undo") }
    :redo => if tab.is_enabled("Redo") { tab.click("Redo") }
    :use_sample => for label in ["Use the sample…", "Replace"] { tab.click(label) }
    :start_empty => for label in ["Start empty…", "Replace"] { tab.click(label) }
    :other_tab => {
      var theirs = saved(tab)
      theirs.van.add_copy("X{number}", Book { title: "Emma", author: "Jane Austen" })
      tab.store(:unsent, "logbook", json.encode(theirs))
    }
    :reload => tab.reload()
  }
}

// A backup has the records that the page is showing.
fn shown(tab: BrowserTab) -> Logbook {
  tab.click("Download a backup")
  json.decode<Logbook>(tab.downloads().last()?.text() else panic("one was just made"))
}

test "the page warns just when the records that it shows aren't those that are saved" {
  set_time_limit(120s)

  // Each day takes some seconds in Chromium, so just a few are drawn.
  var chance = random.new(each(0..6))
  var steps = Step.all[..] + [:add_stop, :add_stop, :undo, :undo, :redo]
  chance.shuffle(edit steps)
  tab = open_tab("/load")
  for number, step in steps {
    tab.set_storage_full(chance.below(3) > 0)
    take_step(tab, step, number)
    wait(1m)
    expect warns_of_unsaved(tab) == (shown(tab) != saved(tab))
  }
}

fn expect_clear_of_buttons(tab: BrowserTab, selector: Str) {
  banner = tab.bounding_box(css(".shell > header [role=alert]"))
  expect tab.bounding_boxes(css(selector)).all(button => not button.overlaps(banner))
}

test "the warning covers no button, and stays in sight however far the page is scrolled" {
  set_time_limit(120s)
  (width, height) = each((320, 568), (390, 664), (660, 800), (844, 390), (1280, 720))
  tab = open_tab("/")
  tab.resize(width, height)
  tab.set_storage_full(true)
  tab.click("Take back The Hobbit from Tom Reddick")
  expect tab.has_text(css(".slip"), warning)
  tab.click("Done, it's there")
  for link in ["Crates", "Records", "Route", "Load", "Today"] {
    tab.click(link)
    expect_clear_of_buttons(tab, "a, main button, .ghost")
    expect not tab.overflows_horizontally(css("html"))
  }

  at_top = tab.bounding_box(css(".shell > header [role=alert]"))
  tab.scroll_by(css("h1"), 0, 5000)
  wait(1s)
  expect tab.bounding_box(css("h1")).y < at_top.y
  expect tab.bounding_box(css(".shell > header [role=alert]")) == at_top
  expect at_top.y >= 0 and at_top.y + at_top.height < F64(height) / 3
}

test "the warning goes when Undo leaves nothing to save, even if nothing was ever saved" {
  tab = open_tab("/")
  if each(true, false) { tab.click("Hand over Gilead to Mabel Okafor") }
  tab.set_storage_full(true)
  take_back(tab, "The Hobbit", "Tom Reddick")
  tab.click("Undo")
  expect not warns_of_unsaved(tab)
  tab.click("Redo")
  expect warns_of_unsaved(tab)
}

test "a tab with unsaved changes goes on warning, and doesn't erase what another has saved since" {
  (first, second) = (open_tab("/"), open_tab("/"))
  first.set_storage_full(true)
  first.click("Hand over Gilead to Mabel Okafor")
  take_back(first, "The Hobbit", "Tom Reddick")
  first.click("Undo")
  first.set_storage_full(false)
  take_back(second, "Braiding Sweetgrass", "Mabel Okafor")
  theirs = saved(second)
  first.click(each("Redo", "Undo", "Hand over Charlotte's Web to June Whitlock"))
  expect saved(second) == theirs and warns_of_unsaved(first) and not warns_of_unsaved(second)
}
