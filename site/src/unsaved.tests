// What the page says while the device is too full to save.
import test_tabs { BrowserTab, css, open_tab, wait }
import ./views/driver { places, restore, take_back }

with test_tabs

const warning = "Your changes aren't saved."

fn is_warning(tab: BrowserTab) -> Bool { tab.has_text(css(".shell > header"), warning) }

test "every screen warns of unsaved changes and offers a backup of them, until they're saved" {
  set_time_limit(120s)
  tab = open_tab("/")
  expect not is_warning(tab)
  tab.set_storage_full(true)
  take_back(tab, "Braiding Sweetgrass", "Mabel Okafor")
  take_back(tab, "The Hobbit", "Tom Reddick")
  wait(1m)
  tab.press("escape")
  for link in ["Crates", "Records", "Books", "Readers", "Route", "Load", "Today"] {
    tab.click(link)
    expect is_warning(tab) and tab.texts(css("[role=alert] button")) == ["Download backup"]
    expect not tab.is_visible("Dismiss")
  }

  tab.click("Download backup")
  other = open_tab("/load", browser: "other")
  restore(other, tab.downloads()[0].body)
  expect places(other, ["B101", "B102"]) == ["Heron Landing crate", "Shelves"] and is_warning(tab)

  tab.set_storage_full(false)
  tab.click("Hand over Gilead to Mabel Okafor")
  expect not is_warning(tab)
  tab.reload()
  expect tab.texts(css(".done cite")) == ["Braiding Sweetgrass", "The Hobbit", "Gilead"]
  expect places(tab, ["B101", "B102", "B201"]) == ["Heron Landing crate", "Shelves", "Mabel Okafor"]
}
