import test_tabs { css, open_tab }
import ./views/driver { miss_stop }

with test_tabs

test "every screen fits a phone, which is reminded of books to move" {
  tab = open_tab("/")
  tab.resize(360, 740)
  miss_stop(tab, "Quarry Hill")
  expect tab.is_visible("Move 2 books in the van")
  for link in ["Today", "Crates", "Records", "Books", "Readers", "Route", "Load"] {
    tab.click(link)
    expect not tab.overflows_horizontally(css("html"))
  }
}

test "random use never breaks the page" {
  set_time_limit(120s)
  tab = open_tab(each("/", "/crates", "/records", "/route"))
  tab.run_random_steps(60)
}
