import test_tabs { css, open_tab }

with test_tabs

test "the road shows today's stops, and what's to be done at each" {
  tab = open_tab("/")
  expect tab.texts(css(".sign b")) == [
    "Alder Ford", "Millrace", "Quarry Hill", "Heron Landing", "Two Churches", "Larkspur", "Library",
  ]
  expect tab.texts(css(".sign small"))[..3] == ["2 in · 2 out", "1 in · 1 out", "1 in · 3 out"]
  expect tab.is_visible("6 of 6 stops to go")
}
