// The README's first run, with its sheets taken from the README itself.
import test_tabs { css }
import ./views/driver { load_sheet, look_at, moves, open_empty }

with test_tabs

const readme: Str = embed "../../README.md"

test "the README's first run goes as it says" {
  tab = open_empty()
  blocks = readme.split_text("```csv\n")[1..]
  for at, label in ["Route", "Readers", "Reservations", "Due back"] {
    rows = blocks[at].cut_text("```").0.trim().lines().map(row => row.trim())
    expect load_sheet(tab, label, rows.join("\n"), rows: rows.size - 1) == []
  }

  for label in ["Today", "Start the next run", "Take back Emma from Ann"] { tab.click(label) }
  expect tab.texts(css(".destination p, .destination h2, .others li"))
    == ["Put it in the", "Mill crate", "for Bo, waiting since Nov 2", "Cy, since Dec 7"]
  tab.click("Done, it's there")

  look_at(tab, "Mill")
  tab.click("Road closed…")
  expect tab.texts(css("dialog li")) == ["Emma Bo · 555-0102 Ridge crate Alternate stop, today"]
  tab.click("Miss this stop")
  expect moves(tab) == ["B1 · for Bo: Mill crate to Ridge crate"]
  tab.click("Moved Emma")
  look_at(tab, "Ridge")
  expect tab.texts(css(".outgoing small")) == ["Bo · B1"] and moves(tab) == []
}
