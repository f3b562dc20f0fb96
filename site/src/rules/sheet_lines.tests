// Drawn sheets with quotes in them, in which every line has to be accounted for.
import random
import ./bookmobile { Bookmobile }
import ./fixtures { january, valley }
import ./sheets { Report }
import ./splitting { LongRow, Unreadable }

// In `written`, a bar stands for the sheet's separator, and a slash for its line break.
table Cell      | written: Str  | meant: Str {
  plain         | `Emma`        | `Emma`
  quoted        | `"Emma"`      | `Emma`
  with_commas   | `"I| Robot|"` | `I| Robot|`
  with_quotes   | `"""C"" Is"`  | `"C" Is`
  around_a_mark | `"a|""|b"`    | `a|"|b`
  two_lines     | `"One/Two"`   | `One/Two`
  ends_in_break | `"One/Two/"`  | `One/Two`
}

// A spreadsheet may put the mark in quotes of its own, or curl it.
const marks: List<Text> = [
  `"`,
  `"`,
  `"`,
  ` " `,
  `" `,
  `""""`,
  `" "" "`,
  `”`,
  `"“"`,
  "\u{3003}",
  `'`,
]

data Style { separator: Text, line_break: Text }

fn draw_style(edit chance: random.Rng) -> Style {
  Style {
    separator: ["\t", ",", ";", "|"][chance.below(4)],
    line_break: ["\n", "\r\n", "\r", "\r\r\n"][chance.below(4)],
  }
}

fn Style.write(self, text: Str) -> Text { text.replace("|", @separator).replace("/", @line_break) }

fn load_books(style: Style, text: Str) -> (Bookmobile, Report) {
  var van = Bookmobile(valley())
  report = sheets.load(edit van, :shelves, style.write(text), january(8))
  (van, report)
}

test "a sheet is refused at its first quote mark that's a cell, and otherwise loads" (seed: Int) {
  var chance = random.new(seed), text = "barcode|title|author|remark"
  var first_mark: Int? = none, titles = List<Text>(), long_rows = List<LongRow>()
  style = draw_style(edit chance)
  var row = 1
  for barcode in 0..1 + chance.below(5) {
    gap = 1 + chance.below(2)
    text += "/".repeat(gap)
    row += gap
    first_line = text.split('/').list().size
    for column in 0..4 {
      if column > 0 { text += "|" }
      cell = Cell.all[chance.below(Cell.all.size)]
      if chance.below(12) == 0 {
        first_mark = first_mark else text.split('/').list().size
        text += marks[chance.below(marks.size)]
      } else {
        text += if column == 0 { "{barcode}" } else { cell.written }
      }

      if column == 1 { titles.push(style.write(cell.meant).trim()) }
    }

    last_line = text.split('/').list().size
    if last_line > first_line { long_rows.push(LongRow { row, first_line, last_line }) }
  }

  if first_mark is some(line) {
    reason = "Line {line} has a cell of just a quote mark. Write that cell out in full."
    expect load_books(style, text) fails Unreadable { reason }
    return
  }

  (van, report) = load_books(style, text)
  expect report.skipped == [] and report.long_rows == long_rows
  expect van.copies.map((_, item) => item.book.title) == titles
}

const scraps: List<Text> = [`Emma`, `Emma`, `Emma`, `"`, `"Emma`, `Emma"`, `"C" Is`, `""`, `"Emma"`]

test "wherever its quotes are, a sheet has each line loaded or named, or is refused" (seed: Int) {
  var chance = random.new(seed), text = "barcode|title|author"
  last_line = 2 + chance.below(4)
  for line in 2..=last_line {
    text += "/{line}|{scraps[chance.below(scraps.size)]}|{scraps[chance.below(scraps.size)]}"
  }

  (van, report) = load_books(draw_style(edit chance), text) catch Unreadable(_) { return }
  var row = 1
  for line in 2..=last_line {
    if report.long_rows.any(long => long.first_line < line <= long.last_line) { continue }
    row += 1
    expect van.copies.has("{line}") != report.skipped.any(skipped => skipped.row == row)
  }
}

test "headings that swallow a row are named too" {
  style = Style { separator: ",", line_break: "\n" }
  (_, report) = load_books(style, `barcode|title|author|"size/1|Emma|Austen|9"/2|Dune|Herbert|8`)
  expect report.loaded == 1
  expect report.long_rows == [LongRow { row: 1, first_line: 1, last_line: 2 }]
}

test "a mark among the headings, or a quoted cell that starts like one, is refused" {
  style = Style { separator: each(",", "\t"), line_break: "\n" }
  (text, line) = each(
    ("barcode|title|\"/1|Emma|Austen", 1),
    ("\u{feff}\"|barcode|title/x|1|Emma", 1),
    (`barcode|title|author/1|"/Emma"|Austen`, 2),
    (`barcode|title|author/1|"| Emma"|Austen`, 2),
  )
  reason = "Line {line} has a cell of just a quote mark. Write that cell out in full."
  expect load_books(style, text) fails Unreadable { reason }
}
