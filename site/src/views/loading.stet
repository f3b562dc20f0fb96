// Loading sheets, with a preview of what each would add.
import icons { Icon }
import time { Date }
import uploads
import widgets/tabs
import widgets/toasts
import ../rules/bookmobile { Bookmobile }
import ../rules/line { Ticket }
import ../rules/sample
import ../rules/sheets { Namesake, Report, Sheet }
import ../rules/splitting { Ignored, LongRow }
import ../state
import ./backup { BackupCard, start_empty }
import ./forms { Problem }
import ./labels { any_of, reader_name }
import ./layout { Layout }

type Preview = ready(Report) | unreadable(Text)

// These outlast the screen, since mending a skipped row often takes a visit to another.
var shown = Sheet.route
var texts = List.filled(Sheet.all.size, Text(""))

fn preview(take van: Bookmobile, sheet: Sheet, text: Str, clock_date: Date) -> Preview {
  if text.is_blank() { return :ready(Report {}) }
  report = sheets.load(edit van, sheet, text, clock_date) catch error {
    return :unreadable(error.reason)
  }

  :ready(report)
}

fn load(sheet: Sheet, text: Str, clock_date: Date) {
  state.change("loading a sheet", it => _ = sheets.load(edit it.van, sheet, text, clock_date))
}

fn count(sheet: Sheet) -> Int {
  match sheet {
    :route => state.route.stops.size
    :readers => state.route.readers.size
    :reservations => state.van.line.size
    :due_back => state.van.copies.count((_, item) => not item.is_aboard())
    :shelves => state.van.copies.count((_, item) => item.is_aboard())
  }
}

view Loading() at "/load" in Layout {
  <title>"Load · Stop Companion"</title>
  <header>
    <hgroup>
      <h1>"Load the van"</h1>
      <p>
        "Paste each list from a spreadsheet, from left to right. Or add things one at a time, under Route and Records."
      </p>
    </hgroup>
  </header>
  if state.log.is_sample {
    <div class="alert warning row">
      <span>"Clear the sample first, or your own records will be mixed in with it."</span>
      <button class="end" on.click={start_empty()}>"Clear the sample"</button>
    </div>
  }
  <div class="desk">
    <div class="card stack">
      <tabs.Tabs
        id="sheets"
        aria-label="List to load"
        items={Sheet.all}
        selected={@shown}
        on.select={@shown = value}
      >
        view label(choice) {
          "{choice.label} " <span class="badge">{count(choice)}</span>
        }
      </tabs.Tabs>
      // allow(old-index): There is one text for each sheet, and they never move.
      <tabs.Panel id="sheets">
        <SheetForm key={@shown} sheet={@shown} text={edit @texts[Int(@shown)]}/>
      </tabs.Panel>
    </div>
    <BackupCard/>
  </div>
}

view SheetForm(sheet: Sheet, edit text: Text) {
  var clock_date = state.clock_date()
  live outcome = preview(state.van, sheet, @text, @clock_date)
  live valid_rows = if @outcome is :ready(report) { report.loaded } else { 0 }
  live example = sample.sheet_text(sheet, @clock_date).lines()[..4].join("\n")

  action open_file(file: File) {
    restart if running

    if await Files.read_text(file) is some(contents) {
      @text = contents
    } else {
      toasts.show("That file can't be read. Save it as CSV in UTF-8.", kind: :error)
    }
  }

  fn submit() {
    rows = @valid_rows.with_noun("row", "rows")
    load(sheet, @text, @clock_date) catch error { return toasts.show("{error}", kind: :error) }
    toasts.show("Loaded {rows}.", kind: :success)
    @text = ""
  }

  <form on.submit={submit()}>
    <label>
      <span>
        "The first row names the columns: "
        <b>{sheet.required}</b>
        ", and optionally "
        <b>{sheet.optional}</b> "."
      </span>
      <textarea
        aria-label="Rows to load"
        spellcheck="false"
        placeholder={@example}
        value={edit @text}
      ></textarea>
      <small>
        "Write dates as {@clock_date}. A title needs its author the first time that it appears."
      </small>
    </label>
    match @outcome {
      :unreadable(reason) => <Problem text={reason}/>
      :ready(report) => <Findings report={report}/>
    }
    <footer>
      <uploads.FileButton
        accept=".csv,.tsv,.txt"
        multiple={false}
        on.files={for file in value { open_file(file) }}
      >
        <Icon name={icons.file_spreadsheet}/>"Open a CSV file"
      </uploads.FileButton>
      <button class="primary" disabled={@valid_rows == 0}>
        "Load {@valid_rows.with_noun("row", "rows")}"
      </button>
    </footer>
  </form>
}

view Findings(report: Report) {
  <Notice
    heading="Some columns won't be loaded"
    lines={report.ignored.map(it => ignored_line(it))}
  />
  <Notice
    heading="Check that a stray quote hasn't joined rows together"
    lines={report.long_rows.map(it => long_row_line(it))}
  />
  <Notice
    class="skipped"
    heading="{report.skipped.size.with_noun("row", "rows")} will be skipped"
    lines={report.skipped.map(it => "Row {it.row}: {it.reason}")}
  />
  <Notice
    class="ending"
    heading="A loan ends its reader's reservation"
    lines={report.ending.map(ticket => ending_line(ticket))}
  />
  <Notice
    heading="A known title has a new author"
    lines={report.namesakes.map(it => namesake_line(it))}
  />
}

fn ignored_line(ignored: Ignored) -> Text {
  match ignored {
    :heading(name) => "“{name}” is ignored."
    :unheaded(column) => "Column {column} has no heading, and is ignored."
  }
}

fn long_row_line(long: LongRow) -> Text {
  "Row {long.row} runs over several lines, from line {long.first_line} to line {long.last_line}."
}

fn ending_line(ticket: Ticket) -> Text {
  wish = state.van.line[ticket]
  "{reader_name(wish.reader)}'s reservation for {wish.book.title} will end."
}

fn namesake_line(namesake: Namesake) -> Text {
  "Row {namesake.row} makes another book than {any_of(namesake.known)}."
}

view Notice(heading: Str, lines: [Text], ...div) {
  if lines.is_empty() { return }

  <div role="status" ...>
    <b class="warning">{heading}</b>
    <ul>
      for at, line in lines key at { <li>{line}</li> }
    </ul>
  </div>
}
