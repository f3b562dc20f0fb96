// Marking a reader away and back.
import locale
import time { Date }
import ../rules/line { Absence }
import ../rules/lists
import ../rules/refusal { Refusal, check_unchanged }
import ../rules/route { Reader, ReaderId, StopId }
import ../state
import ./forms { FormDialog }
import ./labels { Contact, reader_name, short_date }
import ./scanner

// What the form was opened on. It outlasts the row, which another tab may take away.
data Subject { id: ReaderId, reader: Reader, absence: Absence? }

var subject: Subject? = none

// Another year is shown, since it may be a slip.
pub fn how_long(absence: Absence) -> Text {
  day = absence.until else return "until further notice"
  "until {if day.year == state.route.today.year { short_date(day) } else { locale.date(day) }}"
}

pub fn away_label(absence: Absence) -> Text {
  if absence.until is none { "Away" } else { "Away {how_long(absence)}" }
}

fn open(id: ReaderId) {
  @subject = Subject { id, reader: state.route.readers[id], absence: state.van.away.get(id) }
}

pub view AwayButton(reader: ReaderId) {
  name = state.route.readers.get(reader)?.name else return

  if state.van.away.has(reader) {
    <button class="link" aria-label="Change {name}'s date" on.click={open(reader)}>
      "Change date…"
    </button>
  } else {
    <button class="link" aria-label="Mark {name} away" on.click={open(reader)}>"Mark away…"</button>
  }
}

fn mark_back(reader: ReaderId) {
  state.attempt("marking {reader_name(reader)} back", it => it.van.mark_back([reader]))
}

pub view BackButton(reader: ReaderId) {
  name = state.route.readers.get(reader)?.name else return

  <button aria-label="Mark {name} back" on.click={mark_back(reader)}>"Back"</button>
}

// For the end of a row on Today. It's seldom needed, so its label wraps to a fingertip's width.
pub view NarrowAwayButton(reader: ReaderId) {
  <div class="narrow-away"><AwayButton reader={reader}/></div>
}

// The badges on a reader's row on Today.
pub view Attendance(reader: ReaderId, is_going_out: Bool = false) {
  <div class="attendance row">
    if state.van.away.get(reader) is some(absence) {
      <span class="badge warning">{away_label(absence)}</span>
    }
    if is_going_out and state.van.last_chance.has(reader) {
      <span class="badge danger">"Last chance"</span>
    }
  </div>
}

pub view AwayList(stop: StopId) {
  live readers = lists.away_from(state.van, stop)

  if @readers.is_empty() { return }

  <div class="away">
    <h3 class="eyebrow">"Away"</h3>
    <ul class="rows">
      for id in @readers {
        absence = state.van.away.get(id) else continue
        <li>
          <Contact reader={state.route.readers[id]}>
            <small>"Away {how_long(absence)}"</small>
          </Contact>
          <div class="choices row end"><AwayButton reader={id}/><BackButton reader={id}/></div>
        </li>
      }
    </ul>
  </div>
}

fn send_away(opened: Subject, until: Date?) {
  state.change("marking {opened.reader.name} away", it => {
    check_unchanged(it.van.route.readers.get(opened.id), some(opened.reader))
    check_unchanged(it.van.away.get(opened.id), opened.absence)
    it.van.mark_away(opened.id, until)
  })
}

pub view AwayDialog() {
  if @subject is some(opened) { <AwayForm opened={opened} on.close={@subject = none}/> }
}

view AwayForm(opened: Subject, on.close) {
  var until: Date? = opened.absence?.until
  var is_open_ended = opened.absence?.until is none

  fn save() {
    if not @is_open_ended and @until is none { fail Refusal.blank("date") }
    send_away(opened, if @is_open_ended { none } else { @until })
  }

  <FormDialog
    title="How long is {opened.reader.name} away?"
    save={() => save()}
    on.close={on.close()}
  >
    <p>"They keep their place in line. Any copy that's set aside for them passes on."</p>
    <label><input type="checkbox" checked={edit @is_open_ended}/>"Until further notice"</label>
    if not @is_open_ended {
      // This form opens on Today too, where a scan's digits and its Enter would save a wrong date.
      <label on.keydown.enter={if scanner.entered.is_scan_in_date() { event.prevent_default() }}>
        "Away until" <input type="date" value={edit @until}/>
      </label>
    }
  </FormDialog>
}
