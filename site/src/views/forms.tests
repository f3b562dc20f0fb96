// A form or a question can stay open while another tab changes the records.
import json
import test_tabs { BrowserTab, css, open_tab }
import ../rules/entry { ReaderDetails }
import ../rules/logbook { Logbook }
import ../rules/route { ReaderId, StopId }
import ./driver { sample_log, saved }

with test_tabs

const alder_ford = StopId(1)
const mabel = ReaderId(1)

table Asking  | address: Str            | button: Str                     | yes: Str {
  stop_form   | "/route"                | "Edit Alder Ford"               | "Save"
  reader_form | "/records?show=readers" | "Mabel Okafor"                  | "Save"
  cancel      | "/records"              | "Cancel Pachinko for Wen Liu"   | "Cancel the reservation"
  leave       | "/"                     | "Drive on"                      | "Leave anyway"
  call_off    | "/"                     | "Call off the rest of the run…" | "Call it off"
}

type Meanwhile = return_book | move_stop | move_reader | reuse_ticket | drive_a_fortnight

// Whether the change alters what the driver was looking at.
table is_outdated(asking: Asking, meanwhile: Meanwhile) -> Bool {
  :stop_form          | :move_stop or :drive_a_fortnight => true
  :reader_form        | :move_reader                     => true
  :cancel             | :reuse_ticket                    => true
  :leave              | :move_stop                       => true
  :leave or :call_off | :drive_a_fortnight               => true
  _                   | _                                => false
}

fn make(edit log: Logbook, meanwhile: Meanwhile) {
  match meanwhile {
    :return_book => log.take_back("B104")
    :move_stop => {
      later = log.van.route.in_two_weeks()
      log.van.change_route(it => it.edit_stop(alder_ford, "Alder Ford", "", later))
    }
    :move_reader => entry.save_reader(edit log.van, mabel, ReaderDetails {
      name: "Mabel Okafor",
      home: "Larkspur",
    })
    // The newest ticket goes to someone else if its reservation is undone, or a backup is restored.
    :reuse_ticket => log =
      json.decode<Logbook>(json.encode(log).replace(`"reader":14,"book"`, `"reader":13,"book"`))
    :drive_a_fortnight => for _ in 0..2 {
      log.van.call_off_run()
      log.start_next_run()
    }
  }
}

// Opens the form or the question, and changes one field of a form.
fn ask(tab: BrowserTab, asking: Asking) {
  tab.visit(asking.address)
  if asking == :call_off { tab.click("Library End of the run") }
  tab.click(asking.button)
  if asking == :stop_form { tab.type("When and where", "9:30") }
  if asking == :reader_form { tab.type("Phone number", "555-0199") }
}

test "an answer is refused if it's out of date, and otherwise does what a fresh one would" {
  set_time_limit(120s)
  (asking, meanwhile) = (each(Asking.all), each(Meanwhile.all))
  var theirs = sample_log()
  make(edit theirs, meanwhile)

  tab = open_tab("/")
  ask(tab, asking)
  tab.store(:unsent, "logbook", json.encode(theirs))
  tab.click(asking.yes)
  if is_outdated(asking, meanwhile) {
    expect saved(tab) == theirs
    return
  }

  fresh = open_tab("/", browser: "fresh")
  fresh.store(:unsent, "logbook", json.encode(theirs))
  ask(fresh, asking)
  fresh.click(asking.yes)
  expect saved(tab) == saved(fresh) and saved(tab) != theirs
}

test "a form that's refused stays open to say why, and doesn't say it again when it's reopened" {
  (address, button, reason) = each(
    ("/route", "Add a stop", "The stop's name is missing."),
    ("/records", "Add a reservation", "The reader is missing."),
    ("/records?show=books", "Add a book", "The barcode is missing."),
    ("/records?show=readers", "Add a reader", "The reader's name is missing."),
  )
  tab = open_tab(address)
  for label in [button, "Save"] { tab.click(label) }
  expect tab.texts(css("dialog .alert")) == [reason]
  for label in ["Cancel", button] { tab.click(label) }
  expect tab.is_visible("Save") and tab.texts(css("dialog .alert")) == []
}
