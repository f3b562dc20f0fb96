// A dialog about one copy, with whatever can be done with it now.
import widgets/dialog
import widgets/toasts
import ../rules/entry
import ../rules/line { Barcode, Ticket }
import ../state
import ./correction
import ./forms { Problem, ReaderField }
import ./handover { hand_over }
import ./labels { BookLine, PlaceTag, reader_name, short_date }
import ./scanner
import ./slip

var opened: Barcode? = none

pub fn open(barcode: Str) { @opened = barcode }

pub fn close() { @opened = none }

pub fn is_open(barcode: Str) -> Bool { @opened == barcode }

action strike_off(barcode: Text) {
  skip if running

  detail = "Do this if it's lost, or has gone back to the main library. Reservations for the title stay in line."
  is_sure = await dialog.confirm(
    "Strike off {barcode}?",
    detail: detail,
    accept: "Strike off",
    is_destructive: true,
  )
  if not is_sure { return }
  state.attempt("striking off {barcode}", it => it.van.remove_copy(barcode))
  close()
}

// With `hears_scans`, a scan in the Reader field goes to `on.scan`.
pub view CopyCard(hears_scans: Bool = false, on.scan: Barcode) {
  barcode = @opened else return
  item = state.van.copies.get(barcode) else return

  <dialog.Dialog key={barcode} aria-label="Copy {barcode}" data-hears-scans="" on.close={close()}>
    <div class="stack">
      <BookLine book={item.book}>"{item.book.author} · {barcode}"</BookLine>
      <p><PlaceTag place={item.place}/></p>
      if item.place is :with_reader(loan) {
        <p>"Due {short_date(loan.due)}."</p>
        <button
          class="primary"
          on.click={
            slip.take_back(barcode)
            close()
          }
        >
          "Take back"
        </button>
      } else if state.van.ticket_for(barcode) is some(ticket) {
        <SetAside ticket={ticket}/>
      } else {
        <LendForm barcode={barcode} hears_scans={hears_scans} on.scan={on.scan(value)}/>
      }
      <div class="choices row">
        <button
          class="link"
          on.click={
            correction.open(barcode, item.book)
            close()
          }
        >
          "Correct…"
        </button>
        <button class="link" on.click={strike_off(barcode)}>"Lost or withdrawn…"</button>
        <button class="end" on.click={close()}>"Close"</button>
      </div>
    </div>
  </dialog.Dialog>
}

view SetAside(ticket: Ticket) {
  name = reader_name(state.van.line[ticket].reader)

  // A scanner ends with Enter, so a second scan would press a button that had the focus.
  <p tabindex="-1" autofocus>"This copy is set aside for {name}, so nobody else can borrow it."</p>
  <button
    class="primary"
    on.click={
      hand_over(ticket)
      close()
    }
  >
    "Hand over to {name}"
  </button>
}

fn lend(barcode: Str, typed_name: Str) {
  reader = entry.find_reader(state.route, typed_name)
  state.change("lending {barcode}", it => it.lend(barcode, reader))
  due = short_date(state.route.in_two_weeks())
  toasts.show("Lent to {reader_name(reader)} until {due}.", kind: :success)
  close()
}

view LendForm(barcode: Str, hears_scans: Bool, on.scan: Barcode) {
  var name = ""
  var problem = ""
  var refused = ""

  fn hear_enter(enter: KeyEvent) {
    keys = scanner.entered.scan_in_reader(@name, @refused, state.van) else return
    enter.prevent_default()
    @name = @name.replace(keys, "")
    on.scan(entry.read_barcode(keys))
  }

  <form
    on.keydown.enter={if hears_scans and event.in_text_field { hear_enter(event) }}
    on.submit={lend(barcode, @name) catch refusal { (@problem, @refused) = ("{refusal}", @name) }}
  >
    <ReaderField name={edit @name}/>
    <Problem text={@problem}/>
    <button class="primary">"Lend for two weeks"</button>
  </form>
}
