import fields
import icons { Icon }
import locale
import time { Date }
import extra/data_table { DataTable, actions_column, column }
import widgets/dialog
import widgets/toasts
import ../rules/catalog { Catalog }
import ../rules/entry
import ../rules/line { Book, Ticket }
import ../rules/lists
import ../rules/refusal { Refusal, check_unchanged }
import ../state
import ./away { away_label }
import ./forms { BookFields, FormDialog, ReaderField }
import ./labels { reader_name, stop_name }

data Row { ticket: Ticket, title: Text, reader: Text, stop: Text, since: Date, standing: Text }
Row is fields.Fields

fn standing(ticket: Ticket) -> Text {
  wish = state.van.line[ticket]
  if wish.set_aside is some(barcode) { return "{barcode} set aside" }
  is_stocked = state.van.copies.any((_, item) => item.book == wish.book)
  stock = if is_stocked { "" } else { ", no copy in stock" }
  if state.van.away.get(wish.reader) is some(absence) { return "{away_label(absence)}{stock}" }
  before = lists.waiting_for(state.van, wish.book).find(ticket)
    else panic("it has no copy, so it's waiting")
  "No. {before + 1} in line{stock}"
}

fn rows() -> List<Row> {
  state.van.line.map((ticket, wish) => Row {
    ticket,
    title: wish.book.title,
    reader: reader_name(wish.reader),
    stop: stop_name(state.route.meeting_stop(wish.reader)),
    since: wish.since,
    standing: standing(ticket),
  })
}

action cancel(row: Row) {
  skip if running

  original = copy state.van.line.get(row.ticket)
  is_sure = await dialog.confirm(
    "Take {row.reader} out of the line for {row.title}?",
    detail: "Any copy that's set aside for them passes to the next reader.",
    accept: "Cancel the reservation",
    decline: "Keep it",
    is_destructive: true,
  )
  if is_sure {
    state.attempt("canceling a reservation", it => {
      check_unchanged(it.van.line.get(row.ticket), original)
      it.van.cancel(row.ticket)
    })
  }
}

pub view Reservations() {
  var is_adding = false
  live columns = [
    column("title", "Title", cell_class: "wrap"),
    column("reader", "Reader"),
    column("stop", "Collects at", filter: true),
    column("since", "Waiting since"),
    column("standing", "Standing"),
    actions_column("Cancel"),
  ]
  live table =
    data_table.table(rows(), row => "{row.ticket}", @columns, default_sort: "title,since")

  <DataTable table={@table} label="Reserved titles" empty="Nobody is waiting for a book.">
    view buttons() {
      <button class="primary" on.click={@is_adding = true}>
        <Icon name={icons.plus}/>"Add a reservation"
      </button>
    }
    view cell(row, field) {
      is_ready = state.van.line.get(row.ticket) is some(wish) and wish.set_aside is not none
      match field {
        "title" => <cite>{row.title}</cite>
        "since" => "{locale.date(row.since)}"
        "standing" => <span class="badge" class.success={is_ready}>{row.standing}</span>
        "actions" => <button
          class="ghost icon"
          aria-label="Cancel {row.title} for {row.reader}"
          on.click={cancel(row)}
        >
          <Icon name={icons.x}/>
        </button>
        else => "{@table.cell_text(row, field)}"
      }
    }
  </DataTable>
  if @is_adding { <ReservationForm on.close={@is_adding = false}/> }
}

fn reserve(reader: Str, book: Book, date: Date?) {
  since = date else fail Refusal.blank("date")
  today = state.clock_date()
  state.change("a reservation", it => {
    var titles = Catalog(it.van)
    _ = entry.add_reservation(edit it.van, edit titles, reader, book, since, today)
  })

  toasts.show("Reserved {book.title} for {reader}.", kind: :success)
}

view ReservationForm(on.close) {
  var reader = ""
  var book = Book { title: "" }
  var since: Date? = state.clock_date()

  <FormDialog
    title="New reservation"
    save={() => reserve(@reader, @book, @since)}
    on.close={on.close()}
  >
    <ReaderField name={edit @reader}/>
    <BookFields book={edit @book}/>
    <label>"Reserved on" <input type="date" value={edit @since}/></label>
  </FormDialog>
}
