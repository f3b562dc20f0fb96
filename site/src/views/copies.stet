import fields
import icons { Icon }
import locale
import time { Date }
import extra/data_table { DataTable, column }
import widgets/toasts
import ../rules/bookmobile { Loan }
import ../rules/catalog { Catalog }
import ../rules/entry
import ../rules/line { Barcode, Book }
import ../rules/refusal { Refusal }
import ../state
import ./copy_card
import ./forms { BookFields, FormDialog, ReaderField }
import ./labels { PlaceTag, place_name }

data Row { barcode: Barcode, title: Text, author: Text, place: Text, due: Date? }
Row is fields.Fields

fn rows() -> List<Row> {
  state.van.copies.map((barcode, item) => Row {
    barcode,
    title: item.book.title,
    author: item.book.author,
    place: place_name(item.place),
    due: if item.place is :with_reader(loan) { some(loan.due) } else { none },
  })
}

pub view Copies() {
  var is_adding = false
  live columns = [
    column("title", "Title", cell_class: "wrap"),
    column("author", "Author"),
    column("barcode", "Barcode"),
    column("place", "Where", filter: true),
    column("due", "Due"),
  ]
  live table = data_table.table(rows(), row => row.barcode, @columns, default_sort: "title")

  <DataTable table={@table} label="Copies" empty="There are no books yet.">
    view buttons() {
      <button class="primary" on.click={@is_adding = true}>
        <Icon name={icons.plus}/>"Add a book"
      </button>
    }
    view cell(row, field) {
      match field {
        "title" => <button class="link" on.click={copy_card.open(row.barcode)}>
          <cite>{row.title}</cite>
        </button>
        "place" => if state.van.copies.get(row.barcode) is some(item) {
          <PlaceTag place={item.place}/>
        }
        "due" => if row.due is some(due) { "{locale.date(due)}" }
        else => "{@table.cell_text(row, field)}"
      }
    }
  </DataTable>
  if @is_adding { <CopyForm on.close={@is_adding = false}/> }
}

fn add_copy(barcode: Str, book: Book, loan: Loan?) {
  state.change("adding a book", it => {
    var titles = Catalog(it.van)
    entry.add_copy(edit it.van, edit titles, barcode, book, loan: loan)
  })

  toasts.show("Added {book.title}.", kind: :success)
}

view CopyForm(on.close) {
  var barcode = ""
  var book = Book { title: "" }
  var is_lent = false
  var reader = ""
  var due: Date? = state.route.today

  fn loan() -> Loan? {
    if not @is_lent { return none }
    Loan {
      reader: entry.find_reader(state.route, @reader),
      due: @due else fail Refusal.blank("date"),
    }
  }

  <FormDialog title="New book" save={() => add_copy(@barcode, @book, loan())} on.close={on.close()}>
    <label>"Barcode" <input name="barcode" value={edit @barcode}/></label>
    <BookFields book={edit @book}/>
    <label><input type="checkbox" checked={edit @is_lent}/>"It's out with a reader"</label>
    if @is_lent {
      <ReaderField name={edit @reader}/>
      <label>"Due back on" <input type="date" value={edit @due}/></label>
    }
  </FormDialog>
}
