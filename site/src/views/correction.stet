// The form that puts a copy's title and author right.
import widgets/toasts
import ../rules/catalog { Catalog }
import ../rules/entry
import ../rules/line { Barcode, Book, Ticket }
import ../rules/previews { Upshot }
import ../state
import ./forms { BookFields, FormDialog }
import ./labels { any_of, reader_name }
import ./scanner

// What the form was opened on. It outlasts the copy, which another tab may strike off.
data Subject { barcode: Barcode, book: Book }

// Failing with this keeps a save that changes nothing from becoming a step of Undo.
data AlreadyRight {}

var subject: Subject? = none

pub fn open(barcode: Str, book: Book) { @subject = Subject { barcode, book } }

fn full_name(book: Book) -> Text { "{book.title}, by {book.author}" }

fn correct(opened: Subject, typed: Book) {
  state.change("correcting {opened.barcode}", it => {
    entry.correct_copy(edit it, opened.barcode, opened.book, typed)
    if it.van.copies[opened.barcode].book == opened.book { fail AlreadyRight {} }
  }) catch AlreadyRight(_) {
    return toasts.show("{opened.barcode} is already {full_name(opened.book)}.")
  }

  book = state.van.copies[opened.barcode].book
  toasts.show("{opened.barcode} is now {full_name(book)}.", kind: :success)
}

fn describe(ticket: Ticket, upshot: Upshot) -> Text {
  wish = state.van.line[ticket]
  (name, title) = (reader_name(wish.reader), wish.book.title)
  match upshot {
    :ends => "{name} has this copy out, so their reservation for {title} will end."
    :waits => "{name} will wait for another copy of {title}, and keep their place in line."
    :gets(barcode) => "{barcode} will be set aside for {name}, who reserved {title}."
  }
}

pub view CorrectionDialog() {
  if @subject is some(opened) {
    <CorrectionForm opened={opened} on.close={@subject = none}/>
  }
}

view CorrectionForm(opened: Subject, on.close) {
  var book = opened.book
  var problem = ""
  live upshots = previews.if_corrected(state.log, opened.barcode, opened.book, @book)
  live others = Catalog(state.van, without: opened.barcode)
  live namesakes = previews.namesakes_if_corrected(@others, opened.book, @book)

  fn hear_enter(enter: KeyEvent) {
    if not scanner.entered.is_scan_in_correction(state.van) { return }
    enter.prevent_default()
    @problem = "That looked like a scan, so nothing was saved. Check the title and author."
  }

  <FormDialog
    title="Correct {opened.barcode}"
    save={() => correct(opened, @book)}
    problem={edit @problem}
    on.close={on.close()}
  >
    <div class="stack" on.keydown.enter={hear_enter(event)}>
      <BookFields
        book={edit @book}
        correcting={opened.barcode}
        on.pick_title={@book.author = @others.sole_author(value) else ""}
      />
    </div>
    if not @namesakes.is_empty() {
      <p class="alert warning" role="status">
        "This makes another book than {any_of(@namesakes)}."
      </p>
    }
    for (ticket, upshot) in @upshots key ticket {
      <p class="alert warning" role="status">{describe(ticket, upshot)}</p>
    }
  </FormDialog>
}
