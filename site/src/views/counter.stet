// The field for a book that isn't on the list, such as an early return or a pick from the shelves.
import text_search
import widgets/combobox
import ../rules/line { Barcode }
import ../state
import ./copy_card { CopyCard }
import ./forms { Problem }
import ./labels { BookLine, place_name }
import ./scanner { Scanner }
import ./slip

const most_matches = 6

fn matching_copies(typed: Str) -> List<Barcode> {
  if typed.is_blank() { return [] }
  var matches = state.van.copies.keys().filter(barcode => {
    item = state.van.copies[barcode]
    text_search.contains(
      "{item.book.title} {item.book.author} {barcode} {place_name(item.place)}",
      typed.trim(),
    )
  })

  matches.truncate(most_matches)
  matches
}

// Any dialog counts as a question, unless it says otherwise.
fn is_question_open() -> Bool {
  not Window.find("dialog[open]:not([data-hears-scans])", "open").is_empty()
}

pub view Counter() {
  var typed = ""
  var problem = ""

  // The field is emptied even for an unknown barcode, so that it's ready for the next scan.
  fn serve(barcode: Text) {
    if barcode.is_empty() { return }
    (@typed, @problem) = ("", "")
    match state.van.copies.get(barcode)?.is_aboard() {
      some(true) => copy_card.open(barcode)
      some(false) => slip.take_back(barcode)
      none => {
        @problem = "No book has the barcode {barcode}. For a title, pick it from the list."
        Window.scroll_into_view("counter-card")
      }
    }
  }

  action serve_from_outside(barcode: Text) {
    queue if running

    if is_question_open() or barcode == slip.shown { return }

    // A card's own book changes nothing either, unless it's out, as when another tab has lent it.
    if copy_card.is_open(barcode) and state.is_aboard(barcode) { return }

    // The field takes the focus between a slip and the next dialog, which then hands it back.
    if slip.shown is not none { Window.focus("counter") }
    slip.close()
    copy_card.close()
    await next_draw()
    serve(barcode)
  }

  <form id="counter-card" class="card" on.submit={serve(scanner.entered.scan_in_counter(@typed))}>
    <label>
      "Return or lend any book"
      <combobox.Combobox
        id="counter"
        aria-label="Return or lend any book"
        placeholder="Scan a barcode, or type a title"
        text={@typed}
        options={matching_copies(@typed)}
        on.input={(@typed, @problem) = (value, "")}
        on.pick={serve(value)}
      >
        view row(barcode) {
          item = state.van.copies[barcode]
          <BookLine book={item.book}>"{barcode} · {place_name(item.place)}"</BookLine>
        }
      </combobox.Combobox>
    </label>
    <Problem text={@problem}/>
  </form>
  <CopyCard hears_scans on.scan={serve_from_outside(value)}/>
  <Scanner on.scan={serve_from_outside(value)}/>
}
