// The field for a book that isn't on the list, such as an early return or a pick from the shelves.
import text_search
import widgets/combobox
import ../rules/entry
import ../rules/line { Barcode }
import ../state
import ./copy_card
import ./forms { Problem }
import ./labels { BookLine, place_name }
import ./slip { ReturnSlip }

const most_matches = 6

fn matching_copies(typed: Str) -> List<Barcode> {
  if typed.is_blank() { return [] }
  var matches = state.van.copies.keys().filter(barcode => {
    item = state.van.copies[barcode]
    text_search.contains(
      "{item.book.title} {item.book.author} {barcode} {place_name(item.place)}",
      typed.trim(),
    )
  })

  matches.truncate(most_matches)
  matches
}

pub view Counter() {
  var typed = ""
  var problem = ""

  // The field is emptied even for an unknown barcode, so that it's ready for the next scan.
  fn serve(barcode: Text) {
    if barcode.is_empty() { return }
    (@typed, @problem) = ("", "")
    match state.van.copies.get(barcode)?.is_aboard() {
      some(true) => copy_card.open(barcode)
      some(false) => slip.take_back(barcode)
      none => @problem = "No book has the barcode {barcode}. For a title, pick it from the list."
    }
  }

  // The field takes the focus between one dialog and the next, so that it has the focus again once
  // they've closed. Otherwise a stack that began with "Take back" would lose its next scan.
  action serve_after_slip(barcode: Text) {
    queue if running

    Window.focus("counter")
    await next_draw()
    serve(barcode)
  }

  <form class="card" on.submit={serve(entry.read_barcode(@typed))}>
    <label>
      "Return or lend any book"
      <combobox.Combobox
        id="counter"
        aria-label="Return or lend any book"
        placeholder="Scan a barcode, or type a title"
        text={@typed}
        options={matching_copies(@typed)}
        on.input={(@typed, @problem) = (value, "")}
        on.pick={serve(value)}
      >
        view row(barcode) {
          item = state.van.copies[barcode]
          <BookLine book={item.book}>"{barcode} · {place_name(item.place)}"</BookLine>
        }
      </combobox.Combobox>
    </label>
    <Problem text={@problem}/>
  </form>
  <ReturnSlip on.scan={serve_after_slip(value)}/>
}
