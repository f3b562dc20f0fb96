// The books that aren't where they ought to be. Each stays listed until the driver has moved it.
import icons { Icon }
import ../rules/lists
import ../state
import ./labels { BookLine, PlaceTag, reader_name }

fn repack(barcodes: [Text]) {
  name = "moving {barcodes.size.with_noun("book", "books")}"
  state.attempt(name, it => {
    for barcode in barcodes { it.van.repack(barcode) }
  })
}

pub view RepackList() {
  live misplaced = lists.misplaced(state.van)

  <div class="repack card stack" class.is-needed={not @misplaced.is_empty()} tabindex="-1">
    if @misplaced.is_empty() {
      <p class="row success" role="status">
        <Icon name={icons.package_check}/>"Every book is where it belongs."
      </p>
    } else {
      <h2>"{@misplaced.size.with_noun("book", "books")} to move"</h2>
      <ul class="rows">
        for barcode in @misplaced { <Move barcode={barcode}/> }
      </ul>
      if @misplaced.size > 1 {
        <button on.click={repack(copy @misplaced)}>"I've moved them all"</button>
      }
    }
  </div>
}

view Move(barcode: Str) {
  item = state.van.copies.get(barcode) else return

  <li>
    <BookLine book={item.book}>
      {barcode}
      if state.van.ticket_for(barcode) is some(ticket) {
        " · for {reader_name(state.van.line[ticket].reader)}"
      }
    </BookLine>
    <button aria-label="Moved {item.book.title}" on.click={repack([Text(barcode)])}>"Moved"</button>
    <p class="way">
      <PlaceTag place={item.place}/>
      " to "
      <PlaceTag place={state.van.proper_place(barcode)}/>
    </p>
  </li>
}
