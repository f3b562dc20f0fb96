// The inside of the van. Each book is drawn where it really is.
import ../rules/line { Barcode }
import ../rules/lists
import ../rules/route { StopId }
import ../state
import ./copy_card
import ./labels { cover_seed, hue, next_visit_day }
import ./layout { Layout }
import ./repack { RepackList }

// A real van has too many books on its shelves to draw them all.
const most_on_the_shelf = 90

view Crates() at "/crates" in Layout {
  live shelved = lists.contents(state.van, :shelves)
  live aboard = state.van.copies.count((_, item) => item.is_aboard())
  live stops = state.route.in_order().sorted_by(stop => state.route.stops[stop].next_visit)

  <title>"Crates · Stop Companion"</title>
  <header>
    <hgroup>
      <h1>"In the van"</h1>
      <p>"Every copy is in a crate, on the shelves or with a reader. Pick a book to see more."</p>
    </hgroup>
  </header>
  <dl class="stats">
    <div><dt>"In crates"</dt><dd>{@aboard - @shelved.size}</dd></div>
    <div><dt>"On the shelves"</dt><dd>{@shelved.size}</dd></div>
    <div><dt>"With readers"</dt><dd>{state.van.copies.size - @aboard}</dd></div>
    <div><dt>"Copies in all"</dt><dd>{state.van.copies.size}</dd></div>
  </dl>
  <RepackList/>
  <div class="crates">
    for stop in @stops { <Crate stop={stop}/> }
  </div>
  <h2>"Shelves"</h2>
  <div class="shelf"><Spines barcodes={@shelved[..min(@shelved.size, most_on_the_shelf)]}/></div>
  if @shelved.is_empty() { <p class="muted">"The shelves are bare."</p> }
  if @shelved.size > most_on_the_shelf {
    <p class="muted">
      "And {@shelved.size - most_on_the_shelf} more, which are listed under Records."
    </p>
  }
}

pub view Crate(stop: StopId) {
  details = state.route.stops.get(stop) else return
  barcodes = lists.contents(state.van, :crate(stop))
  day = next_visit_day(state.route, stop)

  <figure class="crate painted" style.--hue="{hue(stop)}" aria-label="{details.name} crate">
    <div class="inside"><Spines barcodes={barcodes}/></div>
    <figcaption>
      <span class="nameplate">
        <b>{details.name}</b>
        <small>
          if barcodes.is_empty() {
            "Empty"
          } else {
            "{barcodes.size.with_noun("book", "books")} · {day}"
          }
        </small>
      </span>
    </figcaption>
  </figure>
}

view Spines(barcodes: [Barcode]) {
  for barcode in barcodes {
    book = state.van.copies[barcode].book
    seed = cover_seed(book)
    <button
      class="plain spine painted"
      style.--hue="{seed % 360}"
      style.height="{116 + seed % 5 * 6}px"
      aria-label="{book.title}, {barcode}"
      on.click={copy_card.open(barcode)}
    >
      <span>{book.title}</span>
    </button>
  }
}
