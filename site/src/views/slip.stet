// The slip that says where a book goes once it's been taken back, and why.
import icons { Icon }
import widgets/dialog
import ../rules/line { Barcode, Book, Reservation, Ticket }
import ../rules/lists
import ../state
import ./away { away_label }
import ./labels { BookLine, hue, long_date, place_name, reader_name, short_date, stop_name }

var returned: Barcode? = none

// The book whose slip is showing. Another tab may have undone its return.
pub live shown = if @returned is some(barcode) and state.is_aboard(barcode) {
  @returned
} else {
  none
}

pub fn close() { @returned = none }

pub fn take_back(barcode: Str) {
  if state.attempt("taking back {barcode}", it => it.take_back(barcode)) { @returned = barcode }
}

pub view ReturnSlip() {
  barcode = @shown else return

  <Slip key={barcode} barcode={barcode} book={state.van.copies[barcode].book}/>
}

// A click outside doesn't close this, or a double tap on "Take back" would hide it unread.
view Slip(barcode: Str, book: Book) {
  <dialog.AlertDialog
    aria-label="Where this book goes"
    data-hears-scans=""
    on.close={close()}
    on.keydown.enter.prevent={if not event.repeat { close() }}
  >
    <div class="slip stack">
      <BookLine book={book}>"{book.author} · {barcode}"</BookLine>
      if state.van.ticket_for(barcode) is some(ticket) {
        <ToCrate wish={state.van.line[ticket]}/>
        <OthersInLine chosen={ticket}/>
      } else {
        <div class="destination unpainted">
          <Icon name={icons.library}/>
          <p>"Put it on the"</p>
          <h2>"Shelves"</h2>
          <p>"Nobody is waiting for it."</p>
        </div>
      }
      <AwayInLine book={book}/>
      <footer>
        // A slip can hide the top bar's warning for a whole stack of returns.
        if state.is_unsaved { <b class="danger">"Your changes aren't saved."</b> }
        <button class="primary" autofocus on.click={close()}>"Done, it's there"</button>
      </footer>
    </div>
  </dialog.AlertDialog>
}

view ToCrate(wish: Reservation) {
  stop = state.route.meeting_stop(wish.reader)
  reader = state.route.readers[wish.reader]

  <div class="destination painted" style.--hue="{hue(stop)}">
    <Icon name={icons.archive}/>
    <p>"Put it in the"</p>
    <h2>{place_name(:crate(stop))}</h2>
    <p>"for {reader.name}, waiting since {short_date(wish.since)}"</p>
  </div>
  if stop != reader.home {
    number = if reader.phone.is_empty() { "" } else { " at {reader.phone}" }
    <p class="alert warning">
      <Icon name={icons.phone}/>
      "{stop_name(stop)} is {reader.name}'s alternate stop, so let them know{number}."
    </p>
  }
  if stop == state.route.current_stop() {
    <p>"That's this stop, so it's now on your list to hand over."</p>
  } else if not state.route.is_stop_ahead(stop) {
    day = long_date(state.route.stops[stop].next_visit)
    <p>"Nobody ahead today is waiting for it, so it's kept for {day}."</p>
  }
}

view OthersInLine(chosen: Ticket) {
  winner = state.van.line[chosen]
  others = lists.waiting_for(state.van, winner.book)

  if others.is_empty() { return }

  <h3 class="eyebrow">"Still in line"</h3>
  <ol class="others">
    for ticket in others {
      wish = state.van.line[ticket]
      <li>
        <b>{reader_name(wish.reader)}</b>
        ", since {short_date(wish.since)}"
        if (wish.since, ticket) < (winner.since, chosen) {
          ", isn't ahead today, and keeps this place"
        }
      </li>
    }
  </ol>
}

view AwayInLine(book: Book) {
  tickets = lists.away_in_line(state.van, book)

  if tickets.is_empty() { return }

  <h3 class="eyebrow">"Away, and keeping their place"</h3>
  <ul class="away">
    for ticket in tickets {
      wish = state.van.line[ticket]
      <li>
        <b>{reader_name(wish.reader)}</b>
        ", in line since {short_date(wish.since)} · {away_label(state.van.away[wish.reader])}"
      </li>
    }
  </ul>
}
