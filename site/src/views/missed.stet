// Missing a stop: what it would do to the deliveries, and afterward, whom to tell.
import icons { Icon }
import widgets/dialog
import ../rules/bookmobile { Bookmobile }
import ../rules/line { Barcode, Book, Ticket }
import ../rules/lists
import ../rules/previews
import ../rules/route { Reader, ReaderId, Route, StopId }
import ../state
import ./away { Attendance, NarrowAwayButton }
import ./labels { BookLine, PlaceTag, StopTag, short_date, stop_name }

fn miss(stop: StopId) {
  state.attempt("missing {stop_name(stop)}", it => it.van.miss_stop(stop))
}

pub view MissDialog(stop: StopId, on.close) {
  preview = previews.if_missed(state.van, stop) else return

  <dialog.Dialog class="roomy" aria-label="Miss a stop" on.close={on.close()}>
    <form
      on.submit={
        miss(stop)
        on.close()
      }
    >
      // With the focus on a button, a long list would open scrolled past its first readers.
      <h2 tabindex="-1" autofocus>"Can't get to {stop_name(stop)}?"</h2>
      <Diversions
        van={preview}
        stop={stop}
        empty="No books were waiting for this stop."
        is_preview
      />
      <footer>
        <button type="button" on.click={on.close()}>"Cancel"</button>
        <button class="primary">"Miss this stop"</button>
      </footer>
    </form>
  </dialog.Dialog>
}

// In `van`, the stop has already been missed.
pub view Diversions(van: Bookmobile, stop: StopId, empty: Str, is_preview: Bool = false) {
  live barcodes = lists.missed_collections(van, stop)
  live tickets = lists.missed_deliveries(van, stop)

  <p class="alert success">
    <Icon name={icons.shield_check}/>
    "Everyone keeps their place in line, and any book that's set aside for them."
  </p>
  if @barcodes.is_empty() and @tickets.is_empty() { <p class="muted">{empty}</p> }
  if not @barcodes.is_empty() {
    <ComingBack van={van} barcodes={@barcodes} is_preview={is_preview}/>
  }
  if not @tickets.is_empty() {
    <GoingOut van={van} tickets={@tickets} is_preview={is_preview}/>
  }
}

view ComingBack(van: Bookmobile, barcodes: [Barcode], is_preview: Bool) {
  <div>
    <h3 class="eyebrow">"Coming back"</h3>
    <ul class="rows">
      for barcode in barcodes {
        item = van.copies[barcode]
        :with_reader(loan) = item.place else continue
        <li class.has-button={not is_preview}>
          <BookAndReader book={item.book} reader={van.route.readers[loan.reader]}/>
          <div class="meeting">
            <StopTag stop={van.route.meeting_stop(loan.reader)}/>
            <small>{occasion(van.route, loan.reader)}</small>
          </div>
          if not is_preview {
            <Attendance reader={loan.reader}/>
            <NarrowAwayButton reader={loan.reader}/>
          }
        </li>
      }
    </ul>
  </div>
}

view GoingOut(van: Bookmobile, tickets: [Ticket], is_preview: Bool) {
  <div>
    <h3 class="eyebrow">"Going out"</h3>
    <ul class="rows diversions">
      for ticket in tickets {
        wish = van.line[ticket]
        <li class.has-button={not is_preview}>
          <BookAndReader book={wish.book} reader={van.route.readers[wish.reader]}/>
          <div class="instead">
            <PlaceTag place={:crate(van.route.meeting_stop(wish.reader))}/>
            <small>{occasion(van.route, wish.reader)}</small>
          </div>
          if not is_preview {
            <Attendance reader={wish.reader} is_going_out/>
            <NarrowAwayButton reader={wish.reader}/>
          }
        </li>
      }
    </ul>
  </div>
}

view BookAndReader(book: Book, reader: Reader) {
  <BookLine book={book}>
    <b>{reader.name}</b>
    if not reader.phone.is_empty() { " · {reader.phone}" }
  </BookLine>
}

// Says when the van will next meet a reader, and whether that's at their own stop.
fn occasion(route: Route, reader: ReaderId) -> Text {
  meeting = route.meeting_stop(reader)
  day = if route.is_stop_ahead(meeting) {
    "today"
  } else {
    short_date(route.stops[meeting].next_visit)
  }

  if meeting == route.readers[reader].home { "Next visit, {day}" } else { "Alternate stop, {day}" }
}
