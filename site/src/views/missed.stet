// Missing a stop: what it would do to the deliveries, and afterward, whom to tell.
import icons { Icon }
import widgets/dialog
import ../rules/bookmobile { Bookmobile }
import ../rules/line { Book }
import ../rules/lists
import ../rules/previews
import ../rules/route { ReaderId, Route, StopId }
import ../state
import ./away { Attendance, NarrowAwayButton }
import ./labels { BookLine, PlaceTag, StopTag, next_visit_day, stop_name }

fn miss(stop: StopId) {
  state.attempt("missing {stop_name(stop)}", it => it.van.miss_stop(stop))
}

pub view MissDialog(stop: StopId, on.close) {
  preview = previews.if_missed(state.van, stop) else return

  <dialog.Dialog class="roomy" aria-label="Miss a stop" on.close={on.close()}>
    <form
      on.submit={
        miss(stop)
        on.close()
      }
    >
      // With the focus on a button, a long list would open scrolled past its first readers.
      <h2 tabindex="-1" autofocus>"Can't get to {stop_name(stop)}?"</h2>
      <Diversions
        van={preview}
        stop={stop}
        empty="No books were waiting for this stop."
        is_preview
      />
      <footer>
        <button type="button" on.click={on.close()}>"Cancel"</button>
        <button class="primary">"Miss this stop"</button>
      </footer>
    </form>
  </dialog.Dialog>
}

// In `van`, the stop has already been missed.
pub view Diversions(van: Bookmobile, stop: StopId, empty: Str, is_preview: Bool = false) {
  live barcodes = lists.missed_collections(van, stop)
  live tickets = lists.missed_deliveries(van, stop)

  <p class="alert success">
    <Icon name={icons.shield_check}/>
    "Everyone keeps their place in line, and any book that's set aside for them."
  </p>
  if @barcodes.is_empty() and @tickets.is_empty() { <p class="muted">{empty}</p> }
  if not @barcodes.is_empty() {
    <div>
      <h3 class="eyebrow">"Coming back"</h3>
      <ul class="rows">
        for barcode in @barcodes {
          item = van.copies[barcode]
          :with_reader(loan) = item.place else continue
          <Diversion route={van.route} book={item.book} id={loan.reader} is_preview={is_preview}/>
        }
      </ul>
    </div>
  }
  if not @tickets.is_empty() {
    <div>
      <h3 class="eyebrow">"Going out"</h3>
      <ul class="rows diversions">
        for ticket in @tickets {
          wish = van.line[ticket]
          <Diversion
            route={van.route}
            book={wish.book}
            id={wish.reader}
            is_preview={is_preview}
            is_going_out
          />
        }
      </ul>
    </div>
  }
}

// A book, its reader, and where and when they'll now be met.
view Diversion(
  route: Route,
  book: Book,
  id: ReaderId,
  is_preview: Bool,
  is_going_out: Bool = false,
) {
  (reader, stop) = (route.readers[id], route.meeting_stop(id))

  <li class.has-button={not is_preview}>
    <BookLine book={book}>
      <b>{reader.name}</b>
      if not reader.phone.is_empty() { " · {reader.phone}" }
    </BookLine>
    <div class={if is_going_out { "instead" } else { "meeting" }}>
      if is_going_out { <PlaceTag place={:crate(stop)}/> } else { <StopTag stop={stop}/> }
      <small>{occasion(route, id)}</small>
    </div>
    if not is_preview {
      <Attendance reader={id} is_going_out={is_going_out}/>
      <NarrowAwayButton reader={id}/>
    }
  </li>
}

// Says when the van will next meet a reader, and whether that's at their own stop.
fn occasion(route: Route, reader: ReaderId) -> Text {
  meeting = route.meeting_stop(reader)
  day = next_visit_day(route, meeting)
  if meeting == route.readers[reader].home { "Next visit, {day}" } else { "Alternate stop, {day}" }
}
