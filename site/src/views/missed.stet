// Missing a stop: what it would do to the deliveries, and afterward, whom to tell.
import icons { Icon }
import widgets/dialog
import ../rules/bookmobile { Bookmobile }
import ../rules/lists
import ../rules/route { StopId }
import ../state
import ./labels { BookLine, PlaceTag, short_date, stop_name }

fn if_missed(take van: Bookmobile, stop: StopId) -> Bookmobile? {
  van.miss_stop(stop) catch _ { return none }
  van
}

fn miss(stop: StopId) {
  state.attempt("missing {stop_name(stop)}", it => it.van.miss_stop(stop))
}

pub view MissDialog(stop: StopId, on.close) {
  preview = if_missed(state.van, stop) else return

  <dialog.Dialog class="roomy" aria-label="Miss a stop" on.close={on.close()}>
    <form
      on.submit={
        miss(stop)
        on.close()
      }
    >
      <h2>"Can't get to {stop_name(stop)}?"</h2>
      <Diversions van={preview} stop={stop}/>
      <footer>
        <button type="button" on.click={on.close()}>"Cancel"</button>
        <button class="primary">"Miss this stop"</button>
      </footer>
    </form>
  </dialog.Dialog>
}

// In `van`, the stop has already been missed.
pub view Diversions(van: Bookmobile, stop: StopId) {
  live tickets = lists.missed_deliveries(van, stop)

  <p class="alert success">
    <Icon name={icons.shield_check}/>
    "Everyone keeps their place in line, and any book that's set aside for them."
  </p>
  if @tickets.is_empty() { <p class="muted">"No books were waiting for this stop."</p> }
  <ul class="rows diversions">
    for ticket in @tickets {
      wish = van.line[ticket]
      reader = van.route.readers[wish.reader]
      meeting = van.route.meeting_stop(wish.reader)
      day = if van.route.is_stop_ahead(meeting) {
        "today"
      } else {
        short_date(van.route.stops[meeting].next_visit)
      }
      <li>
        <BookLine book={wish.book}>
          <b>{reader.name}</b>
          if not reader.phone.is_empty() { " · {reader.phone}" }
        </BookLine>
        <div class="instead">
          <PlaceTag place={:crate(meeting)}/>
          <small>
            if meeting == reader.home { "Next visit, {day}" } else { "Alternate stop, {day}" }
          </small>
        </div>
      </li>
    }
  </ul>
}
