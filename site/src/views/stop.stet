// The card for one of today's stops.
import icons { Icon }
import widgets/dialog
import ../rules/lists { Forfeit }
import ../rules/refusal { check_unchanged }
import ../rules/route { StopId }
import ../state
import ./away { AwayList }
import ./handover { HandoverList }
import ./labels { hue, long_date, place_name, stop_name }
import ./missed { Diversions, MissDialog }

fn leaving_detail(forfeits: [Forfeit]) -> Text {
  var detail = ""
  for at, it in forfeits {
    if at == 0 or forfeits[at - 1].reader != it.reader {
      detail.add("{it.reader} will be marked away, after a second no-show.\n")
    }

    place = if it.next_reader is some(name) {
      "{place_name(it.place)}, for {name}"
    } else {
      "shelves"
    }

    detail.add("• {it.barcode}, {it.book.title}, goes to the {place}.\n")
    if forfeits.get(at + 1)?.reader != it.reader { detail.add("\n") }
  }

  books = if forfeits.is_empty() { "Books" } else { "Other books" }
  "{detail}{books} that weren't collected stay set aside for their readers. Books that didn't come back are asked for next time."
}

action drive_on(stop: StopId) {
  skip if running

  (name, day) = (stop_name(stop), state.route.today)
  left = lists.handover(state.log, stop).unfinished().size
  forfeits = lists.if_left(state.log, stop)
  if left > 0 {
    is_sure = await dialog.confirm(
      "Leave {name} with {left.with_noun("book", "books")} still on the list?",
      detail: leaving_detail(forfeits),
      accept: "Leave anyway",
      decline: "Stay",
    )
    if not is_sure { return }
  }

  state.attempt("leaving {name}", it => {
    check_unchanged(it.van.route.today, day)
    forfeits_now = lists.if_left(it, stop)
    it.leave_stop(stop)
    check_unchanged(forfeits_now, forfeits)
  })

  Window.scroll("html", 0, 0)
}

fn reopen(stop: StopId) {
  state.attempt(
    "reopening {stop_name(stop)}",
    it => it.van.change_route(route => route.reopen_stop(stop)),
  )
}

fn standing(stop: StopId) -> Text {
  next_visit = long_date(state.route.stops[stop].next_visit)
  match state.route.outcome_today(stop) {
    some(:served) => "Done · Next visit {next_visit}"
    some(:missed) => "Missed · Next visit {next_visit}"
    none => if stop == state.route.current_stop() {
      "You are here"
    } else {
      "Farther down the road"
    }
  }
}

pub view StopCard(stop: StopId, on.find_van) {
  details = state.route.stops.get(stop) else return

  <div class="stop card stack painted" style.--hue="{hue(stop)}" tabindex="-1">
    <div class="heading">
      <p class="eyebrow">{standing(stop)}</p>
      <h2>{details.name}</h2>
      <p class="muted">{details.note}</p>
    </div>
    if state.route.outcome_today(stop) == :missed {
      // A book leaves these lists once it changes hands, so they can't say that none was waiting.
      <Diversions van={state.van} stop={stop} empty="No books are left to go out or come back."/>
    } else {
      <HandoverList stop={stop}/>
    }
    <AwayList stop={stop}/>
    <footer class="row">
      <RoadButton stop={stop}/>
      current = state.route.current_stop()
      if stop == current {
        <button class="primary end" on.click={drive_on(stop)}>
          "Drive on"<Icon name={icons.arrow_right}/>
        </button>
      } else {
        <button class="primary end" on.click={on.find_van()}>
          <Icon name={icons.map_pin}/>
          "Show {current.map(id => stop_name(id)) else "the day's figures"}"
        </button>
      }
    </footer>
  </div>
}

view RoadButton(stop: StopId) {
  var is_asking = false

  if not state.route.is_stop_ahead(stop) {
    <button on.click={reopen(stop)}>
      <Icon name={icons.rotate_ccw}/>"Put back on today's route"
    </button>
    return
  }

  <button on.click={@is_asking = true}><Icon name={icons.construction}/>"Road closed…"</button>
  if @is_asking { <MissDialog stop={stop} on.close={@is_asking = false}/> }
}
