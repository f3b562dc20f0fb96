// The card for one of today's stops.
import icons { Icon }
import widgets/dialog
import ../rules/lists
import ../rules/route { StopId }
import ../state
import ./handover { HandoverList }
import ./labels { hue, long_date, stop_name }

action drive_on(stop: StopId) {
  skip if running

  name = stop_name(stop)
  left = lists.handover(state.log, stop).unfinished().size
  if left > 0 {
    is_sure = await dialog.confirm(
      "Leave {name} with {left.with_noun("book", "books")} still on the list?",
      detail: "Books that weren't collected stay set aside for their readers. Books that didn't come back are asked for next time.",
      accept: "Leave anyway",
      decline: "Stay",
    )
    if not is_sure { return }
  }

  state.attempt(
    "leaving {name}",
    it => it.van.change_route(route => route.close_stop(stop, :served)),
  )
  Window.scroll("html", 0, 0)
}

fn reopen(stop: StopId) {
  state.attempt(
    "reopening {stop_name(stop)}",
    it => it.van.change_route(route => route.reopen_stop(stop)),
  )
}

fn standing(stop: StopId) -> Text {
  next_visit = long_date(state.route.stops[stop].next_visit)
  match state.route.outcome_today(stop) {
    some(:served) => "Done · Next visit {next_visit}"
    some(:missed) => "Missed · Next visit {next_visit}"
    none => if stop == state.route.current_stop() {
      "You are here"
    } else {
      "Farther down the road"
    }
  }
}

pub view StopCard(stop: StopId) {
  details = state.route.stops.get(stop) else return

  <article class="stop card stack painted" style.--hue="{hue(stop)}" tabindex="-1">
    <div class="heading">
      <p class="eyebrow">{standing(stop)}</p>
      <h2>{details.name}</h2>
      <p class="muted">{details.note}</p>
    </div>
    <HandoverList stop={stop}/>
    <footer class="row"><StopButtons stop={stop}/></footer>
  </article>
}

// The next stop's button appears in the same place, so the second click of a pair is ignored.
view StopButtons(stop: StopId) {
  if not state.route.is_stop_ahead(stop) {
    <button on.click={reopen(stop)}>
      <Icon name={icons.rotate_ccw}/>"Put back on today's route"
    </button>
    return
  }

  if stop == state.route.current_stop() {
    <button class="primary end" on.click={if event.click_count < 2 { drive_on(stop) }}>
      "Drive on"<Icon name={icons.arrow_right}/>
    </button>
  }
}
