// The card for one of today's stops.
import icons { Icon }
import ../rules/route { StopId }
import ../state
import ./away { AwayList }
import ./handover { HandoverList }
import ./labels { hue, long_date, stop_name }
import ./leaving { LeaveDialog, Leaving, plan_leaving }
import ./missed { Diversions, MissDialog }

fn reopen(stop: StopId) {
  state.attempt(
    "reopening {stop_name(stop)}",
    it => it.van.change_route(route => route.reopen_stop(stop)),
  )
}

fn standing(stop: StopId) -> Text {
  next_visit = long_date(state.route.stops[stop].next_visit)
  match state.route.outcome_today(stop) {
    some(:served) => "Done · Next visit {next_visit}"
    some(:missed) => "Missed · Next visit {next_visit}"
    none => if stop == state.route.current_stop() {
      "You are here"
    } else {
      "Farther down the road"
    }
  }
}

pub view StopCard(stop: StopId, on.find_van) {
  var asking: Leaving? = none

  fn ask_to_leave() {
    plan = plan_leaving(stop)
    if plan.forfeits.is_empty() { leaving.drive_on(plan) } else { @asking = plan }
  }

  details = state.route.stops.get(stop) else return

  <div class="stop card stack painted" style.--hue="{hue(stop)}" tabindex="-1">
    <div class="heading">
      <p class="eyebrow">{standing(stop)}</p>
      <h2>{details.name}</h2>
      <p class="muted">{details.note}</p>
    </div>
    if state.route.outcome_today(stop) == :missed {
      // A book leaves these lists once it changes hands, so they can't say that none was waiting.
      <Diversions van={state.van} stop={stop} empty="No books are left to go out or come back."/>
    } else {
      <HandoverList stop={stop}/>
    }
    <AwayList stop={stop}/>
    <footer class="row">
      <RoadButton stop={stop}/>
      current = state.route.current_stop()
      if stop == current {
        <button class="primary end" on.click={ask_to_leave()}>
          "Drive on"<Icon name={icons.arrow_right}/>
        </button>
      } else {
        <button class="primary end" on.click={on.find_van()}>
          <Icon name={icons.map_pin}/>
          "Show {current.map(id => stop_name(id)) else "the day's figures"}"
        </button>
      }
    </footer>
  </div>
  if @asking is some(plan) { <LeaveDialog plan={plan} on.close={@asking = none}/> }
}

view RoadButton(stop: StopId) {
  var is_asking = false

  if not state.route.is_stop_ahead(stop) {
    <button on.click={reopen(stop)}>
      <Icon name={icons.rotate_ccw}/>"Put back on today's route"
    </button>
    return
  }

  <button on.click={@is_asking = true}><Icon name={icons.construction}/>"Road closed…"</button>
  if @is_asking { <MissDialog stop={stop} on.close={@is_asking = false}/> }
}
