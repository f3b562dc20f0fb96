// The screen that the driver keeps open on the road.
import ../rules/route { StopId }
import ../state
import ./labels { long_date }
import ./layout { Layout }
import ./road { Road }
import ./run_end { RunEnd }
import ./stop { StopCard }

view Today() at "/" in Layout {
  live current = state.route.current_stop()
  var shown: StopId? = @current

  task follow_the_van {
    restart on @current, state.route.today

    @shown = @current
  }

  <title>"Today · Stop Companion"</title>
  <header>
    <hgroup>
      <h1>{long_date(state.route.today)}</h1>
      <p>{progress()}</p>
    </hgroup>
  </header>
  <Road shown={@shown} on.pick={@shown = value}/>
  if @shown is some(stop) { <StopCard stop={stop}/> } else { <RunEnd/> }
}

fn progress() -> Text {
  stops = state.route.todays_stops()
  if stops.is_empty() { return "No stops on this day" }
  left = stops.count(stop => state.route.is_stop_ahead(stop))
  if left == 0 {
    "The run is over"
  } else {
    "{left} of {stops.size.with_noun("stop", "stops")} to go"
  }
}
