// The screen that the driver keeps open on the road.
import ../rules/lists
import ../rules/route { StopId }
import ../state
import ./counter { Counter }
import ./crates { Crate }
import ./labels { long_date }
import ./layout { Layout }
import ./repack { RepackList }
import ./road { Road }
import ./run_end { RunEnd }
import ./stop { StopCard }

view Today() at "/" in Layout {
  live current = state.route.current_stop()
  live to_move = lists.misplaced(state.van).size
  var shown: StopId? = @current

  task follow_the_van {
    restart on @current, state.route.today

    // A stop that has just been missed stays in view, since it lists the readers to phone.
    if @shown is some(stop) and state.route.outcome_today(stop) == :missed { return }
    @shown = @current
  }

  <title>"Today · Stop Companion"</title>
  <header>
    <hgroup>
      <h1>{long_date(state.route.today)}</h1>
      <p>{progress()}</p>
    </hgroup>
    if state.log.is_sample {
      <p class="sample-note">
        "This valley is a sample. Take back a book, or pick Quarry Hill and close its road. Then "
        <a href="/load">"load your own route"</a>
        "."
      </p>
    }
  </header>
  <Road shown={@shown} on.pick={@shown = value}/>

  // On a narrow screen, the list of moves is below the stop's card and easy to overlook.
  if @to_move > 0 {
    <a class="alert warning reminder" href="/crates">
      "Move {@to_move.with_noun("book", "books")} in the van"
    </a>
  }
  <div class="desk">
    if @shown is some(stop) {
      <StopCard key={stop} stop={stop} on.find_van={@shown = @current}/>
    } else {
      <RunEnd/>
    }
    <aside class="stack">
      <RepackList/>
      <Counter/>
      if @shown is some(stop) { <Crate stop={stop}/> }
    </aside>
  </div>
}

fn progress() -> Text {
  stops = state.route.todays_stops()
  if stops.is_empty() { return "No stops on this day" }
  left = stops.count(stop => state.route.is_stop_ahead(stop))
  if left == 0 {
    "The run is over"
  } else {
    "{left} of {stops.size.with_noun("stop", "stops")} to go"
  }
}
