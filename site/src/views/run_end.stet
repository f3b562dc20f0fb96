// The card for the end of the road: the day's figures, and the way on to the next run.
import icons { Icon }
import locale
import widgets/dialog
import ../rules/logbook { Deed }
import ../rules/refusal { check_unchanged }
import ../state
import ./labels { long_date, stop_name }

action call_off() {
  skip if running

  day = state.route.today
  detail = "Every stop that's still ahead counts as missed. Nobody loses their place in line."
  if await dialog.confirm("Call off the rest of the run?", detail: detail, accept: "Call it off") {
    state.attempt("calling off the run", it => {
      check_unchanged(it.van.route.today, day)
      it.van.call_off_run()
    })
  }
}

pub view RunEnd() {
  live missed = state.route.todays_stops().count(stop => state.route.outcome_today(stop) == :missed)
  live is_over = state.route.current_stop() is none

  if state.route.stops.is_empty() {
    <div class="card empty">
      <h2>"The van has nowhere to go yet"</h2>
      <p>"Load your route, your readers, their reservations and the books that are due back."</p>
      <a class="button primary" href="/load">"Load the van"</a>
    </div>
    return
  }

  <div class="run-end card stack">
    <h2>
      if @is_over { "Back at the library" } else { "The day so far" }
    </h2>
    <dl class="stats">
      for deed in Deed.all {
        <div><dt>{deed.label}</dt><dd>{state.log.tally(deed)}</dd></div>
      }
      <div><dt>"Stops missed"</dt><dd>{@missed}</dd></div>
    </dl>
    if not @is_over {
      <button on.click={call_off()}>
        <Icon name={icons.construction}/>"Call off the rest of the run…"
      </button>
    } else if state.route.next_run() is some(day) {
      stops = state.route.in_order().filter(stop => state.route.stops[stop].next_visit == day)
      <p>
        "The next run is on {long_date(day)}, to {locale.list(stops.map(stop => stop_name(stop)))}."
      </p>
      <footer class="row">
        <button
          class="primary end"
          on.click={state.attempt("starting the next run", it => it.start_next_run())}
        >
          "Start the next run"<Icon name={icons.arrow_right}/>
        </button>
      </footer>
    }
  </div>
}
