// The card for the end of the road: the day's figures, and the way on to the next run.
import icons { Icon }
import locale
import widgets/dialog
import ../rules/lists
import ../rules/logbook { Deed }
import ../rules/refusal { check_unchanged }
import ../rules/route { ReaderId }
import ../state
import ./away { NarrowAwayButton, how_long }
import ./labels { Contact, long_date, next_visit_day, stop_name }

action call_off() {
  skip if running

  day = state.route.today
  detail = "Every stop that's still ahead counts as missed. Nobody loses their place in line."
  if await dialog.confirm("Call off the rest of the run?", detail: detail, accept: "Call it off") {
    state.attempt("calling off the run", it => {
      check_unchanged(it.van.route.today, day)
      it.van.call_off_run()
    })
  }
}

pub view RunEnd() {
  live missed = state.route.todays_stops().count(stop => state.route.outcome_today(stop) == :missed)
  live is_over = state.route.current_stop() is none

  if state.route.stops.is_empty() {
    <div class="card empty">
      <h2>"The van has nowhere to go yet"</h2>
      <p>"Load your route, your readers, their reservations and the books that are due back."</p>
      <a class="button primary" href="/load">"Load the van"</a>
    </div>
    return
  }

  <div class="run-end card stack">
    <h2>
      if @is_over { "Back at the library" } else { "The day so far" }
    </h2>
    <dl class="stats">
      for deed in Deed.all {
        <div><dt>{deed.label}</dt><dd>{state.log.tally(deed)}</dd></div>
      }
      <div><dt>"Stops missed"</dt><dd>{@missed}</dd></div>
    </dl>
    <NoShows/>
    if not @is_over {
      <button on.click={call_off()}>
        <Icon name={icons.construction}/>"Call off the rest of the run…"
      </button>
    } else if state.route.next_run() is some(day) {
      stops = state.route.in_order().filter(stop => state.route.stops[stop].next_visit == day)
      <p>
        "The next run is on {long_date(day)}, to {locale.list(stops.map(stop => stop_name(stop)))}."
      </p>
      <footer class="row">
        <button
          class="primary end"
          on.click={state.attempt("starting the next run", it => it.start_next_run())}
        >
          "Start the next run"<Icon name={icons.arrow_right}/>
        </button>
      </footer>
    }
  </div>
}

fn what_follows(reader: ReaderId) -> Text {
  if state.van.away.get(reader) is some(absence) { return "Marked away {how_long(absence)}" }
  home = state.route.readers[reader].home
  "Next visit to {stop_name(home)}, {next_visit_day(state.route, home)}"
}

view NoShows() {
  live readers = lists.no_shows_to_phone(state.van)

  if @readers.is_empty() { return }

  <div class="no-shows">
    <h3 class="eyebrow">"No-shows to phone"</h3>
    <ul class="rows">
      for id in @readers {
        reader = state.route.readers.get(id) else continue
        <li>
          <Contact reader={reader}>
            for at, book in lists.uncollected(state.van, id) key at { <cite>{book.title}</cite> }
            <small>{what_follows(id)}</small>
          </Contact>
          <NarrowAwayButton reader={id}/>
        </li>
      }
    </ul>
  </div>
}
