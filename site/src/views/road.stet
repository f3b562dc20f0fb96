// Today's route as a picture, with the van at the current stop.
import icons { Icon }
import ../rules/lists
import ../rules/route { StopId }
import ../state
import ./labels { hue, stop_name }
import ./scenery { Hamlet, Hills, MainLibrary, Van, Washout }

// In pixels. On a narrow screen the road scrolls sideways.
const least_stop_width = 136

// The road ends at the main library, and none stands for that.
pub view Road(shown: StopId?, on.pick: StopId?) {
  live stops = state.route.todays_stops()
  live position = @stops.find_where(stop => state.route.is_stop_ahead(stop)) else @stops.size

  task keep_the_van_in_view {
    restart on @position

    Window.scroll("landscape", @position * least_stop_width - least_stop_width / 2, 0)
  }

  <div class="landscape" id="landscape">
    <div class="scene" style.--places="{@stops.size + 1}" style.--stop-width="{least_stop_width}px">
      <Hills/>
      <ol aria-label="Today's route">
        for stop in @stops {
          <li class="painted" style.--hue="{hue(stop)}">
            <button class="plain" aria-pressed={shown == stop} on.click={on.pick(stop)}>
              <Hamlet kind={Int(stop)}/>
              <span class="lane">
                if state.route.outcome_today(stop) == :missed { <Washout/> }
              </span>
              <span class="sign">
                <b>{stop_name(stop)}</b><small><Progress stop={stop}/></small>
              </span>
            </button>
          </li>
        }
        <li class="unpainted">
          <button class="plain" aria-pressed={shown is none} on.click={on.pick(none)}>
            <MainLibrary/>
            <span class="lane"></span>
            <span class="sign"><b>"Library"</b><small>"End of the run"</small></span>
          </button>
        </li>
      </ol>
      <div class="van" style.--position="{@position}"><Van/></div>
    </div>
  </div>
}

view Progress(stop: StopId) {
  match state.route.outcome_today(stop) {
    some(:served) => { <Icon name={icons.check}/> "Done" }
    some(:missed) => "Missed"
    none => {
      tasks = lists.handover(state.log, stop).unfinished()
      due = tasks.count(task => task.job is :take_back(_))
      "{due} in · {tasks.size - due} out"
    }
  }
}
