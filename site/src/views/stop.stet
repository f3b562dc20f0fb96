// The card for one of today's stops.
import icons { Icon }
import time { Date }
import widgets/dialog
import ../rules/lists
import ../rules/previews { Forfeit }
import ../rules/refusal { check_unchanged }
import ../rules/route { StopId }
import ../state
import ./away { AwayList }
import ./handover { HandoverList }
import ./labels { hue, long_date, stop_name }
import ./missed { Diversions, MissDialog }

// What the driver was shown when she pressed Drive on.
data Leaving { stop: StopId, name: Text, day: Date, books_left: Int, forfeits: List<Forfeit> }

const what_stays = "that weren't collected stay set aside for their readers. Books that didn't come back are asked for next time."

fn plan_leaving(stop: StopId) -> Leaving {
  Leaving {
    stop,
    name: stop_name(stop),
    day: state.route.today,
    books_left: lists.handover(state.log, stop).unfinished().size,
    forfeits: previews.if_left(state.log, stop),
  }
}

fn Leaving.question(self) -> Text {
  "Leave {@name} with {@books_left.with_noun("book", "books")} still on the list?"
}

fn leave(plan: Leaving) {
  state.attempt("leaving {plan.name}", it => {
    check_unchanged(it.van.route.today, plan.day)
    forfeits = previews.if_left(it, plan.stop)
    it.leave_stop(plan.stop)
    check_unchanged(forfeits, plan.forfeits)
  })

  Window.scroll("html", 0, 0)
}

action drive_on(plan: Leaving) {
  skip if running

  if plan.books_left > 0 {
    is_sure = await dialog.confirm(
      plan.question(),
      detail: "Books {what_stays}",
      accept: "Leave anyway",
      decline: "Stay",
    )
    if not is_sure { return }
  }

  leave(plan)
}

// The same question, when it has readers to list.
view LeaveDialog(plan: Leaving, on.close) {
  <dialog.AlertDialog class="roomy" aria-label={plan.question()} on.close={on.close()}>
    <form
      on.submit={
        leave(plan)
        on.close()
      }
    >
      // With the focus on a button, a long list would open scrolled past its first readers.
      <h2 tabindex="-1" autofocus>{plan.question()}</h2>
      for reader in Set.of(plan.forfeits.map(it => it.reader)).into_list() {
        <div class="forfeits">
          <p><b>{reader}</b>" will be marked away, after a second no-show."</p>
          <ul>
            for it in plan.forfeits.filter(it => it.reader == reader) key it.barcode {
              place = it.next.map(next => "{next.stop} crate, for {next.reader}") else "shelves"
              <li>"{it.barcode}, {it.book.title}, goes to the {place}."</li>
            }
          </ul>
        </div>
      }
      <p class="muted">"Other books {what_stays}"</p>
      <footer>
        <button type="button" on.click={on.close()}>"Stay"</button>
        <button class="primary">"Leave anyway"</button>
      </footer>
    </form>
  </dialog.AlertDialog>
}

fn reopen(stop: StopId) {
  state.attempt(
    "reopening {stop_name(stop)}",
    it => it.van.change_route(route => route.reopen_stop(stop)),
  )
}

fn standing(stop: StopId) -> Text {
  next_visit = long_date(state.route.stops[stop].next_visit)
  match state.route.outcome_today(stop) {
    some(:served) => "Done · Next visit {next_visit}"
    some(:missed) => "Missed · Next visit {next_visit}"
    none => if stop == state.route.current_stop() {
      "You are here"
    } else {
      "Farther down the road"
    }
  }
}

pub view StopCard(stop: StopId, on.find_van) {
  var asking: Leaving? = none

  fn ask_to_leave() {
    plan = plan_leaving(stop)
    if plan.forfeits.is_empty() { drive_on(plan) } else { @asking = plan }
  }

  details = state.route.stops.get(stop) else return

  <div class="stop card stack painted" style.--hue="{hue(stop)}" tabindex="-1">
    <div class="heading">
      <p class="eyebrow">{standing(stop)}</p>
      <h2>{details.name}</h2>
      <p class="muted">{details.note}</p>
    </div>
    if state.route.outcome_today(stop) == :missed {
      // A book leaves these lists once it changes hands, so they can't say that none was waiting.
      <Diversions van={state.van} stop={stop} empty="No books are left to go out or come back."/>
    } else {
      <HandoverList stop={stop}/>
    }
    <AwayList stop={stop}/>
    <footer class="row">
      <RoadButton stop={stop}/>
      current = state.route.current_stop()
      if stop == current {
        <button class="primary end" on.click={ask_to_leave()}>
          "Drive on"<Icon name={icons.arrow_right}/>
        </button>
      } else {
        <button class="primary end" on.click={on.find_van()}>
          <Icon name={icons.map_pin}/>
          "Show {current.map(id => stop_name(id)) else "the day's figures"}"
        </button>
      }
    </footer>
  </div>
  if @asking is some(plan) { <LeaveDialog plan={plan} on.close={@asking = none}/> }
}

view RoadButton(stop: StopId) {
  var is_asking = false

  if not state.route.is_stop_ahead(stop) {
    <button on.click={reopen(stop)}>
      <Icon name={icons.rotate_ccw}/>"Put back on today's route"
    </button>
    return
  }

  <button on.click={@is_asking = true}><Icon name={icons.construction}/>"Road closed…"</button>
  if @is_asking { <MissDialog stop={stop} on.close={@is_asking = false}/> }
}
