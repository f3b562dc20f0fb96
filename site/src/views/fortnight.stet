// The whole route, a day at a time.
import icons { Icon }
import time { Date }
import extra/sortable { Sortable }
import widgets/toasts
import ../rules/entry
import ../rules/refusal { Refusal, check_unchanged }
import ../rules/route { Stop, StopId }
import ../state
import ./forms { FormDialog }
import ./labels { hue, long_date, stop_name }
import ./layout { Layout }
import ./scenery { Hamlet }

// A stop that's being added has no id yet.
data StopDraft { id: StopId? = none, name: Text = "", note: Text = "", next_visit: Date? }

// A stop stays under today's heading until the next run, even once it's behind the van.
fn stops_by_day() -> List<(Date, List<StopId>)> {
  var days = Map<Date, List<StopId>>()
  for stop in state.route.in_order() {
    is_behind = state.route.outcome_today(stop) is not none
    day = if is_behind { state.route.today } else { state.route.stops[stop].next_visit }
    days.get_or_insert(day, []).push(stop)
  }

  days.into_list().sorted_by(day => day.0)
}

fn reorder(move: sortable.Move<StopId>) {
  var order = state.route.in_order()
  move.apply(edit order, stop => stop)
  state.attempt("reordering the route", it => it.van.change_route(route => route.reorder(order)))
}

fn remove(stop: StopId) {
  name = stop_name(stop)
  if state.attempt("removing {name}", it => it.remove_stop(stop)) { toasts.show("Removed {name}.") }
}

fn save_stop(draft: StopDraft, original: Stop?) {
  day = draft.next_visit else fail Refusal.blank("date")
  state.change("saving a stop", it => {
    if draft.id is some(id) { check_unchanged(it.van.route.stops.get(id), original) }
    entry.save_stop(edit it.van, draft.id, draft.name, draft.note, day)
  })
}

view Fortnight() at "/route" in Layout {
  var editing: StopDraft? = none

  <title>"Route · Stop Companion"</title>
  <header>
    <hgroup>
      <h1>"The route"</h1>
      <p>
        "Each stop comes round every other week. Drag a day's stops into the order that you drive them."
      </p>
    </hgroup>
    <button class="primary" on.click={@editing = StopDraft { next_visit: state.route.today }}>
      <Icon name={icons.plus}/>"Add a stop"
    </button>
  </header>
  if state.route.stops.is_empty() { <p class="empty">"There are no stops yet."</p> }
  <div class="days">
    for (day, stops) in stops_by_day() key day {
      <div class="day card stack">
        <h2>{long_date(day)}</h2>
        <Sortable
          items={stops}
          id={stop => stop}
          name={stop => stop_name(stop)}
          label="Stops on {long_date(day)}"
          on.move={reorder(value)}
        >
          view row(stop) { <StopRow stop={stop} on.change={@editing = value}/> }
        </Sortable>
      </div>
    }
  </div>
  if @editing is some(draft) { <StopForm first={draft} on.close={@editing = none}/> }
}

view StopRow(stop: StopId, on.change: StopDraft) {
  details = state.route.stops.get(stop) else return
  draft = StopDraft {
    id: stop,
    name: details.name,
    note: details.note,
    next_visit: details.next_visit,
  }

  <div class="stop-row painted" style.--hue="{hue(stop)}">
    <Hamlet kind={Int(stop)}/>
    <div class="names"><b>{details.name}</b><small>{details.note}</small></div>
    <button class="ghost icon" aria-label="Edit {details.name}" on.click={on.change(draft)}>
      <Icon name={icons.pencil}/>
    </button>
    <button class="ghost icon" aria-label="Remove {details.name}" on.click={remove(stop)}>
      <Icon name={icons.trash_2}/>
    </button>
  </div>
}

view StopForm(first: StopDraft, on.close) {
  var draft = first
  var original: Stop? = if first.id is some(id) { state.route.stops.get(id) } else { none }

  <FormDialog
    title={if first.id is none { "New stop" } else { "Edit stop" }}
    save={() => save_stop(@draft, @original)}
    on.close={on.close()}
  >
    <label>"Name" <input value={edit @draft.name}/></label>
    <label>
      "When and where" <input placeholder="9:00 at the general store" value={edit @draft.note}/>
    </label>
    <label>"Next visit" <input type="date" value={edit @draft.next_visit}/></label>
  </FormDialog>
}
