// Driving on from a stop, and the question that's asked first if its list isn't finished.
import time { Date }
import widgets/dialog
import ../rules/lists
import ../rules/previews { Forfeit }
import ../rules/refusal { check_unchanged }
import ../rules/route { StopId }
import ../state
import ./labels { stop_name }

// What the driver was shown when she pressed Drive on.
pub data Leaving { stop: StopId, name: Text, day: Date, books_left: Int, forfeits: List<Forfeit> }

const yes = "Leave anyway"
const no = "Stay"

pub fn plan_leaving(stop: StopId) -> Leaving {
  Leaving {
    stop,
    name: stop_name(stop),
    day: state.route.today,
    books_left: lists.handover(state.log, stop).unfinished().size,
    forfeits: previews.if_left(state.log, stop),
  }
}

fn Leaving.question(self) -> Text {
  "Leave {@name} with {@books_left.with_noun("book", "books")} still on the list?"
}

fn Leaving.what_stays(self) -> Text {
  books = if @forfeits.is_empty() { "Books" } else { "Other books" }
  "{books} that weren't collected stay set aside for their readers. Books that didn't come back are asked for next time."
}

fn leave(plan: Leaving) {
  state.attempt("leaving {plan.name}", it => {
    check_unchanged(it.van.route.today, plan.day)
    forfeits = previews.if_left(it, plan.stop)
    it.leave_stop(plan.stop)
    check_unchanged(forfeits, plan.forfeits)
  })

  Window.scroll("html", 0, 0)
}

// This is for a plan with no forfeits, whose question is a plain yes or no.
pub action drive_on(plan: Leaving) {
  skip if running

  if plan.books_left > 0 {
    is_sure =
      await dialog.confirm(plan.question(), detail: plan.what_stays(), accept: yes, decline: no)
    if not is_sure { return }
  }

  leave(plan)
}

// `dialog.confirm` can't hold a list, so a plan with forfeits is asked about here.
pub view LeaveDialog(plan: Leaving, on.close) {
  <dialog.AlertDialog class="roomy" aria-label={plan.question()} on.close={on.close()}>
    <form
      on.submit={
        leave(plan)
        on.close()
      }
    >
      // With the focus on a button, a long list would open scrolled past its first readers.
      <h2 tabindex="-1" autofocus>{plan.question()}</h2>
      for reader in Set.of(plan.forfeits.map(it => it.reader)).into_list() {
        <div class="forfeits">
          <p><b>{reader}</b>" will be marked away, after a second no-show."</p>
          <ul>
            for it in plan.forfeits.filter(it => it.reader == reader) key it.barcode {
              place = it.next.map(next => "{next.stop} crate, for {next.reader}") else "shelves"
              <li>"{it.barcode}, {it.book.title}, goes to the {place}."</li>
            }
          </ul>
        </div>
      }
      <p class="muted">{plan.what_stays()}</p>
      <footer>
        <button type="button" on.click={on.close()}>{no}</button>
        <button class="primary">{yes}</button>
      </footer>
    </form>
  </dialog.AlertDialog>
}
