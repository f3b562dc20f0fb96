// One stop's books to take back and to hand over.
import icons { Icon }
import ../rules/line { Ticket }
import ../rules/lists { Task }
import ../rules/route { StopId }
import ../state
import ./away { Attendance, NarrowAwayButton }
import ./labels { BookLine, PlaceTag, short_date }
import ./slip

pub fn hand_over(ticket: Ticket) { state.attempt("a handover", it => it.hand_over(ticket)) }

pub view HandoverList(stop: StopId) {
  live handover = lists.handover(state.log, stop)

  <Tasks stop={stop} heading="Coming back" tasks={@handover.incoming} class="incoming"/>
  <Tasks stop={stop} heading="Going out" tasks={@handover.outgoing} class="outgoing"/>
}

view Tasks(stop: StopId, heading: Str, tasks: [Task], ...div) {
  <div ...>
    <h3 class="eyebrow">{heading}</h3>
    if tasks.is_empty() { <p class="muted">"Nothing at this stop."</p> }
    <ul class="rows" tabindex="-1">
      for at, task in tasks key at {
        <li class.done={task.job is :done(_)}>
          <BookLine book={task.book}><b>{task.reader}</b>" · {task.barcode}"</BookLine>
          <div class="remark"><Remark stop={stop} task={task}/></div>
          <TaskButton task={task} is_here={stop == state.route.current_stop()}/>
          if task.reader_id is some(reader) {
            <Attendance reader={reader} is_going_out={task.job is :hand_over(_)}/>
            <NarrowAwayButton reader={reader}/>
          }
        </li>
      }
    </ul>
  </div>
}

view Remark(stop: StopId, task: Task) {
  place = state.van.copies.get(task.barcode)?.place
  is_ahead = state.route.is_stop_ahead(stop)

  match task.job {
    :take_back(_) if not is_ahead => <span class="badge warning">"Still out"</span>
    :take_back(due) => if due < state.route.today {
      <span class="badge warning">"Was due {short_date(due)}"</span>
    }
    :hand_over(_) if not is_ahead => <span class="badge warning">"Kept for the next visit"</span>
    :hand_over(_) => if place is some(actual) and actual != :crate(stop) {
      <span class="muted">"Look in " <PlaceTag place={actual}/></span>
    }
    :done(deed) => if deed == :returned and place is some(actual) { <PlaceTag place={actual}/> }
  }
}

view TaskButton(task: Task, is_here: Bool) {
  match task.job {
    :done(deed) => <span class="deed success"><Icon name={icons.circle_check}/>{deed.label}</span>
    _ if not is_here => {}
    :take_back(_) => {
      <button
        aria-label="Take back {task.book.title} from {task.reader}"
        on.click={slip.take_back(task.barcode)}
      >
        <Icon name={icons.arrow_down_to_line}/>"Take back"
      </button>
    }
    :hand_over(ticket) => {
      <button
        aria-label="Hand over {task.book.title} to {task.reader}"
        on.click={hand_over(ticket)}
      >
        <Icon name={icons.hand_helping}/>"Hand over"
      </button>
    }
  }
}
