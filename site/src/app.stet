import calls { CallError }
import site
import widgets/dialog
import ./rules/bookmobile { Bookmobile }
import ./rules/entry
import ./rules/logbook { Logbook }
import ./rules/route { Route }
import ./views/crates
import ./views/fortnight
import ./views/layout { Layout }
import ./views/loading
import ./views/records
import ./views/today

// There's often no signal on the road.
const config = site.Config { offline: site.Offline { files: ["icon.svg"] } }

// No button moves a book across the counter without putting it in the day's record.
claim never uses Bookmobile.take_back except [Logbook.take_back]
claim never uses Bookmobile.hand_over except [Logbook.hand_over]
claim never uses Bookmobile.lend except [Logbook.lend]

// Nor does any correct a copy and leave the mistake in that record.
claim never uses Bookmobile.correct_copy except [Logbook.correct_copy]

// Nor does any leave that record pointing at a stop or a reader that's gone, or carry it into
// another day.
claim never uses Route.remove_stop except [Logbook.remove_stop]
claim never uses Route.remove_reader except [Logbook.remove_reader]
claim never uses Route.start_next_run except [Logbook.start_next_run]

// However a stop is left, its no-shows are counted by that record.
claim never uses Route.close_stop except [Bookmobile.miss_stop, Bookmobile.leave_stop]
claim never uses Bookmobile.leave_stop except [Logbook.leave_stop]

// A reader or a stop is only ever saved by the function that keeps their names apart.
claim never uses Route.put_reader except [entry.save_reader]
claim never uses Route.add_stop except [entry.save_stop]
claim never uses Route.edit_stop except [entry.save_stop]

// A copy is only ever corrected by the function that reads what was typed, and checks for other
// tabs.
claim never uses Logbook.correct_copy except [entry.correct_copy]

// Nobody loses a place in line, a copy or a day's deliveries until the driver has said yes.
claim before Bookmobile.cancel(_, _) { dialog.confirm returned true }
claim before Bookmobile.remove_copy(_, _) { dialog.confirm returned true }
claim before Bookmobile.call_off_run(_) { dialog.confirm returned true }

view NotFound(error: CallError) at else in Layout {
  <title>"Not found"</title>
  <h1>{error.message}</h1>
  <p><a href="/">"Back to today's run"</a></p>
}
