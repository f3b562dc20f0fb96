import fields
import icons { Icon }
import extra/data_table { DataTable, actions_column, column }
import widgets/toasts
import ../rules/entry { ReaderDetails }
import ../rules/refusal { check_unchanged }
import ../rules/route { Reader, ReaderId }
import ../state
import ./away { AwayButton, BackButton, away_label }
import ./forms { FormDialog }
import ./labels { stop_name }

// A reader who's being added has no id yet.
data Row { id: ReaderId? = none, details: ReaderDetails = ReaderDetails {}, away: Text = "" }
Row is fields.Fields

fn rows() -> List<Row> {
  state.route.readers.map((id, reader) => Row {
    id,
    details: ReaderDetails {
      name: reader.name,
      phone: reader.phone,
      home: stop_name(reader.home),
      alternate: reader.alternate.map(stop => stop_name(stop)) else "",
    },
    away: state.van.away.get(id).map(absence => away_label(absence)) else "",
  })
}

fn remove(row: Row) {
  id = row.id else return
  if state.attempt("removing a reader", it => it.remove_reader(id)) {
    toasts.show("Removed {row.details.name}.")
  }
}

pub view Readers() {
  var editing: Row? = none
  live columns = [
    column("details.name", "Reader"),
    column("details.home", "Stop", filter: true),
    column("details.alternate", "Alternate"),
    column("details.phone", "Phone"),
    column("away", "Away"),
    actions_column("Remove"),
  ]
  live table =
    data_table.table(rows(), row => row.details.name, @columns, default_sort: "details.name")

  <DataTable table={@table} label="All readers" empty="There are no readers yet.">
    view buttons() {
      <button class="primary" on.click={@editing = Row {}}>
        <Icon name={icons.plus}/>"Add a reader"
      </button>
    }
    view cell(row, field) {
      match field {
        "details.name" => <button class="link" on.click={@editing = row}>{row.details.name}</button>
        "away" => if row.id is some(id) {
          <div class="row">
            if not row.away.is_empty() { <span class="badge warning">{row.away}</span> }
            <AwayButton reader={id}/>
            if not row.away.is_empty() { <BackButton reader={id}/> }
          </div>
        }
        "actions" => <button
          class="ghost icon"
          aria-label="Remove {row.details.name}"
          on.click={remove(row)}
        >
          <Icon name={icons.trash_2}/>
        </button>
        else => "{@table.cell_text(row, field)}"
      }
    }
  </DataTable>
  if @editing is some(row) { <ReaderForm row={row} on.close={@editing = none}/> }
}

fn save_reader(id: ReaderId?, details: ReaderDetails, original: Reader?) {
  state.change("saving a reader", it => {
    if id is some(known) { check_unchanged(it.van.route.readers.get(known), original) }
    entry.save_reader(edit it.van, id, details)
  })
}

view ReaderForm(row: Row, on.close) {
  var details = row.details
  var original: Reader? = if row.id is some(id) { state.route.readers.get(id) } else { none }

  <FormDialog
    title={if row.id is none { "New reader" } else { "Edit reader" }}
    save={() => save_reader(row.id, @details, @original)}
    on.close={on.close()}
  >
    <label>"Name" <input value={edit @details.name}/></label>
    <label>"Phone number" <input type="tel" value={edit @details.phone}/></label>
    <StopField label="Usual stop" blank="Choose a stop" name={edit @details.home}/>
    <StopField
      label="If that stop is missed"
      blank="Wait for the next visit"
      name={edit @details.alternate}
    />
  </FormDialog>
}

view StopField(label: Str, blank: Str, edit name: Text) {
  <label>
    {label}
    <select value={edit @name}>
      <option value="">{blank}</option>
      for stop in state.route.in_order() {
        <option value={stop_name(stop)}>{stop_name(stop)}</option>
      }
    </select>
  </label>
}
