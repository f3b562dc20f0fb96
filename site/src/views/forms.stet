// The pieces that the page's forms share.
import locale
import text_search
import widgets/combobox
import widgets/dialog
import ../rules/catalog { known_books }
import ../rules/line { Book }
import ../rules/refusal { Refusal }
import ../state

const most_suggestions = 8

pub view Problem(text: Str) {
  if not text.is_empty() { <p class="alert danger" role="alert">{text}</p> }
}

pub view SuggestingField(label: Str, edit text: Text, choices: [Text], on.pick: Text) {
  <label>
    {label}
    <combobox.Combobox
      aria-label={label}
      text={@text}
      options={suggestions(choices, @text)}
      no_options=""
      on.input={@text = value}
      on.pick={
        @text = value
        on.pick(value)
      }
    >
      view row(choice) { {choice} }
    </combobox.Combobox>
  </label>
}

// Once a choice has been typed in full, a list would only cover the next field.
fn suggestions(choices: [Text], typed: Str) -> List<Text> {
  if choices.has(typed) { return [] }
  var matches = choices.filter(choice => text_search.contains(choice, typed))
  locale.sort_by(edit matches, choice => choice)
  var seen = Set<Text>()
  matches.retain(choice => seen.size < most_suggestions and seen.add(choice))
  matches
}

pub view ReaderField(edit name: Text) {
  <SuggestingField
    label="Reader"
    text={edit @name}
    choices={state.route.readers.map((_, reader) => reader.name)}
  />
}

// `correcting` is the barcode of a copy whose own title isn't suggested.
pub view BookFields(edit book: Book, correcting: Str? = none, on.pick_title: Text) {
  live titles = known_books(state.van, without: correcting).map(known => known.title)

  // A correction's form is so short that a list of any titles would cover Save.
  is_quiet = correcting is not none and @book.title.is_blank()

  <SuggestingField
    label="Title"
    text={edit @book.title}
    choices={if is_quiet { [] } else { @titles }}
    on.pick={on.pick_title(value)}
  />
  <label>
    "Author" <input placeholder="Only needed for a new title" value={edit @book.author}/>
  </label>
}

// This closes once `save` succeeds, and otherwise shows why it was refused. A form passes `problem`
// if it has a message of its own to show there.
pub view FormDialog(
  title: Str,
  save: later nonblocking fn() fails Refusal,
  edit problem: Text = "",
  on.close,
  children: view(),
) {
  fn submit() {
    save() catch refusal {
      @problem = "{refusal}"
      return
    }

    on.close()
  }

  // A click outside doesn't close this, since that would lose what has been typed.
  <dialog.AlertDialog aria-label={title} on.close={on.close()}>
    <form on.submit={submit()}>
      <h2>{title}</h2>
      children()
      <Problem text={@problem}/>
      <footer>
        <button type="button" on.click={on.close()}>"Cancel"</button>
        <button class="primary">"Save"</button>
      </footer>
    </form>
  </dialog.AlertDialog>
}
