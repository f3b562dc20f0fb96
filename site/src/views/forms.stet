// The pieces that the page's forms share.
import locale
import text_search
import widgets/combobox
import ../state

const most_suggestions = 8

pub view Problem(text: Str) {
  if not text.is_empty() { <p class="alert danger" role="alert">{text}</p> }
}

pub view SuggestingField(label: Str, edit text: Text, choices: [Text]) {
  <label>
    {label}
    <combobox.Combobox
      aria-label={label}
      text={@text}
      options={suggestions(choices, @text)}
      no_options=""
      on.input={@text = value}
      on.pick={@text = value}
    >
      view row(choice) { {choice} }
    </combobox.Combobox>
  </label>
}

// Once a choice has been typed in full, a list would only cover the next field.
fn suggestions(choices: [Text], typed: Str) -> List<Text> {
  if choices.has(typed) { return [] }
  var matches = choices.filter(choice => text_search.contains(choice, typed))
  locale.sort_by(edit matches, choice => choice)
  var seen = Set<Text>()
  matches.retain(choice => seen.size < most_suggestions and seen.add(choice))
  matches
}

pub view ReaderField(edit name: Text) {
  <SuggestingField
    label="Reader"
    text={edit @name}
    choices={state.route.readers.map((_, reader) => reader.name)}
  />
}
