// The forms that start a new ranch, and rename one.
import unicode
import ../rules/checks
import ../rules/edits
import ../rules/ranch { Ranch }
import ../state
import ./form_dialog { FormDialog }

pub view NewRanchForm() {
  var name = ""
  var owner = ""

  live ranch = edits.start(unicode.trim(@name), unicode.trim(@owner))
  live problem: Text? = if checks.ranch_name_problem(@name) is some(why) {
    why
  } else if @ranch.family.name(0).is_empty() {
    "Say who owned it first."
  } else {
    none
  }

  <FormDialog title="Start a new ranch" problem={@problem} on.save={state.replace_ranch(@ranch)}>
    <label>"Name of the ranch" <input value={edit @name} autocomplete="off" autofocus/></label>
    <label>
      "First owner"
      <input aria-label="First owner" value={edit @owner} autocomplete="off"/>
      <small>
        "If a couple owned it together, name one of them. Then add the other, and record a gift of half."
      </small>
    </label>
    if not state.is_example { <p class="alert warning">{replacement_warning()}</p> }
  </FormDialog>
}

pub fn replacement_warning() -> Text {
  advice = if state.mistake is none {
    "download a copy first"
  } else {
    "first mend its mistake and download a copy"
  }

  "This replaces {state.ranch.name} in this browser. To keep it, {advice}."
}

pub view RenameForm() {
  var name = state.ranch.name

  <FormDialog
    title="Rename the ranch"
    problem={checks.ranch_name_problem(@name)}
    on.save={state.commit(Ranch { ..state.ranch, name: unicode.trim(@name) })}
  >
    <label>"Name of the ranch" <input value={edit @name} autocomplete="off" autofocus/></label>
  </FormDialog>
}
