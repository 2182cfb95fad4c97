// The frame and the fields that the forms share.
import time { Date }
import widgets/dialog
import ../rules/checks
import ../rules/family { Id }
import ../rules/outline
import ../state

// A click outside doesn't close it, since that would lose what's been typed. `problem` is shown
// once someone has tried to save, and until it's mended.
pub view FormDialog(title: Str, problem: Text?, on.save, children: view(), extra_buttons: view()) {
  var has_tried = false

  <dialog.AlertDialog aria-label={title} on.close={state.close_form()}>
    <form on.submit={if problem is none { on.save() } else { @has_tried = true }}>
      <h2>{title}</h2>
      children()
      if @has_tried and problem is some(text) { <p class="alert danger" role="alert">{text}</p> }
      <footer>
        <span class="extra-buttons">extra_buttons()</span>
        <button type="button" on.click={state.close_form()}>"Cancel"</button>
        <button class="primary">"Save"</button>
      </footer>
    </form>
  </dialog.AlertDialog>
}

pub view DateField(label: Str, edit date: Date?, hint: Str = "") {
  <label>
    {label}
    <input
      type="date"
      aria-label={label}
      min="{checks.earliest_year}-01-01"
      max="9999-12-31"
      value={edit @date}
    />
    if not hint.is_empty() { <small>{hint}</small> }
  </label>
}

// `nobody` is the option that stands for none.
pub view PersonField(
  label: Str,
  edit chosen: Id?,
  nobody: Str = "Choose someone",
  except: [Id] = [],
) {
  <label>
    {label}
    <select aria-label={label} value={edit @chosen}>
      <option value="">{nobody}</option>
      for id in outline.in_order(state.family) {
        if not except.has(id) { <option value="{id}">{state.family.name(id)}</option> }
      }
    </select>
  </label>
}
