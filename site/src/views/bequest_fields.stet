// The part of the form for a death that takes the will's bequests.
import icons { Icon }
import ../rules/drafts { BequestDraft }
import ../rules/family { Id }
import ./form_dialog { PersonField }

pub view BequestFields(deceased: Id, edit drafts: List<BequestDraft>) {
  fn add() {
    @drafts.push(BequestDraft {})
    Window.focus("bequest-{@drafts.size - 1}")
  }

  // The next row takes this one's place, so a second Enter would take that out too.
  fn take_out(position: Size) {
    _ = @drafts.remove(position)
    Window.focus("add-bequest")
  }

  <fieldset class="bequests">
    <legend>"Bequests"</legend>
    <small class="muted">
      "The estate is all that they held after that day’s gifts and sales. Each bequest is a "
      "portion of that, or of the whole ranch, and together they can’t come to more than the "
      "estate. One that nobody takes lapses, and joins the rest. If someone isn’t listed, add them "
      "first."
    </small>
    for i, _ in @drafts key i {
      <Row position={i} deceased={deceased} draft={edit @drafts[i]} on.remove={take_out(i)}/>
    }
    <button type="button" id="add-bequest" class="small" on.click={add()}>
      <Icon name={icons.plus}/>"Add a bequest"
    </button>
  </fieldset>
}

view Row(position: Size, deceased: Id, edit draft: BequestDraft, on.remove) {
  number = position + 1

  <div
    class="bequest field-pair"
    id="bequest-{position}"
    role="group"
    aria-label="Bequest {number}"
    tabindex="-1"
  >
    <div class="person">
      <PersonField label="Bequest {number} to" chosen={edit @draft.to} except={[deceased]}/>
    </div>
    <label>
      "Portion"
      <input value={edit @draft.amount} placeholder="1/8, 33 1/3% or all" autocomplete="off"/>
    </label>
    <label>
      "Of"
      <select aria-label="Bequest {number} is a portion of" value={edit @draft.basis}>
        <option value="estate">"the estate"</option>
        <option value="ranch">"the whole ranch"</option>
      </select>
    </label>
    <div class="options">
      <label>
        <input type="checkbox" checked={edit @draft.only_if_survives}/>"Only if they survive"
      </label>
      <button
        type="button"
        class="ghost small"
        aria-label="Take out bequest {number}"
        on.click={on.remove()}
      >
        "Take out"
      </button>
    </div>
  </div>
}
