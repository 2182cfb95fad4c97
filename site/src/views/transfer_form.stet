// The form that records a gift or a sale.
import ../rules/checks
import ../rules/chronicle
import ../rules/drafts { TransferDraft }
import ../rules/edits
import ../rules/ranch { Kind, Transfer }
import ../state
import ./form_dialog { DateField, FormDialog, PersonField }
import ./report_view { EventReport }

// `position` is none for a new one.
pub view TransferForm(position: Size?, initial: TransferDraft) {
  var draft = initial

  live parsed = @draft.parsed()
  live problem: Text? = match @parsed {
    :incomplete(why) => why
    :complete(transfer) => checks.transfer_problem(state.ranch, position, transfer)
  }

  fn save() {
    :complete(transfer) = copy @parsed else return
    state.reach(transfer.date)
    state.commit(edits.put_transfer(state.ranch, position, transfer))
  }

  <FormDialog title="A gift or a sale" problem={@problem} on.save={save()}>
    <Fields draft={edit @draft}/>
    if @problem is none and @parsed is :complete(transfer) {
      <Preview position={position} transfer={transfer}/>
    } else if @draft.to is none {
      <small class="muted">
        "If a buyer isn’t listed, add them first, as someone outside the family."
      </small>
    }
    view extra_buttons() {
      if position is some(index) {
        <button
          type="button"
          class="ghost danger"
          on.click={state.commit(edits.remove_transfer(state.ranch, index))}
        >
          "Delete"
        </button>
      }
    }
  </FormDialog>
}

view Fields(edit draft: TransferDraft) {
  <div class="field-pair">
    <label>
      "Kind"
      <select aria-label="Kind" value={edit @draft.kind}>
        for choice in Kind.all { <option value={choice.name}>{choice.label}</option> }
      </select>
    </label>
    <DateField label="Date" date={edit @draft.date}/>
    <PersonField label="From" chosen={edit @draft.from}/>
    <PersonField label="To" chosen={edit @draft.to}/>
    <label>
      "Amount"
      <input value={edit @draft.amount} placeholder="1/8, 12.5% or all" autocomplete="off"/>
    </label>
    <label>
      "Of"
      <select aria-label="Of" value={edit @draft.basis}>
        <option value="ranch">"the whole ranch"</option>
        <option value="holding">"their share on that date"</option>
      </select>
    </label>
  </div>
  <label>
    "Note"
    <input
      value={edit @draft.note}
      placeholder="A price, a reason, or where the deed is"
      autocomplete="off"
    />
  </label>
}

view Preview(position: Size?, transfer: Transfer) {
  next = edits.put_transfer(state.ranch, position, transfer)
  step = chronicle.step_of(next, :transfer(position else state.ranch.transfers.size))

  <div class="preview" role="status">
    <EventReport report={chronicle.report(next.family, step)}/>
  </div>
}
