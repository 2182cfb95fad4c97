// The form that records a death, its bequests, and how the estate is divided.
import time { Date }
import ../rules/checks
import ../rules/chronicle
import ../rules/doubts
import ../rules/drafts { BequestDraft, parse_will }
import ../rules/edits
import ../rules/family { Death, Id, Method, Person }
import ../rules/ranch { Ranch }
import ../state
import ./bequest_fields { BequestFields }
import ./doubt_warning { DoubtWarnings }
import ./form_dialog { DateField, FormDialog, PersonField }
import ./report_view { EventReport }

pub view DeathForm(id: Id, person: Person) {
  var date: Date? = person.death?.date
  var method = person.death?.method else Method.by_branch
  var left_to = if person.death is some(death) { death.left_to } else { usual_heir(id) }
  var drafts = (person.death?.bequests else []).map(saved => BequestDraft.of(saved))

  live will = parse_will(@drafts)
  live death: Death? = if @date is some(date) and @will is :complete(bequests) {
    Death { date, method: @method, left_to: @left_to, bequests }
  } else {
    none
  }

  live deceased = Person { ..person, death: @death }
  live problem: Text? = match (@date, @will) {
    (none, _) => "Give the date of death."
    (_, :incomplete(why)) => why
    else => checks.death_problem(state.ranch, id, @deceased)
  }

  live next = edits.set_death(state.ranch, id, @death)

  fn save() {
    state.reach(@date else return)
    state.commit(@next)
  }

  <FormDialog title="{person.name}’s death" problem={@problem} on.save={save()}>
    <div class="field-pair">
      <DateField label="Date of death" date={edit @date}/>
      <PersonField
        label={if @drafts.is_empty() { "The estate goes to" } else { "The rest goes to" }}
        chosen={edit @left_to}
        nobody="Their descendants"
        except={[id]}
      />
    </div>
    if @problem is none {
      <DoubtWarnings found={doubts.late_births_around(state.family, id, @deceased)}/>
    }
    <small class="muted">
      "If you name someone who had already died, it passes through them to their descendants. So to "
      "reach brothers and sisters, name a parent who had died. To leave just a part to someone, "
      "add a bequest."
    </small>
    <BequestFields deceased={id} drafts={edit @drafts}/>
    <fieldset class="methods">
      <legend>
        "Among descendants, "
        if @drafts.is_empty() { "it divides" } else { "each bequest and the rest divide" }
      </legend>
      for choice in Method.all {
        <label>
          <input
            type="radio"
            name="method"
            aria-label={choice.label}
            checked={@method == choice}
            on.change={@method = choice}
          />
          <span><strong>{choice.label}</strong><small>{choice.meaning}</small></span>
        </label>
      }
    </fieldset>
    if @problem is none { <Preview next={@next} deceased={id}/> }
    view extra_buttons() {
      if person.death is not none {
        <button
          type="button"
          class="ghost danger"
          on.click={state.commit(edits.set_death(state.ranch, id, none))}
        >
          "Delete"
        </button>
      }
    }
  </FormDialog>
}

view Preview(next: Ranch, deceased: Id) {
  step = chronicle.step_of(next, :death(deceased))

  <DoubtWarnings found={doubts.for_preview(next.family, step)}/>
  <div class="preview" role="status">
    <EventReport report={chronicle.report(next.family, step)}/>
  </div>
}

// One of several spouses can't reach the couple's children as their own, so their estate is offered
// to their partner's line.
fn usual_heir(id: Id) -> Id? {
  :spouse_of(partner) = state.family.people[id].tie else return none
  if state.family.is_only_spouse(id) { none } else { partner }
}
