// The form that adds someone to the outline, or changes or removes them.
import unicode
import ../rules/checks
import ../rules/doubts
import ../rules/edits
import ../rules/family { Id, Person, Tie, first_owner }
import ../rules/outline
import ../state
import ./doubt_warning { DoubtWarnings }
import ./form_dialog { DateField, FormDialog, PersonField }

table Relation | label: Str {
  child        | "A child"
  spouse       | "A spouse"
  outside      | "Outside the family, such as a buyer"
}

// `id` is none for someone new, and `initial` is what the form starts with.
pub view PersonForm(id: Id?, initial: Person) {
  var name = initial.name
  var born = initial.born
  var relation = relation_of(initial.tie)
  var relative = initial.listed_under()
  var refusal: Text? = none

  live tie = tie_of(@relation, @relative)
  live person = Person {
    ..initial,
    name: unicode.trim(@name),
    born: @born,
    tie: @tie else :unrelated,
  }

  live problem: Text? = if @tie is none {
    "Choose whose {@relation.name} they are."
  } else {
    checks.person_problem(state.family, id, @person)
  }

  // Nobody can be moved under themselves, or under anyone who's below them.
  live below = if id is some(moved) { outline.household(state.family, moved) } else { [] }

  fn save() {
    state.select(@person.name)
    state.commit(match id {
      some(changed) => edits.change_person(state.ranch, changed, @person)
      none => edits.add_person(state.ranch, @person)
    })
  }

  fn remove(removed: Id) {
    @refusal = edits.why_needed(state.ranch, removed)
    if @refusal is none { state.commit(edits.remove_person(state.ranch, removed)) }
  }

  <FormDialog
    title={if id is none { "Add someone" } else { "Edit {initial.name}" }}
    problem={@problem}
    on.save={save()}
  >
    <label>"Name" <input value={edit @name} autocomplete="off" autofocus/></label>
    if id != first_owner {
      <div class="field-pair">
        <label>
          "They are"
          <select aria-label="They are" value={edit @relation}>
            for choice in Relation.all { <option value={choice.name}>{choice.label}</option> }
          </select>
        </label>
        if @relation != :outside {
          <PersonField label="Of" chosen={edit @relative} except={@below}/>
        }
      </div>
    }
    if @tie is some(:child_of(parent)) and state.family.people[parent].tie is :spouse_of(partner) {
      <small class="stepchild warning">
        "This makes them a stepchild of {state.family.name(partner)}. List the couple’s own "
        "children under {state.family.name(partner)}."
      </small>
    }
    <DateField
      label="Born"
      date={edit @born}
      hint="If you leave this blank, they count as born from the day after the latest date of birth among their ancestors. If none has one, they’re in time for everything."
    />
    if @problem is none {
      <DoubtWarnings found={doubts.late_births_around(state.family, id, @person)}/>
    }
    if @refusal is some(why) { <p class="alert warning" role="alert">{why}</p> }
    view extra_buttons() {
      if id is some(existing) and existing != first_owner {
        <button type="button" class="ghost danger" on.click={remove(existing)}>"Remove"</button>
      }
    }
  </FormDialog>
}

fn relation_of(tie: Tie) -> Relation {
  match tie {
    :child_of(_) => :child
    :spouse_of(_) => :spouse
    :unrelated => :outside
  }
}

fn tie_of(relation: Relation, relative: Id?) -> Tie? {
  match relation {
    :child => Tie.child_of(try relative)
    :spouse => Tie.spouse_of(try relative)
    :outside => Tie.unrelated
  }
}
