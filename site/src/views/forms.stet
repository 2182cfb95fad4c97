// Draws whichever form is open.
import ../rules/family { Person }
import ../state
import ./death_form { DeathForm }
import ./person_form { PersonForm }

pub view OpenForm() {
  form = state.form else return

  match form {
    :new_person(tie) => <PersonForm id={none} initial={Person { name: "", tie }}/>
    :person(id) => <PersonForm id={id} initial={state.family.people[id]}/>
    :death(id) => <DeathForm id={id} person={state.family.people[id]}/>
  }
}
