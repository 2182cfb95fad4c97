// Draws whichever form is open.
import ../rules/drafts { TransferDraft }
import ../rules/family { Person }
import ../state
import ./death_form { DeathForm }
import ./person_form { PersonForm }
import ./ranch_forms { NewRanchForm, RenameForm }
import ./transfer_form { TransferForm }

pub view OpenForm() {
  form = state.form else return

  match form {
    :new_person(tie) => <PersonForm id={none} initial={Person { name: "", tie }}/>
    :person(id) => <PersonForm id={id} initial={state.family.people[id]}/>
    :death(id) => <DeathForm id={id} person={state.family.people[id]}/>
    :new_transfer(from) => <TransferForm position={none} initial={TransferDraft { from }}/>
    :transfer(index) => <TransferForm
      position={index}
      initial={TransferDraft.of(state.ranch.transfers[index])}
    />
    :new_ranch => <NewRanchForm/>
    :rename => <RenameForm/>
  }
}
