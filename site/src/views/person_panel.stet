// The selected person: what they hold, and why.
import icons { Icon }
import ../rules/doubts
import ../rules/family { Family, Id }
import ../state
import ./account_view { Account }
import ./doubt_warning { DoubtWarning }
import ./parts { Share }

pub view PersonPanel(id: Id) {
  person = state.family.people.get(id) else return
  share = state.shares.of(id)

  <article class="card person {parts.tone_of(id)}" aria-label="The selected person">
    <header>
      <hgroup>
        <div class="title">
          <h2>{person.name}</h2>
          <button class="ghost small" on.click={state.open_form(:person(id))}>
            <Icon name={icons.pencil}/>"Edit"
          </button>
        </div>
        <p>
          {[relation(state.family, id), parts.years(person)]
            .filter(it => not it.is_empty())
            .join(" · ")}
        </p>
      </hgroup>
      <p class="holding">
        if share.is_zero() {
          <small>"Holds no share"</small>
        } else {
          <Share of={share}/>
          <small>
            if person.has_died_by(state.day) {
              "unresolved"
            } else {
              "{share.percent()} of the ranch"
            }
          </small>
        }
      </p>
    </header>
    if doubts.late_birth_of(state.family, person) is some(late) { <DoubtWarning doubt={late}/> }
    <Account person={id}/>
    <Actions id={id} has_death={person.death is not none}/>
  </article>
}

view Actions(id: Id, has_death: Bool) {
  <div class="row actions">
    <button class="small" on.click={state.open_form(:new_person(:child_of(id)))}>
      <Icon name={icons.plus}/>"Add a child"
    </button>
    <button class="small" on.click={state.open_form(:new_person(:spouse_of(id)))}>
      <Icon name={icons.heart}/>"Add a spouse"
    </button>
    <button class="small" on.click={state.open_form(:new_transfer(id))}>
      <Icon name={icons.gift}/>"Gift or sale"
    </button>
    <button class="small" on.click={state.open_form(:death(id))}>
      <Icon name={icons.flower_2}/>if has_death { "Change the estate" } else { "Record a death" }
    </button>
  </div>
}

fn relation(people: Family, id: Id) -> Text {
  match people.people[id].tie {
    :child_of(parent) => "Child of {people.name(parent)}"
    :spouse_of(partner) => "Spouse of {people.name(partner)}"
    :unrelated => if id == family.first_owner { "First owner" } else { "Outside the family" }
  }
}
