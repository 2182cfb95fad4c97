// The descendants' outline, with each person's share beside their name.
import icons { Icon }
import extra/tree_view
import ../rules/family { Family, Id }
import ../rules/outline
import ../state
import ./parts { Share }

pub view FamilyOutline() {
  live items = outline.top_level(state.family).map(id => item(state.family, id))

  // The bars are drawn to the scale of the largest holding.
  live largest = state.family.everyone().map(id => state.shares.of(id).to_float()).max() else 1.0

  <tree_view.Tree
    items={@items}
    label="The family"
    class="outline"
    selects_branches
    selected={state.selected_name}
    on.select={state.select(value)}
  >
    view text(row) {
      if state.family.find(row.id) is some(id) { <Member id={id} largest={@largest}/> }
    }
  </tree_view.Tree>
}

fn item(people: Family, id: Id) -> tree_view.Item {
  tree_view.Item {
    id: people.name(id),
    label: people.name(id),
    children: outline.directly_under(people, id).map(under => item(people, under)),
    starts_open: true,
  }
}

view Member(id: Id, largest: F64) {
  person = state.family.people.get(id) else return
  share = state.shares.of(id)
  has_died = person.has_died_by(state.day)

  <span
    class="member {parts.tone_of(id)}"
    class.explained={id == state.selected}
    class.absent={not state.family.is_living(id, state.day)}
  >
    <span class="who">
      if person.tie is :spouse_of(_) {
        <Icon name={icons.heart}/><span class="sr-only">"Spouse: "</span>
      } else {
        <span class="dot"></span>
      }
      <span class="words">
        <span class="name">{person.name}</span>
        <small>{parts.years(person)}</small>
      </span>
    </span>
    if not share.is_zero() {
      <span class="held">
        if has_died { <span class="badge warning">"unresolved"</span> }
        <span class="bar">
          <span
            class="fill"
            class.unresolved={has_died}
            style.width="{100.0 * share.to_float() / largest}%"
          ></span>
        </span>
        <Share of={share}/>
      </span>
    }
  </span>
}
