// Small pieces that several views share.
import ../rules/family { Id, Person }
import ../rules/fraction { Fraction }
import ../rules/outline { Standing }
import ../state

const branch_colors = 8

// Returns the class that gives an element the color of a branch.
pub fn tone(standing: Standing) -> HtmlName {
  match standing {
    :elders => "tone-elders"
    :branch(position) => "tone-{position % branch_colors}"
    :outside => "tone-outside"
  }
}

pub fn tone_of(person: Id) -> HtmlName {
  tone(state.groups.first_where(group => group.members.has(person))?.standing else :outside)
}

pub fn years(person: Person) -> Text {
  match (person.born, person.death) {
    (some(born), some(death)) => "{born.year}–{death.date.year}"
    (some(born), none) => "b. {born.year}"
    (none, some(death)) => "d. {death.date.year}"
    (none, none) => ""
  }
}

pub view Share(of: Fraction) {
  <span class="share">{of.text()}</span>
}
