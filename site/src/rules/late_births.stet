// Finds a child who was born so long after their parent died that one of the dates is probably
// mistyped. It's rare but possible, so it's only pointed out, and changes no share.
import time { Date }
import ./family { Family, Id, Person, longest_pregnancy_days }
import ./wording

pub data LateBirth { child: Text, born: Date, parent: Text, died: Date }

pub fn LateBirth.ask(self) -> Text { "Are the dates right for {@child} and {@parent}?" }

pub fn LateBirth.because(self) -> Text {
  "{@child} was born on {wording.date(@born)}, more than {longest_pregnancy_days} days after "
    + "their parent, {@parent}, died on {wording.date(@died)}."
}

// Compares them with the parent that they're listed under.
pub fn of(family: Family, child: Person) -> LateBirth? {
  claim (result is not none) == is_doubtful(family, child)

  :child_of(parent) = child.tie else return none
  between(child, family.people[parent])
}

// Returns their own and their children's, as they'd be once a form had saved them. `id` is none for
// someone new.
pub fn around(family: Family, id: Id?, person: Person) -> List<LateBirth> {
  var found = List<LateBirth>()
  if of(family, person) is some(late) { found.push(late) }

  parent = id else return found
  found + family.listed_children(parent).filter_map(child => between(family.people[child], person))
}

fn between(child: Person, parent: Person) -> LateBirth? {
  (born, died) = (try child.born, try parent.death?.date)
  if born.day_number() - died.day_number() <= longest_pregnancy_days { return none }

  LateBirth { child: child.name, born, parent: parent.name, died }
}

pub spec fn is_doubtful(family: Family, child: Person) -> Bool {
  child.tie is :child_of(parent)
    and child.born is some(born)
    and family.people.get(parent)?.death is some(death)
    and born.day_number() > death.date.day_number() + 300
}
