// What's wrong with something that the family is about to enter, in words for its form.
import unicode
import ./chronicle
import ./edits
import ./family { Family, Id, Person }
import ./history
import ./ranch { Ranch, Transfer }
import ./wording

// `id` is none for someone new.
pub fn person_problem(family: Family, id: Id?, person: Person) -> Text? {
  if person.name.is_empty() { return "Give a name." }
  for other_id, other in family.people {
    if other_id != id and unicode.name_key(other.name) == unicode.name_key(person.name) {
      return "There’s already someone called {other.name}. Add an initial, or “Jr.”, to tell them apart."
    }
  }

  if person.death is some(death) and not person.is_born_by(death.date) {
    return "{person.name} can’t have died before being born."
  }

  if person.tie is :child_of(parent)
      and birth_order_problem(family.people[parent], person) is some(problem) {
    return problem
  }

  family.children(try id)
    .filter_map(child => birth_order_problem(person, family.people[child]))
    .first()
}

fn birth_order_problem(parent: Person, child: Person) -> Text? {
  if (try child.born) > (try parent.born) { return none }
  "{child.name} has to be born after their parent, {parent.name}."
}

// Tries the transfer in its place in the history. `position` is none for a new one.
pub fn transfer_problem(ranch: Ranch, position: Size?, transfer: Transfer) -> Text? {
  event = history.Event.transfer(position else ranch.transfers.size)
  step = chronicle.step_of(edits.put_transfer(ranch, position, transfer), event)
  :refused(why) = step.outcome else return none
  wording.refusal(ranch.family, step.before, transfer, why)
}
