// Finds the children who may be a spouse's, but aren't counted as theirs. That's for a lawyer to
// settle, so it's only pointed out, and changes no share.
import ./family { Family, Id, PossibleChildren, longest_pregnancy_days }
import ./history { Step }
import ./wording

pub fn ask(family: Family, doubt: PossibleChildren) -> Text {
  (names, spouse) = (wording.names(family, doubt.children), family.name(doubt.spouse))
  if doubt.children.size == 1 {
    "Is {names} {spouse}’s child?"
  } else {
    "Are {names} {spouse}’s children?"
  }
}

pub fn because(family: Family, doubt: PossibleChildren) -> Text {
  (spouse, partner) = (family.name(doubt.spouse), family.name(doubt.partner))
  if doubt.obstacle == :dates {
    "A child of {partner}’s isn’t counted as {spouse}’s here if they were born on or before "
      + "{spouse}’s date of birth, or more than {longest_pregnancy_days} days after {spouse}’s death."
  } else {
    "{partner} has more than one spouse, so the page can’t tell. No child who’s listed under "
      + "{partner} is counted as {spouse}’s here."
  }
}

// There's one for each such spouse whose descendants are to take something in any of these steps.
pub fn doubts(family: Family, steps: [Step]) -> List<PossibleChildren> {
  claim every spouse in 0..family.size() {
    every child in 0..family.size() {
      (any doubt in result { doubt.spouse == spouse and doubt.children.has(child) })
        == is_passed_over(family, steps, spouse, child)
    }
  }

  var found = List<PossibleChildren>()
  for spouse, person in family.people {
    invariant every doubt in found {
      doubt.spouse < spouse and every child in 0..family.size() {
        doubt.children.has(child) == is_passed_over(family, steps, doubt.spouse, child)
      }
    }

    invariant every done in 0..spouse {
      every child in 0..family.size() {
        if is_passed_over(family, steps, done, child) {
          any doubt in found { doubt.spouse == done }
        }
      }
    }

    if person.tie is :spouse_of(_)
        and steps.any(step => goes_to_descendants(family, step, spouse))
        and family.possible_children(spouse) is some(doubt) {
      found.push(doubt)
    }
  }

  found
}

// The dates settle it for an only spouse, so just the notes ask about that.
pub fn doubts_for_form(family: Family, step: Step) -> List<PossibleChildren> {
  doubts(family, [step]).filter(doubt => doubt.obstacle == :several_spouses)
}

// Something is to go to the spouse's descendants, and their partner's child isn't counted as one.
pub spec fn is_passed_over(family: Family, steps: [Step], spouse: Id, child: Id) -> Bool {
  require spouse < family.size() and child < family.size()

  family.is_possible_child(child, spouse)
    and any step in steps { goes_to_descendants(family, step, spouse) }
}

// They had died, and the rest or a bequest is for their line, whether or not anyone is there to
// take it.
fn goes_to_descendants(family: Family, step: Step, head: Id) -> Bool {
  :divided(settled) = step.outcome else return false
  death = settled.estate.death
  family.people[head].has_died_by(step.date)
    and ((settled.rest.head == head and not settled.rest.portion.is_zero())
      or (death.bequests.any(it => it.to == head and not it.only_if_survives)
        and settled.estate.fit == :fits))
}
