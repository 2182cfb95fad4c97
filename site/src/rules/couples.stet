// Finds the children who may be a spouse's, but aren't counted as theirs. That's for a lawyer to
// settle, so it's only pointed out, and changes no share.
import ./bequests
import ./family { Family, Id, longest_pregnancy_days }
import ./history { Step }
import ./wording

pub data WhoseChildren { spouse: Id, partner: Id, children: List<Id> }

pub fn WhoseChildren.ask(self, family: Family) -> Text {
  (names, spouse) = (wording.names(family, @children), family.name(@spouse))
  if @children.size == 1 {
    "Is {names} {spouse}’s child?"
  } else {
    "Are {names} {spouse}’s children?"
  }
}

pub fn WhoseChildren.because(self, family: Family) -> Text {
  (spouse, partner) = (family.name(@spouse), family.name(@partner))
  if family.is_only_spouse(@spouse) {
    "A child of {partner}’s isn’t counted as {spouse}’s here if they were born on or before "
      + "{spouse}’s date of birth, or more than {longest_pregnancy_days} days after {spouse}’s death."
  } else {
    "{partner} has more than one spouse, so the page can’t tell. No child who’s listed under "
      + "{partner} is counted as {spouse}’s here."
  }
}

// There's one for each such spouse whose descendants are to take something in any of these steps.
pub fn doubts(family: Family, steps: [Step]) -> List<WhoseChildren> {
  claim every spouse in 0..family.size() {
    every child in 0..family.size() {
      (any doubt in result { doubt.spouse == spouse and doubt.children.has(child) })
        == is_passed_over(family, steps, spouse, child)
    }
  }

  var found = List<WhoseChildren>()
  for spouse, person in family.people {
    invariant every doubt in found {
      doubt.spouse < spouse and every child in 0..family.size() {
        doubt.children.has(child) == is_passed_over(family, steps, doubt.spouse, child)
      }
    }

    invariant every done in 0..spouse {
      every child in 0..family.size() {
        if is_passed_over(family, steps, done, child) {
          any doubt in found { doubt.spouse == done }
        }
      }
    }

    :spouse_of(partner) = person.tie else continue
    if not steps.any(step => goes_to_descendants(family, step, spouse)) { continue }

    children = family.listed_children(partner)
      .filter(child => not family.counts_as_child(child, parent: spouse))
    if not children.is_empty() { found.push(WhoseChildren { spouse, partner, children }) }
  }

  found
}

// Something is to go to the spouse's descendants, and their partner's child isn't counted as one.
pub spec fn is_passed_over(family: Family, steps: [Step], spouse: Id, child: Id) -> Bool {
  require spouse < family.size() and child < family.size()

  family.people[spouse].tie is :spouse_of(partner)
    and family.people[child].tie == :child_of(partner)
    and not family.is_counted_child(child, spouse)
    and any step in steps { goes_to_descendants(family, step, spouse) }
}

// They had died, and the rest or a bequest is for their line, whether or not anyone is there to
// take it.
fn goes_to_descendants(family: Family, step: Step, head: Id) -> Bool {
  (:death(deceased), :divided(settled)) = (step.event, step.outcome) else return false
  death = family.people[deceased].death else panic("only a death has a step")
  family.people[head].has_died_by(step.date)
    and ((settled.rest.head == head and not settled.rest.portion.is_zero())
      or (death.bequests.any(it => it.to == head and not it.only_if_survives)
        and not bequests.are_too_much(death.bequests, settled.held)))
}
