// What's wrong with something that the family is about to enter or open, in words for them.
import time { Date }
import unicode
import ./bequests
import ./chronicle
import ./edits
import ./estates { Estate }
import ./family { Bequest, Family, Id, Person, Tie }
import ./fraction { Fraction }
import ./history
import ./ranch { Ranch, Transfer }
import ./wording

// This catches a year that's typed with only two digits.
pub const earliest_year = 1000

// A file is held to what the forms ask. It may have a gift or a sale that can't have happened, or
// an overdrawn will, since a later edit can leave one of those in any ranch.
pub fn ranch_problem(ranch: Ranch) -> Text? {
  claim (result is none) == is_sensible(ranch)
  claim if result is none { has_generations_in_order(ranch.family) }

  if ranch_name_problem(ranch.name) is some(problem) { return problem }
  for id, person in ranch.family.people {
    invariant every done in 0..id { fits_in(ranch.family, done, ranch.family.people[done]) }

    if person_problem(ranch.family, id, person) is some(problem) { return problem }
  }

  early = try first_early_date(ranch)
  "{early} is too early, since a year has to have four digits."
}

pub fn ranch_name_problem(name: Str) -> Text? {
  if is_unnamed(name) { "Give the ranch a name." } else { none }
}

pub spec fn is_sensible(ranch: Ranch) -> Bool {
  people = ranch.family.people
  not unicode.trim(ranch.name).is_empty()
    and (every transfer in ranch.transfers { transfer.date.year >= earliest_year })
    and every id, person in people {
      fits_in(ranch.family, id, person)
        and (if person.born is some(born) { born.year >= earliest_year })
        and (if person.death is some(death) { death.date.year >= earliest_year })
    }
}

// Nobody is born, or dies, until after all of their ancestors were born.
spec fn has_generations_in_order(family: Family) -> Bool {
  every elder_id, elder in family.people {
    every id, person in family.people {
      if id != elder_id
          and family.is_in_listed_line(id, elder_id)
          and elder.born is some(elder_born) {
        (if person.born is some(born) { elder_born < born })
          and if person.death is some(death) { elder_born < death.date }
      }
    }
  }
}

fn first_early_date(ranch: Ranch) -> Date? {
  for person in ranch.family.people {
    if person.born is some(born) and born.year < earliest_year { return born }
    if person.death is some(death) and death.date.year < earliest_year { return death.date }
  }

  ranch.transfers.first_where(transfer => transfer.date.year < earliest_year)?.date
}

// `id` is none for someone new.
pub fn person_problem(family: Family, id: Id?, person: Person) -> Text? {
  claim (result is none) == fits_in(family, id, person)

  if is_unnamed(person.name) { return "Give a name." }

  name_key = unicode.name_key(person.name)
  for other_id, other in family.people {
    if other_id != id and unicode.name_key(other.name) == name_key {
      return name_is_taken(other.name)
    }
  }

  if person.death is some(death) {
    if person.born is some(born) and death.date < born {
      return "{person.name} can’t have died before being born."
    }

    if id is not none and death.left_to == id {
      return "{person.name}’s estate can’t be left to {person.name}."
    }

    if will_problem(family, id, person.name, death.bequests) is some(problem) { return problem }
  }

  line_problem(family, id, person)
}

pub fn name_is_taken(name: Str) -> Text {
  "There’s already someone called {name}. Add an initial, or “Jr.”, to tell them apart."
}

// They have a name of their own, didn't die before being born or leave their estate to themselves,
// have a will that can be carried out, and come between their ancestors and their descendants.
pub spec fn fits_in(family: Family, id: Id?, person: Person) -> Bool {
  not unicode.trim(person.name).is_empty()
    and (if person.death is some(death) and person.born is some(born) { born <= death.date })
    and (if person.death?.left_to is some(heir) { id != heir })
    and (if person.death is some(death) { is_sensible_will(id, death.bequests) })
    and fits_in_line(family, id, person)
    and every other_id, other in family.people {
      id == other_id or unicode.name_key(other.name) != unicode.name_key(person.name)
    }
}

fn will_problem(family: Family, id: Id?, name: Str, will: [Bequest]) -> Text? {
  claim (result is none) == is_sensible_will(id, will)

  for i, bequest in will {
    if id == bequest.to { return "{name} can’t leave a bequest to {name}." }
    if will[..i].any(earlier => earlier.to == bequest.to) {
      return "{name} can’t leave two bequests to {family.name(bequest.to)}."
    }
  }

  if bequests.fit_of(will, Fraction(1, 1)) == :fits { return none }
  "{name}’s bequests total {wording.will_total(will)}, which is more than the whole estate."
}

// None is to the deceased, no two are to one person, and they would fit in the estate of someone
// who held the whole ranch.
spec fn is_sensible_will(id: Id?, will: [Bequest]) -> Bool {
  bequests.fit_in(will, Fraction(1, 1)) and every i, bequest in will {
    id != bequest.to and every earlier in 0..i { will[earlier].to != bequest.to }
  }
}

fn is_unnamed(name: Str) -> Bool { unicode.trim(name).is_empty() }

// Dates may be missing, so it isn't enough to compare each generation with the next. Moving someone
// who has none also puts their descendants under new ancestors.
fn line_problem(family: Family, id: Id?, person: Person) -> Text? {
  claim (result is none) == fits_in_line(family, id, person)

  if ancestor_problem(family, person.tie, person) is some(problem) { return problem }

  head = try id
  for below, descendant in family.people {
    if below == head or not family.belongs_to_listed_line(below, head) { continue }

    is_parent = descendant.tie == :child_of(head)
    if order_problem(person, descendant, is_parent) is some(problem) { return problem }
    if ancestor_problem(family, person.tie, descendant) is some(problem) { return problem }
  }

  none
}

spec fn fits_in_line(family: Family, id: Id?, person: Person) -> Bool {
  follows_ancestors(family, person.tie, person) and every below, descendant in family.people {
    if id is some(head) and below != head and family.is_in_listed_line(below, head) {
      follows(descendant, person) and follows_ancestors(family, person.tie, descendant)
    }
  }
}

// Compares them with the parent that the tie names, and then with that parent's ancestors.
fn ancestor_problem(family: Family, tie: Tie, person: Person) -> Text? {
  claim (result is none) == follows_ancestors(family, tie, person)

  :child_of(parent) = tie else return none
  for above, ancestor in reverse family.people {
    if not family.belongs_to_listed_line(parent, head: above) { continue }

    is_parent = person.tie == :child_of(above)
    if order_problem(ancestor, person, is_parent) is some(problem) { return problem }
  }

  none
}

spec fn follows_ancestors(family: Family, tie: Tie, person: Person) -> Bool {
  every above, ancestor in family.people {
    if tie is :child_of(parent) and family.is_in_listed_line(parent, above) {
      follows(person, ancestor)
    }
  }
}

// They were born, and died, after the elder was born, as far as the dates are given.
spec fn follows(person: Person, elder: Person) -> Bool {
  if elder.born is some(elder_born) {
    (if person.born is some(born) { elder_born < born })
      and if person.death is some(death) { elder_born < death.date }
  }
}

fn order_problem(elder: Person, person: Person, is_parent: Bool) -> Text? {
  claim (result is none) == follows(person, elder)

  elder_born = try elder.born
  whom = "their {if is_parent { "parent" } else { "ancestor" }}, {elder.name}"
  if person.born is some(born) and born <= elder_born {
    return "{person.name} has to be born after {whom}."
  }

  if not person.has_died_by(elder_born) { return none }
  "{person.name} can’t have died before {whom}, was born."
}

// Tries the transfer in its place in the history. `position` is none for a new one.
pub fn transfer_problem(ranch: Ranch, position: Size?, transfer: Transfer) -> Text? {
  event = history.Event.transfer(position else ranch.transfers.size)
  step = chronicle.step_of(edits.put_transfer(ranch, position, transfer), event)
  some(:transfer(refused)) = step.uncounted() else return none
  wording.refusal(ranch.family, refused)
}

// Tries the death in its place in the history too, if its will depends on how much was held.
pub fn death_problem(ranch: Ranch, id: Id, person: Person) -> Text? {
  if person_problem(ranch.family, id, person) is some(problem) { return problem }

  death = try person.death
  if death.bequests.all(bequest => bequest.basis == :estate) { return none }

  step = chronicle.step_of(edits.set_death(ranch, id, person.death), :death(id))
  estate = Estate(id, death, step.before.of(id))
  if estate.fit == :fits { none } else { wording.overdraft(ranch.family, estate) }
}
