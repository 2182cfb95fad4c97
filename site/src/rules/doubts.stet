// Finds the places where the page's arithmetic may not settle things. A doubt is only pointed out,
// and changes no share. This file has those about people, and questions.stet puts them into words.
import time { Date }
import ./bequests
import ./compare { Fork }
import ./estates { Estate, Settlement }
import ./family { Bequest, Family, Id, Person, PossibleChildren, longest_pregnancy_days }
import ./history { Step }
import ./holdings
import ./ranch { Ranch }
import ./shares { Shares }
import ./transfers { Refused }

part doubts_events

pub type Doubt =
  | late_birth(LateBirth)
  | missing_death(owner: Id, born: Date, age: Int)
  | whose_children(PossibleChildren)
  | refused_transfer(Refused)
  | nothing_to_bequeath(Estate, Bequest)
  | lapsed_bequest(Estate, Bequest)
  | no_heir(Settlement)
  | spouses_took_nothing(deceased: Id, spouses: List<Id>)
  | died_same_day(deceased: Id, others: List<Id>)
  | born_soon_after(deceased: Id, children: List<Id>)
  | method_matters(Fork)

// A child was born so long after their parent died that one of the dates is probably mistyped. It
// has their names, since someone who's still in a form has no id.
pub data LateBirth { child: Text, born: Date, parent: Text, died: Date }

// Hardly anyone lives this long, so their death has probably been left out.
const doubtful_age = 110

// Returns every doubt up to that day, in the order that the notes ask about them.
pub fn for_notes(ranch: Ranch, steps: [Step], day: Date) -> List<Doubt> {
  claim if history.is_history(ranch, steps) {
    every step in steps {
      every id in 0..ranch.family.size() {
        if step.date <= day and is_left_out_by_birth(ranch.family, step, id) { result.size > 0 }
      }
    }
  }

  claim every spouse in 0..ranch.family.size() {
    every child in 0..ranch.family.size() {
      if is_passed_over(ranch.family, steps.filter(step => step.date <= day), spouse, child) {
        result.size > 0
      }
    }
  }

  spec held = history.shares_on(ranch, steps, day)
  claim every id, person in ranch.family.people {
    if held.part(id) > 0
        and not person.has_died_by(day)
        and person.born is some(born)
        and has_turned_110(born, day) {
      result.size > 0
    }
  }

  late = late_births(ranch.family)
  shown = steps.filter(step => step.date <= day)
  in_events = shown.flat_map(step => in_step(ranch, step))
  prove if late.size == 0 {
    every person in ranch.family.people { not is_late_birth(ranch.family, person) }
  }

  prove if history.is_history(ranch, steps) {
    every step in shown { history.keeps_rules(ranch, step) }
  }

  prove if history.is_history(ranch, steps) {
    every step in shown {
      every id in 0..ranch.family.size() {
        if is_left_out_by_birth(ranch.family, step, id) { in_events.size > 0 or late.size > 0 }
      }
    }
  }

  late
    + missing_deaths(ranch.family, history.shares_on(ranch, steps, day), day)
    + passed_over(ranch.family, shown).map(possible => Doubt.whose_children(possible))
    + in_events
    + compare.forks(ranch.family, steps, day).map(fork => Doubt.method_matters(fork))
}

// A death's preview only asks whose the children are where the page can't tell. The dates settle it
// for an only spouse, so just the notes ask about that.
pub fn for_preview(family: Family, step: Step) -> List<Doubt> {
  passed_over(family, [step])
    .filter(possible => possible.obstacle == :several_spouses)
    .map(possible => Doubt.whose_children(possible))
}

// A mistyped year is a mistake on every day, so these don't depend on the one that's shown.
fn late_births(family: Family) -> List<Doubt> {
  claim result.size == family.people.count(person => is_late_birth(family, person))

  family.people.filter_map(person => late_birth_of(family, person))
}

// Compares them with the parent that they're listed under.
pub fn late_birth_of(family: Family, child: Person) -> Doubt? {
  claim (result is not none) == is_late_birth(family, child)

  :child_of(parent) = child.tie else return none
  late_birth_between(child, family.people[parent])
}

// Returns their own and their children's, as they'd be once a form had saved them. `id` is none for
// someone new.
pub fn late_births_around(family: Family, id: Id?, person: Person) -> List<Doubt> {
  var found = List<Doubt>()
  if late_birth_of(family, person) is some(late) { found.push(late) }

  parent = id else return found
  children = family.listed_children(parent)
  found + children.filter_map(child => late_birth_between(family.people[child], person))
}

fn late_birth_between(child: Person, parent: Person) -> Doubt? {
  (born, died) = (try child.born, try parent.death?.date)
  if born.day_number() - died.day_number() <= longest_pregnancy_days { return none }

  :late_birth(LateBirth { child: child.name, born, parent: parent.name, died })
}

spec fn is_late_birth(family: Family, child: Person) -> Bool {
  child.tie is :child_of(parent)
    and child.born is some(born)
    and family.people.get(parent)?.death is some(death)
    and born.day_number() > death.date.day_number() + 300
}

fn missing_deaths(family: Family, held: Shares, day: Date) -> List<Doubt> {
  require held.parts.size == family.size()
  claim result.size == holdings.owners(family, held, day)
    .count(id => family.people[id].born is some(born) and has_turned_110(born, day))

  holdings.owners(family, held, day).filter_map(owner => missing_death(family, owner, day))
}

fn missing_death(family: Family, owner: Id, day: Date) -> Doubt? {
  require owner < family.size()
  claim (result is not none)
    == (family.people[owner].born is some(born) and has_turned_110(born, day))

  born = try family.people[owner].born
  is_before_birthday = (day.month, day.day) < (born.month, born.day)
  age = Int(day.year) - born.year - if is_before_birthday { 1 } else { 0 }
  if age < doubtful_age { none } else { :missing_death(owner, born, age) }
}

spec fn has_turned_110(born: Date, day: Date) -> Bool {
  birthday = (born.year + 110) * 10000 + born.month * 100 + born.day
  birthday <= day.year * 10000 + day.month * 100 + day.day
}

// Returns the possible children of each spouse whose descendants are to take something in any of
// these steps.
fn passed_over(family: Family, steps: [Step]) -> List<PossibleChildren> {
  claim every spouse in 0..family.size() {
    every child in 0..family.size() {
      (any possible in result { possible.spouse == spouse and possible.children.has(child) })
        == is_passed_over(family, steps, spouse, child)
    }
  }

  var found = List<PossibleChildren>()
  for spouse, person in family.people {
    invariant every possible in found {
      possible.spouse < spouse and every child in 0..family.size() {
        possible.children.has(child) == is_passed_over(family, steps, possible.spouse, child)
      }
    }

    invariant every done in 0..spouse {
      every child in 0..family.size() {
        if is_passed_over(family, steps, done, child) {
          any possible in found { possible.spouse == done }
        }
      }
    }

    if person.tie is :spouse_of(_)
        and steps.any(step => goes_to_descendants(family, step, spouse))
        and family.possible_children(spouse) is some(possible) {
      found.push(possible)
    }
  }

  found
}

// Something is to go to the spouse's descendants, and their partner's child isn't counted as one.
spec fn is_passed_over(family: Family, steps: [Step], spouse: Id, child: Id) -> Bool {
  require spouse < family.size() and child < family.size()

  family.is_possible_child(child, spouse)
    and any step in steps { goes_to_descendants(family, step, spouse) }
}

// They had died, and the rest or a bequest is for their line, whether or not anyone is there to
// take it.
fn goes_to_descendants(family: Family, step: Step, head: Id) -> Bool {
  :divided(settled) = step.outcome else return false
  death = settled.estate.death
  family.people[head].has_died_by(step.date)
    and ((settled.rest.head == head and not settled.rest.portion.is_zero())
      or (death.bequests.any(it => it.to == head and not it.only_if_survives)
        and settled.estate.fit == :fits))
}
