// Division equally within a generation, which lawyers call per capita at each generation.
import time { Date }
import ./family { Family, Id }
import ./fraction { nat }
import ./shares { Shares }

// If `head` is living, they take it all. Otherwise there's one portion for each of their children
// whose line survives. The living take theirs, and the rest are pooled for the next generation.
pub fn divide(family: Family, head: Id, day: Date) -> Shares {
  require head < family.size()
  proved require family.has_surviving_line(head, day)
  claim result.parts.size == family.size()
  claim family.goes_to_living_line(result, head, day)
  claim has_equal_generations(family, result)

  divide_among(family, [head], head, day)
}

// Any two heirs of the same generation receive exactly the same.
pub spec fn has_equal_generations(family: Family, shares: Shares) -> Bool {
  every a in 0..family.size() {
    every b in 0..family.size() {
      if shares.part(a) > 0 and shares.part(b) > 0 and depth(family, a) == depth(family, b) {
        shares.part(a) == shares.part(b)
      }
    }
  }
}

fn divide_among(family: Family, generation: [Id], head: Id, day: Date) -> Shares {
  require not generation.is_empty()
  proved require is_generation(family, generation, depth(family, generation[0]), head, day)
  claim result.parts.size == family.size()
  claim family.goes_to_living_line(result, head, day)
  claim has_equal_generations(family, result)
  claim every heir in 0..family.size() {
    if result.part(heir) > 0 { depth(family, heir) >= depth(family, generation[0]) }
  }

  living = generation.filter(id => family.people[id].is_living(day))
  dead = generation.filter(id => not family.people[id].is_living(day))
  if dead.is_empty() { return Shares.equal(family.size(), living) }

  pooled = divide_among(family, next_generation(family, dead, day), head, day)
  if living.is_empty() { return pooled }

  Shares.equal(family.size(), living).joined(pooled, nat(dead.size))
}

// Returns these people's children whose lines survive.
pub fn next_generation(family: Family, parents: [Id], day: Date) -> List<Id> {
  claim every child in result {
    child < family.size()
      and family.has_surviving_line(child, day)
      and any parent in parents { family.is_child(child, parent) }
  }

  parents.flat_map(parent => family.surviving_lines(parent, day))
}

spec fn is_generation(family: Family, people: [Id], level: Int, head: Id, day: Date) -> Bool {
  every person in people {
    person < family.size()
      and family.has_surviving_line(person, day)
      and family.is_in_line(person, head)
      and depth(family, person) == level
  }
}

pub spec fn depth(family: Family, person: Int) -> Int {
  require 0 <= person < family.size()
  decreases person

  if family.people[person].tie is :child_of(parent) { depth(family, parent) + 1 } else { 0 }
}
