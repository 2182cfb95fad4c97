// The lemmas which show that division within a generation reaches every heir.
part of by_generation

// These are all of the people at that depth who have a portion.
spec fn is_generation(family: Family, people: [Id], level: Int, head: Id, day: Date) -> Bool {
  (every person in people { person < family.size() }) and every person in 0..family.size() {
    people.has(person)
      == (has_portion(family, person, head, day) and depth(family, person) == level)
  }
}

spec fn goes_to_heirs_from(
  family: Family,
  shares: Shares,
  level: Int,
  head: Id,
  day: Date,
) -> Bool {
  every person in 0..family.size() {
    (shares.part(person) > 0)
      == (family.is_heir(person, head, day) and depth(family, person) >= level)
  }
}

proof fn head_is_first_generation(family: Family, head: Id, day: Date) {
  require head < family.size()
  claim every person in 0..family.size() {
    if family.is_reached(person, head, day) and person != head {
      depth(family, person) > depth(family, head)
    }
  } by {
    descendant_is_deeper(family, person, head)
  }
}

proof fn descendant_is_deeper(family: Family, person: Int, head: Id) {
  require 0 <= person < family.size() and head < family.size()
  claim if family.is_in_line(person, head) and person != head {
    depth(family, person) > depth(family, head)
  }
}

proof fn children_are_next_generation(
  family: Family,
  generation: [Id],
  dead: [Id],
  next: [Id],
  level: Int,
  head: Id,
  day: Date,
) {
  require head < family.size() and is_generation(family, generation, level, head, day)
  require not dead.is_empty() and every person in dead { person < family.size() }
  require every person in 0..family.size() {
    dead.has(person) == (generation.has(person) and not family.people[person].is_living(day))
  }

  require are_surviving_children(family, next, dead, day)
  claim not next.is_empty() and is_generation(family, next, level + 1, head, day)
  claim depth(family, next[0]) == level + 1

  head_is_first_generation(family, head, day)
  prove has_portion(family, dead[0], head, day)
  prove level >= depth(family, head)
  prove every person in 0..family.size() {
    next.has(person)
      == (has_portion(family, person, head, day) and depth(family, person) == level + 1)
  }
}

// If all of a generation are living, then nothing goes any further.
proof fn last_generation(family: Family, level: Int, head: Id, day: Date) {
  require head < family.size() and level >= depth(family, head)
  require every person in 0..family.size() {
    if has_portion(family, person, head, day) and depth(family, person) == level {
      family.people[person].is_living(day)
    }
  }

  claim every person in 0..family.size() {
    if has_portion(family, person, head, day) { depth(family, person) <= level }
  } by {
    none_is_deeper(family, person, level, head, day)
  }
}

proof fn none_is_deeper(family: Family, person: Int, level: Int, head: Id, day: Date) {
  require 0 <= person < family.size() and head < family.size() and level >= depth(family, head)
  require every other in 0..family.size() {
    if has_portion(family, other, head, day) and depth(family, other) == level {
      family.people[other].is_living(day)
    }
  }

  claim if has_portion(family, person, head, day) { depth(family, person) <= level }
  decreases person

  if family.people[person].tie is :child_of(parent) {
    none_is_deeper(family, parent, level, head, day)
  }
}
