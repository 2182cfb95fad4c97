// The lemmas which show that division within a generation gives every heir one portion.
part of by_generation

// These are all of the people at that depth who have a portion.
spec fn is_generation(family: Family, people: [Id], level: Int, head: Id, day: Date) -> Bool {
  lists_once(people, family.size()) and every person in 0..family.size() {
    people.has(person)
      == (has_portion(family, person, head, day) and depth(family, person) == level)
  }
}

spec fn goes_to_heirs_from(
  family: Family,
  shares: Shares,
  level: Int,
  head: Id,
  day: Date,
) -> Bool {
  every person in 0..family.size() {
    (shares.part(person) > 0)
      == (family.is_heir(person, head, day) and depth(family, person) >= level)
  }
}

proof fn head_is_first_generation(family: Family, head: Id, day: Date) {
  require head < family.size()
  claim every person in 0..family.size() {
    if family.is_reached(person, head, day) and person != head {
      depth(family, person) > depth(family, head)
    }
  } by {
    descendant_is_deeper(family, person, head)
  }
}

proof fn descendant_is_deeper(family: Family, person: Int, head: Id) {
  require 0 <= person < family.size() and head < family.size()
  claim if family.is_in_line(person, head) and person != head {
    depth(family, person) > depth(family, head)
  }
}

// A spouse is only reached as the head, who's alone in their generation.
proof fn generation_has_no_couple(family: Family, people: [Id], level: Int, head: Id, day: Date) {
  require head < family.size() and every person in people {
    has_portion(family, person, head, day) and depth(family, person) == level
  }

  claim share_no_child(family, people)

  head_is_first_generation(family, head, day)
}

proof fn children_are_next_generation(
  family: Family,
  generation: [Id],
  dead: [Id],
  next: [Id],
  level: Int,
  head: Id,
  day: Date,
) {
  require head < family.size() and is_generation(family, generation, level, head, day)
  require not dead.is_empty() and every person in dead { person < family.size() }
  require every person in 0..family.size() {
    dead.has(person) == (generation.has(person) and not family.is_living(person, day))
  }

  require are_surviving_children(family, next, dead, day) and lists_once(next, family.size())
  claim not next.is_empty() and is_generation(family, next, level + 1, head, day)
  claim depth(family, next[0]) == level + 1

  head_is_first_generation(family, head, day)
  prove has_portion(family, dead[0], head, day)
  prove level >= depth(family, head)
  prove every person in 0..family.size() {
    next.has(person)
      == (has_portion(family, person, head, day) and depth(family, person) == level + 1)
  }
}

// If all of a generation are living, then nothing goes any further.
proof fn last_generation(family: Family, level: Int, head: Id, day: Date) {
  require head < family.size() and level >= depth(family, head)
  require every person in 0..family.size() {
    if has_portion(family, person, head, day) and depth(family, person) == level {
      family.is_living(person, day)
    }
  }

  claim every person in 0..family.size() {
    if has_portion(family, person, head, day) { depth(family, person) <= level }
  } by {
    none_is_deeper(family, person, level, head, day)
  }
}

proof fn none_is_deeper(family: Family, person: Int, level: Int, head: Id, day: Date) {
  require 0 <= person < family.size() and head < family.size() and level >= depth(family, head)
  require every other in 0..family.size() {
    if has_portion(family, other, head, day) and depth(family, other) == level {
      family.is_living(other, day)
    }
  }

  claim if has_portion(family, person, head, day) { depth(family, person) <= level }
  decreases person

  if family.people[person].tie is :child_of(parent) {
    none_is_deeper(family, parent, level, head, day)
  }
}

proof fn generation_has_all_portions(
  family: Family,
  generation: [Id],
  level: Int,
  head: Id,
  day: Date,
) {
  require is_generation(family, generation, level, head, day)
  claim generation.size == portions(family, level, head, day)

  counting.size_is_member_count(generation, family.size())
}

proof fn first_pool_is_whole(family: Family, shares: Shares, level: Int, head: Id, day: Date) {
  require shares.parts.size == family.size()
    and goes_to_heirs_from(family, shares, level, head, day)
  claim pool(family, shares, level) == shares.whole.value()
}

// One portion is as large as the whole of `pooled`, and `dead` of them are divided as that is.
proof fn living_take_their_portions(
  family: Family,
  pooled: Shares,
  shares: Shares,
  dead: Int,
  level: Int,
  head: Id,
  day: Date,
) {
  require dead > 0 and shares.parts.size == family.size()
  require goes_to_heirs_from(family, pooled, level + 1, head, day)
  require gives_one_portion_each(family, pooled, head, day)
  require shares.whole.value() == portions(family, level, head, day) * pooled.whole.value()
  require every person in 0..family.size() {
    shares.part(person)
      == if family.is_heir(person, head, day) and depth(family, person) == level {
        pooled.whole.value()
      } else {
        pooled.part(person) * dead
      }
  }

  claim goes_to_heirs_from(family, shares, level, head, day)
  claim gives_one_portion_each(family, shares, head, day)

  first_pool_is_whole(family, shares, level, head, day)
  prove every heir in 0..family.size() {
    later = depth(family, heir)
    if later > level {
      pool(family, shares, later) == dead * pool(family, pooled, later)
    }
  } by {
    pool_is_scaled(family, pooled, shares, dead, depth(family, heir))
  }
}

proof fn pool_is_scaled(family: Family, pooled: Shares, shares: Shares, times: Int, level: Int) {
  claim if every person in 0..family.size() {
    if depth(family, person) >= level { shares.part(person) == times * pooled.part(person) }
  } {
    pool(family, shares, level) == times * pool(family, pooled, level)
  } by {
    sum_scaled(
      range_list(0, family.size()),
      times,
      person => if depth(family, person) >= level { pooled.part(person) } else { 0 },
      person => if depth(family, person) >= level { shares.part(person) } else { 0 },
    )
  }
}
