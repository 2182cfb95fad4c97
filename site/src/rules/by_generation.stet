// Division equally within a generation, which lawyers call per capita at each generation.
import time { Date }
import ./counting { lists_once }
import ./family { Family, Id }
import ./fraction { nat }
import ./shares { Shares }

part by_generation_proofs

// If `head` is living, they take it all. Otherwise there's one portion for each of their children
// whose line survives. The living take theirs, and the rest are pooled for the next generation.
pub fn divide(family: Family, head: Id, day: Date) -> Shares {
  require head < family.size()
  proved require family.has_surviving_line(head, day)
  claim result.parts.size == family.size()
  claim family.goes_to_living_line(result, head, day)
  claim family.goes_to_heirs(result, head, day)
  claim has_equal_generations(family, result)
  claim gives_one_portion_each(family, result, head, day)

  proof head_is_first_generation(family, head, day)
  divide_among(family, [head], head, day)
}

// Any two heirs of the same generation receive exactly the same.
pub spec fn has_equal_generations(family: Family, shares: Shares) -> Bool {
  every a in 0..family.size() {
    every b in 0..family.size() {
      if shares.part(a) > 0 and shares.part(b) > 0 and depth(family, a) == depth(family, b) {
        shares.part(a) == shares.part(b)
      }
    }
  }
}

// What the earlier generations leave is cut into equal portions, and each heir takes just one.
pub spec fn gives_one_portion_each(family: Family, shares: Shares, head: Int, day: Date) -> Bool {
  every heir in 0..family.size() {
    level = depth(family, heir)
    if shares.part(heir) > 0 {
      shares.part(heir) * portions(family, level, head, day) == pool(family, shares, level)
    }
  }
}

pub spec fn portions(family: Family, level: Int, head: Int, day: Date) -> Int {
  range_list(0, family.size())
    .count(person => has_portion(family, person, head, day) and depth(family, person) == level)
}

// This is all that goes to that generation and the later ones.
pub spec fn pool(family: Family, shares: Shares, level: Int) -> Int {
  range_list(0, family.size())
    .sum(person => if depth(family, person) >= level { shares.part(person) } else { 0 })
}

fn divide_among(family: Family, generation: [Id], head: Id, day: Date) -> Shares {
  require not generation.is_empty()
  proved require head < family.size()
  proved require is_generation(family, generation, depth(family, generation[0]), head, day)
  claim result.parts.size == family.size()
  claim family.goes_to_living_line(result, head, day)
  claim has_equal_generations(family, result)
  claim gives_one_portion_each(family, result, head, day)
  claim goes_to_heirs_from(family, result, depth(family, generation[0]), head, day)

  spec level = depth(family, generation[0])
  proof head_is_first_generation(family, head, day)
  living = generation.filter(id => family.is_living(id, day))
  dead = generation.filter(id => not family.is_living(id, day))
  proof generation_has_all_portions(family, generation, level, head, day)
  prove lists_once(living, family.size()) and lists_once(dead, family.size())
  prove living.size + dead.size == generation.size
  if dead.is_empty() {
    last = Shares.equal(family.size(), living)
    proof last_generation(family, level, head, day)
    proof first_pool_is_whole(family, last, level, head, day)
    return last
  }

  proof generation_has_no_couple(family, dead, level, head, day)
  next = next_generation(family, dead, day)
  proof children_are_next_generation(family, generation, dead, next, level, head, day)
  pooled = divide_among(family, next, head, day)
  if living.is_empty() { return pooled }

  shares = Shares.equal(family.size(), living).joined(pooled, nat(dead.size))
  proof living_take_their_portions(family, pooled, shares, dead.size, level, head, day)
  shares
}

// Returns these people's children whose lines survive.
pub fn next_generation(family: Family, parents: [Id], day: Date) -> List<Id> {
  claim are_surviving_children(family, result, parents, day)
  claim if lists_once(parents, family.size()) and share_no_child(family, parents) {
    lists_once(result, family.size())
  }

  parents.flat_map(parent => family.surviving_lines(parent, day))
}

spec fn share_no_child(family: Family, parents: [Id]) -> Bool {
  every a in parents {
    every b in parents {
      every child in 0..family.size() {
        if family.is_counted_child(child, a) and family.is_counted_child(child, b) { a == b }
      }
    }
  }
}

spec fn are_surviving_children(family: Family, children: [Id], parents: [Id], day: Date) -> Bool {
  (every child in children { child < family.size() }) and every child in 0..family.size() {
    children.has(child)
      == (family.has_surviving_line(child, day)
        and any parent in parents { family.is_counted_child(child, parent) })
  }
}

// The estate gets as far as them, and they or someone below them is living to take it.
pub spec fn has_portion(family: Family, person: Int, head: Int, day: Date) -> Bool {
  0 <= person < family.size()
    and family.is_reached(person, head, day)
    and family.has_surviving_line(person, day)
}

// A spouse is of their partner's generation.
pub spec fn depth(family: Family, person: Int) -> Int {
  decreases max(person, 0)

  if not (0 <= person < family.size()) { return 0 }
  match family.people[person].tie {
    :child_of(parent) => depth(family, parent) + 1
    :spouse_of(partner) => depth(family, partner)
    :unrelated => 0
  }
}
