// Which groups hold more than half of the ranch.
import big { Nat }
import ./family { Id }
import ./fraction { nat }
import ./shares { Shares }

pub type Verdict = majority | exactly_half | minority

// A majority is of the whole ranch, including any part that's unresolved.
pub fn verdict(shares: Shares, people: [Id]) -> Verdict {
  spec doubled = 2 * people.sum(person => shares.part(person))
  claim (result == :majority) == (doubled > shares.whole.value())
  claim (result == :exactly_half) == (doubled == shares.whole.value())

  match shares.parts_of(people).mul(nat(2)).compare(shares.whole) {
    1 => :majority
    0 => :exactly_half
    else => :minority
  }
}

// People who act as one, such as a branch of the family, and the parts that they hold.
pub data Bloc { label: Text, people: List<Id>, parts: Nat }

// Returns up to `limit` of the ways for blocs to make a majority with none to spare. Those that
// take the fewest blocs come first.
pub fn coalitions(blocs: [Bloc], whole: Nat, limit: Size) -> List<List<Bloc>> {
  claim every coalition in result {
    is_bare_majority(coalition, whole) and is_drawn_from(coalition, blocs)
  }

  // The page takes an empty list to mean that nobody can make a majority.
  claim if limit > 0 and 2 * weight(blocs) > whole.value() { not result.is_empty() }

  var largest_first = blocs.list()
  largest_first.sort_with((a, b) => a.parts.compare(b.parts) > 0)

  var found = List<List<Bloc>>()
  for size in 1..=blocs.size {
    invariant if limit > 0 and found.is_empty() {
      2 * weight(largest_first[..size - 1]) <= whole.value()
    }

    search(Goal { whole: copy whole, size, limit }, [], largest_first, edit found)
  }

  found
}

// Together they have more than half, and without any one of them they don't.
pub spec fn is_bare_majority(coalition: [Bloc], whole: Nat) -> Bool {
  2 * weight(coalition) > whole.value() and every bloc in coalition {
    2 * (weight(coalition) - bloc.parts.value()) <= whole.value()
  }
}

// No bloc is made up, or counted twice.
pub spec fn is_drawn_from(coalition: [Bloc], blocs: [Bloc]) -> Bool {
  every bloc in coalition { coalition.count_of(bloc) <= blocs.count_of(bloc) }
}

spec fn weight(blocs: [Bloc]) -> Int { blocs.sum(bloc => bloc.parts.value()) }

data Goal { whole: Nat, size: Size, limit: Size }

// Blocs are added from the largest down, so the one that tips the balance is the smallest, and if
// it's needed then they all are.
fn search(goal: Goal, chosen: [Bloc], rest: [Bloc], edit found: List<List<Bloc>>) {
  require chosen.size < goal.size
  proved require 2 * weight(chosen) <= goal.whole.value()
  proved require every later in 0..rest.size {
    every earlier in 0..later { rest[earlier].parts.value() >= rest[later].parts.value() }
  }

  proved require every a in chosen {
    every b in rest { a.parts.value() >= b.parts.value() }
  }

  proved require every coalition in found { is_bare_majority(coalition, goal.whole) }
  claim every coalition in found { is_bare_majority(coalition, goal.whole) }
  claim every coalition in found {
    (old found).has(coalition) or is_drawn_from(coalition, chosen + rest)
  }

  claim found.size >= (old found).size
  claim if goal.limit > 0 and just_tips(goal, chosen, rest) { not found.is_empty() }

  wanted = goal.size - chosen.size
  for i, bloc in rest {
    invariant if i > 0 and just_tips(goal, chosen, rest) { not found.is_empty() }

    if found.size >= goal.limit or i + wanted > rest.size { return }

    // If the largest that are left fall short, then so will any others.
    if not is_over_half(chosen.list() + rest[i..i + wanted], goal.whole) { return }

    group = chosen.list() + [bloc]
    if is_over_half(group, goal.whole) {
      if wanted == 1 { found.push(group) }
    } else if wanted > 1 {
      search(goal, group, rest[i + 1..], edit found)
    }
  }
}

// The largest that are left make a majority of the goal's size, and don't without the last of them.
spec fn just_tips(goal: Goal, chosen: [Bloc], rest: [Bloc]) -> Bool {
  wanted = goal.size - chosen.size
  0 < wanted <= rest.size
    and 2 * (weight(chosen) + weight(rest[..wanted])) > goal.whole.value()
    and 2 * (weight(chosen) + weight(rest[..wanted - 1])) <= goal.whole.value()
}

fn is_over_half(blocs: [Bloc], whole: Nat) -> Bool {
  claim result == (2 * weight(blocs) > whole.value())

  var sum = nat(0)
  for i, bloc in blocs {
    invariant sum.value() == weight(blocs[..i])

    sum = sum.add(bloc.parts)
  }

  sum.mul(nat(2)).compare(whole) > 0
}
