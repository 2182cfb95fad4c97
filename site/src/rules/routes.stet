// Explains an heir's part of a lot as a chain of fractions, one for each generation.
import time { Date }
import ./by_generation
import ./estates { Estate }
import ./family { Family, Id }
import ./fraction { Fraction }
import ./wording

pub data Factor { fraction: Fraction, reason: Text }

// Multiplied together, these make the heir's fraction of what was left to the head's line.
pub fn factors(family: Family, estate: Estate, heir: Id, head: Id) -> List<Factor> {
  Estate { deceased, death, .. } = estate
  path = descent(family, heir, ancestor: head) else panic("an heir is in the head's line")
  if path.size == 1 {
    return [
      Factor { fraction: Fraction(1, 1), reason: "All of it was left to {family.name(heir)}." },
    ]
  }

  var chain = match death.method {
    :by_branch => down_branch(family, path, death.date)
    :by_generation => down_generations(family, path, death.date)
  }

  if head != deceased {
    chain[0].reason = "It was left to {family.name(head)}’s line. {chain[0].reason}"
  }

  chain
}

// Returns the people from the ancestor down to the descendant, or none if they aren't so related.
pub fn descent(family: Family, descendant: Id, ancestor: Id) -> List<Id>? {
  var path: List<Id> = [descendant], at = descendant
  while at != ancestor {
    :child_of(listed) = family.people[at].tie else return none
    at = if family.counts_as_child(at, parent: ancestor) { ancestor } else { listed }
    path.push(at)
  }

  path.reversed()
}

fn down_branch(family: Family, path: [Id], day: Date) -> List<Factor> {
  List.filled_by(path.size - 1, i => {
    (parent, child) = (family.name(path[i]), family.name(path[i + 1]))
    lines = family.surviving_lines(path[i], day).size
    place = if lines == 1 { "the only surviving line" } else { "one of {lines} surviving lines" }
    reason = if i == 0 {
      "{child}’s was {place} among {parent}’s children."
    } else {
      "{parent} had already died, so it passed through {parent}. {child}’s was {place} there."
    }

    Factor { fraction: Fraction(1, lines), reason }
  })
}

fn down_generations(family: Family, path: [Id], day: Date) -> List<Factor> {
  var chain = List<Factor>(), generation = family.surviving_lines(path[0], day)
  var among = "among {family.name(path[0])}’s children"
  for _ in 2..path.size {
    dead = generation.filter(id => not family.is_living(id, day))
    chain.push(Factor {
      fraction: Fraction(dead.size, generation.size),
      reason: "There {portions(generation.size)} {among}. {wording.names(family, dead)} had already "
        + "died, so {dead.size} went on to the next generation.",
    })

    generation = by_generation.next_generation(family, dead, day)
    among = "in that generation"
  }

  heir = family.name(path[path.size - 1])
  reason = "There {portions(generation.size)} {among}, and {heir} took one."
  chain + [Factor { fraction: Fraction(1, generation.size), reason }]
}

fn portions(count: Size) -> Text {
  if count == 1 { "was 1 portion" } else { "were {count} equal portions" }
}
