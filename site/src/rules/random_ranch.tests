// Builds a ranch from generated values. The years are few, so that events often fall on one day.
import random
import ./family { Family, Method, Person }
import ./fraction { Fraction }
import ./helpers { day, person }
import ./ranch { Basis, Ranch, Transfer }

pub fn random_ranch(seed: u64) -> Ranch {
  var rng = random.new(seed)
  count = 2 + rng.below(13)
  var people: List<Person> = [
    person("P0", died: 1 + rng.below(8), method: Method.all[rng.below(2)]),
  ]
  for id in 1..count {
    var next = person(
      "P{id}",
      parent: if rng.below(8) == 0 { none } else { rng.below(min(id, 1 + rng.below(8))) },
      born: if rng.below(6) == 0 { some(rng.below(5)) } else { none },
      died: if rng.below(2) == 0 { some(rng.below(8)) } else { none },
      method: Method.all[rng.below(2)],
      left_to: if rng.below(5) == 0 { rng.below(count) } else { none },
    )
    if rng.below(10) == 0 { next.tie = :spouse_of(rng.below(id)) }
    people.push(next)
  }

  var transfers = List<Transfer>()
  for _ in 0..rng.below(7) {
    from = rng.below(min(count, 4))
    transfers.push(Transfer {
      date: day(rng.below(10)),
      from,
      to: (from + 1 + rng.below(count - 1)) % count,
      portion: Fraction(1, 1 + rng.below(7)),
      basis: Basis.all[rng.below(2)],
    })
  }

  Ranch { name: "Random", family: Family { people }, transfers }
}
