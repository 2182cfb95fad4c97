import time { Date }
import ./family { Death, Id, Method, Person, Tie }
import ./shares { Shares }

pub fn day(year: Int) -> Date { Date.of(year, 6, 1) else panic("that year is out of range") }

pub fn person(
  name: Str,
  parent: Id? = none,
  born: Int? = none,
  died: Int? = none,
  method: Method = :by_branch,
  left_to: Id? = none,
) -> Person {
  Person {
    name,
    tie: if parent is some(id) { Tie.child_of(id) } else { Tie.unrelated },
    born: born.map(year => day(year)),
    death: died.map(year => Death { date: day(year), method, left_to }),
  }
}

pub fn listed(shares: Shares) -> List<Text> {
  List.filled_by(shares.parts.size, id => shares.of(id).text())
}
