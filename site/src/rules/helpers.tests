import time { Date }
import ./family { Bequest, Death, Family, Id, Method, Person, Tie }
import ./fraction { parse_portion }
import ./ranch { TransferBasis, Ranch, Transfer }
import ./shares { Shares }

pub fn day(year: Int) -> Date { Date.of(year, 6, 1) else panic("that year is out of range") }

pub fn on(date: Str) -> Date { Date.parse(date) else panic("that isn't a date") }

pub fn person(
  name: Str,
  parent: Id? = none,
  spouse_of: Id? = none,
  born: Int? = none,
  died: Int? = none,
  method: Method = :by_branch,
  left_to: Id? = none,
  bequests: [Bequest] = [],
) -> Person {
  tie: Tie = match (parent, spouse_of) {
    (none, none) => :unrelated
    (some(id), none) => :child_of(id)
    (none, some(id)) => :spouse_of(id)
    else => panic("everyone is listed under at most one person")
  }

  Person {
    name,
    tie,
    born: born.map(year => day(year)),
    death: died.map(year => Death { date: day(year), method, left_to, bequests }),
  }
}

// This is like `person`, for a test that needs the exact days.
pub fn dated(
  name: Str,
  born: Str? = none,
  parent: Id? = none,
  spouse_of: Id? = none,
  died: Str? = none,
  left_to: Id? = none,
) -> Person {
  Person {
    ..person(name, parent: parent, spouse_of: spouse_of),
    born: born.map(date => on(date)),
    death: died.map(date => Death { date: on(date), method: :by_branch, left_to }),
  }
}

pub fn ranch_of(people: List<Person>, transfers: List<Transfer> = [], name: Str = "Test") -> Ranch {
  Ranch { name, family: Family { people }, transfers }
}

pub fn listed(shares: Shares) -> List<Text> {
  List.filled_by(shares.parts.size, id => shares.of(id).text())
}

pub const uneven = Family {
  people: [
    person("Ana", died: 2000),
    person("Living child", parent: 0),
    person("Living child's child", parent: 1),
    person("Childless", parent: 0, died: 1990),
    person("Parent of one", parent: 0, died: 1990),
    person("Only child", parent: 4),
    person("Parent of two", parent: 0, died: 1990),
    person("First of two", parent: 6),
    person("Second of two", parent: 6, died: 1995),
    person("Great-grandchild", parent: 8),
    person("Another", parent: 8),
    person("Born later", parent: 7, born: 2001),
  ],
}

pub fn gift(year: Int, from: Id, to: Id, portion: Str, basis: TransferBasis = :ranch) -> Transfer {
  Transfer {
    date: day(year),
    from,
    to,
    portion: parse_portion(portion) else panic("that isn't a portion"),
    basis,
  }
}

pub fn dated_gift(date: Str, from: Id, to: Id, portion: Str) -> Transfer {
  Transfer { ..gift(2000, from, to, portion), date: on(date) }
}

pub fn bequest(to: Id, portion: Str, only_if_survives: Bool = false) -> Bequest {
  Bequest {
    to,
    portion: parse_portion(portion) else panic("that isn't a portion"),
    only_if_survives,
  }
}

pub fn bequest_of_ranch(to: Id, portion: Str, only_if_survives: Bool = false) -> Bequest {
  Bequest { ..bequest(to, portion, only_if_survives: only_if_survives), basis: :ranch }
}
