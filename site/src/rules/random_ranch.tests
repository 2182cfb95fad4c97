// Builds a ranch from generated values. The years are few, so that events often fall on one day.
import random
import ./compare
import ./estates
import ./family { Bequest, Family, Id, Method, Person }
import ./fraction { Fraction }
import ./helpers { day, person }
import ./history
import ./ranch { TransferBasis, Ranch, Transfer }

pub fn random_ranch(seed: u64, has_wills: Bool = false) -> Ranch {
  var rng = random.new(seed)
  count = 2 + rng.below(13)

  // The methods only differ below parents who died early, which chance alone hardly ever gives.
  has_early_deaths = rng.below(2) == 0
  var people: List<Person> = [
    person("P0", died: 1 + rng.below(8), method: Method.all[rng.below(2)]),
  ]
  for id in 1..count {
    var next = person(
      "P{id}",
      parent: if rng.below(8) == 0 { none } else { rng.below(min(id, 1 + rng.below(8))) },
      born: if rng.below(6) == 0 { some(rng.below(5)) } else { none },
      died: if rng.below(2) == 0 { some(rng.below(8)) } else { none },
      method: Method.all[rng.below(2)],
      left_to: if rng.below(5) == 0 { rng.below(count) } else { none },
    )
    if rng.below(10) == 0 { next.tie = :spouse_of(rng.below(id)) }
    people.push(next)
  }

  if has_early_deaths { add_uneven_lines(edit people, edit rng) }

  var transfers = List<Transfer>()
  for _ in 0..rng.below(7) {
    from = rng.below(min(count, 4))
    transfers.push(Transfer {
      date: day(rng.below(10)),
      from,
      to: (from + 1 + rng.below(count - 1)) % count,
      portion: Fraction(1, 1 + rng.below(7)),
      basis: TransferBasis.all[rng.below(2)],
    })
  }

  if has_wills {
    add_wills(edit people, edit rng)
    if rng.below(3) > 0 { vary_bases(edit people, edit rng) }
  }

  if rng.below(2) == 0 { add_spouses(edit people, edit rng) }

  Ranch { name: "Random", family: Family { people }, transfers }
}

// Marries some of the parents, sometimes twice, and leaves estates to those spouses. They come
// after the children in the list, and some have a child of their own.
fn add_spouses(edit people: List<Person>, edit rng: random.Rng) {
  parents = people.filter_map(one => if one.tie is :child_of(parent) { parent } else { none })
  if parents.is_empty() { return }

  for _ in 0..1 + rng.below(3) {
    (id, partner) = (people.size, parents[rng.below(parents.size)])
    spouse = person(
      "P{id}",
      spouse_of: partner,
      born: if rng.below(3) == 0 { some(rng.below(3)) } else { none },
      died: rng.below(8),
      method: Method.all[rng.below(2)],
    )
    people.push(spouse)
    if rng.below(2) == 0 { people.push(person("P{id + 1}", parent: id)) }
    if edit people[if rng.below(2) == 0 { 0 } else { partner }].death is some(death) {
      if death.bequests.is_empty() { death.left_to = id } else { death.bequests[0].to = id }
    }
  }
}

// Gives the first owner more descendants, over several generations, whose parents often died early.
fn add_uneven_lines(edit people: List<Person>, edit rng: random.Rng) {
  var parents: List<Id> = [0]
  for _ in 0..6 + rng.below(10) {
    id = people.size
    is_parent = parents.size < 3 or rng.below(3) == 0
    people.push(
      person(
        "P{id}",
        parent: if parents.size < 3 { 0 } else { parents[rng.below(parents.size)] },
        died: if is_parent { some(rng.below(3)) } else { none },
      )
    )
    if is_parent { parents.push(id) }
  }
}

// The portions often total just one. A few wills have a mistake that a saved ranch could have.
fn add_wills(edit people: List<Person>, edit rng: random.Rng) {
  count = people.size
  for edit one in people {
    if edit one.death is some(death) {
      (size, are_equal) = (rng.below(4), rng.below(3) == 0)
      for _ in 0..size {
        death.bequests.push(Bequest {
          to: rng.below(count),
          portion: if are_equal {
            Fraction(1, size)
          } else {
            Fraction(1 + rng.below(2), 3 + rng.below(5))
          },
          only_if_survives: rng.below(3) == 0,
        })
      }
    }
  }
}

// Some become portions of the ranch, which are often more than the deceased held.
fn vary_bases(edit people: List<Person>, edit rng: random.Rng) {
  for edit one in people {
    if edit one.death is some(death) {
      for edit bequest in death.bequests {
        if rng.below(3) > 0 { continue }
        bequest.basis = :ranch
        bequest.portion = bequest.portion.times(Fraction(1, 1 + rng.below(6)))
      }
    }
  }
}

test "the random ranches often have an estate where the method matters" {
  var with_forks = 0
  for seed in 0..100 {
    entered = random_ranch(u64(seed))
    if not compare.forks(entered.family, history.replay(entered), day(99)).is_empty() {
      with_forks += 1
    }
  }

  expect with_forks >= 20
}

test "the random wills often have a lapse, no rest, or a rest that alone is unresolved" {
  var lapses = 0, without_rest = 0, partly_unresolved = 0
  for seed in 0..200 {
    for step in history.replay(random_ranch(u64(seed), has_wills: true)) {
      :divided(settled) = step.outcome else continue
      if settled.clauses.any(it => it.lot is none) { lapses += 1 }
      if settled.rest.portion.is_zero() { without_rest += 1 }
      if step.leaves_unresolved() and settled.has_taken_bequest() { partly_unresolved += 1 }
    }
  }

  expect lapses >= 40 and without_rest >= 10 and partly_unresolved >= 20
}

test "the random wills often leave part of the ranch out of a smaller estate, or too much of it" {
  var fitting = 0, too_much = 0
  for seed in 0..200 {
    entered = random_ranch(u64(seed), has_wills: true)
    for step in history.replay(entered) {
      :divided(settled) = step.outcome else continue
      (will, held) = (settled.estate.death.bequests, settled.estate.held)
      if held.is_one() or not will.any(it => it.basis == :ranch) { continue }
      if settled.estate.fit != :fits { too_much += 1 } else { fitting += 1 }
    }
  }

  expect fitting >= 20 and too_much >= 20
}

test "the random ranches often have an estate that reaches a couple's children through a spouse" {
  var reached = 0
  for seed in 0..200 {
    entered = random_ranch(u64(seed), has_wills: true)
    people = entered.family.people
    for step in history.replay(entered) {
      :divided(settled) = step.outcome else continue
      for lot in estates.lots_in(settled.clauses) + [settled.rest] {
        :spouse_of(partner) = people[lot.head].tie else continue
        if lot.takers.holders().any(id => people[id].tie == :child_of(partner)) { reached += 1 }
      }
    }
  }

  expect reached >= 20
}
