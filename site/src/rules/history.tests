import random
import ./family { Bequest, Family, Method, Person }
import ./helpers { bequest, bequest_of_ranch, day, gift, listed, person, ranch_of }
import ./random_ranch
import ./ranch { Transfer }

fn held_in(year: Int, ranch: Ranch) -> List<Text> {
  listed(shares_on(ranch, replay(ranch), day(year)))
}

test "events count in order of date, however they were entered" {
  people = [person("Ana", died: 2000), person("Ben", parent: 0), person("Cy", parent: 0)]
  entered = ranch_of(people, [gift(2005, 1, 2, "1/2"), gift(1990, 0, 1, "1/3")])
  expect held_in(1989, entered) == ["1", "0", "0"]
  expect held_in(1990, entered) == ["2/3", "1/3", "0"]
  expect held_in(2000, entered) == ["0", "2/3", "1/3"]
  expect held_in(9999, entered) == ["0", "1/6", "5/6"]
}

test "a gift on the day of a death comes out of the estate first" {
  people = [person("Ana", died: 2000), person("Ben", parent: 0), person("Friend")]
  expect held_in(2000, ranch_of(people, [gift(2000, 0, 2, "1/4")])) == ["0", "3/4", "1/4"]
}

test "one day's gifts count in the order that they were entered" {
  people = [person("Ana"), person("Ben"), person("Cy")]
  (given, passed_on) = (gift(2000, 0, 1, "1/2"), gift(2000, 1, 2, "1/4"))
  expect held_in(2000, ranch_of(people, [given, passed_on])) == ["1/2", "1/4", "1/4"]
  expect held_in(2000, ranch_of(people, [passed_on, given])) == ["1/2", "1/2", "0"]
}

test "someone who dies on the same day doesn't inherit, whoever is listed first" {
  people = [
    person("Ana", died: 2000),
    person("Ben", parent: 0, died: 2000, left_to: 4),
    person("Cy", parent: 0),
    person("Ben's child", parent: 1),
    person("Ben's friend"),
  ]

  expect held_in(2000, ranch_of(people)) == ["0", "0", "1/2", "1/2", "0"]
}

test "a share with no heir stays unresolved, even once there's a child" {
  people = [person("Ana", died: 2000), person("Born later", parent: 0, born: 2001)]
  expect replay(ranch_of(people)).map(step => step.leaves_unresolved()) == [true]
  expect held_in(2010, ranch_of(people)) == ["1", "0"]
}

test "an estate left to a parent who has died goes to the siblings' lines" {
  people = [
    person("Ana", died: 1980),
    person("Childless", parent: 0, died: 2000, left_to: 0),
    person("Sister", parent: 0),
    person("Brother", parent: 0, died: 1990, left_to: 2),
    person("Nephew", parent: 3),
  ]

  expect held_in(2000, ranch_of(people)) == ["0", "0", "5/6", "0", "1/6"]
}

test "an estate left to someone who's living stops with them, by either method" {
  for method in Method.all {
    people = [
      person("Ana", died: 2000, method: method, left_to: 2),
      person("Ana's child", parent: 0),
      person("Friend"),
      person("Friend's child", parent: 2),
    ]

    expect held_in(2000, ranch_of(people)) == ["0", "0", "1", "0"]
  }
}

test "every bequest is a portion of what the day's gifts left, and isn't charged against the rest" {
  will = [bequest(1, "1/3"), bequest(3, "1/3")]
  for entered in [will.list(), will.reversed()] {
    people = [
      person("Ida", died: 2000, bequests: entered),
      person("Walt"),
      person("Al", parent: 0),
      person("Bo", parent: 0),
    ]

    expect held_in(2000, ranch_of(people)) == ["0", "1/3", "1/6", "1/2"]
    expect held_in(2000, ranch_of(people, [gift(2000, 0, 2, "1/4")])) == ["0", "1/4", "3/8", "3/8"]
  }
}

test "a bequest passes through someone who has died, unless they had to survive" {
  (died, only_if_survives, held) =
    each((2001, true, "0 2/3 1/3 0"), (2000, true, "0 1 0 0"), (2000, false, "0 2/3 0 1/3"))
  people = [
    person("Ida", died: 2000, bequests: [bequest(2, "1/3", only_if_survives: only_if_survives)]),
    person("Al", parent: 0),
    person("Jo", died: died),
    person("Jo's child", parent: 2),
  ]

  expect held_in(2000, ranch_of(people)).join(" ") == held
}

test "only a rest that has no heir is unresolved, and a lapsed bequest joins it" {
  (portion, born, held) =
    each(("1/4", 1950, "1/4 1/2 1/4"), ("1/2", 1950, "0 1/2 1/2"), ("1/2", 2001, "1/2 1/2 0"))
  people = [
    person("Ida", died: 2000, bequests: [bequest(1, "1/2"), bequest(2, portion)]),
    person("Jo"),
    person("Kit", born: born),
  ]

  expect held_in(2010, ranch_of(people)).join(" ") == held
}

test "if a saved will's bequests total more than the estate, none of them counts" {
  people = [
    person("Ida", died: 2000, bequests: [bequest(1, "1/2"), bequest(2, "2/3")]),
    person("Jo"),
    person("Kit"),
    person("Al", parent: 0),
  ]

  expect held_in(2000, ranch_of(people)) == ["0", "0", "0", "1"]
}

test "the order of a will's bequests changes nobody's share" (seed: u64) {
  entered = random_ranch.random_ranch(seed, has_wills: true)
  var people = copy entered.family.people, rng = random.new(seed)
  for edit one in people {
    if edit one.death is some(death) { rng.shuffle(edit death.bequests) }
  }

  expect held_in(99, ranch_of(people, entered.transfers)) == held_in(99, entered)
}

// Ida has given 1/4 to Al. The shares are hers, Walt's, Al's and Bo's.
fn held_after(will: [Bequest]) -> Text {
  people = [
    person("Ida", died: 2000, bequests: will),
    person("Walt"),
    person("Al", parent: 0),
    person("Bo", parent: 0),
  ]

  held_in(2000, ranch_of(people, [gift(1990, 0, 2, "1/4")])).join(" ")
}

test "a bequest of the estate is of all that was held, and not of what one of the ranch leaves" {
  expect held_after([bequest_of_ranch(1, "1/10")]) == "0 1/10 23/40 13/40"
  expect held_after([bequest_of_ranch(1, "1/8"), bequest(3, "1/3")]) == "0 1/8 7/16 7/16"
}

test "both kinds may come to just what was held, but if they come to more then none counts" {
  expect held_after([bequest_of_ranch(1, "3/4")]) == "0 3/4 1/4 0"
  expect held_after([bequest_of_ranch(1, "1/2"), bequest(3, "1/3")]) == "0 1/2 1/4 1/4"
  expect held_after([bequest_of_ranch(1, "0.7501")]) == "0 0 5/8 3/8"
  expect held_after([bequest_of_ranch(1, "0.5001"), bequest(3, "1/3")]) == "0 0 5/8 3/8"
}

test "a bequest of the ranch gives the same figures as one of the estate for that share" (
  seed: u64,
) {
  entered = random_ranch.random_ranch(seed, has_wills: true)
  var people = copy entered.family.people
  for step in replay(entered) {
    :death(id) = step.event else continue
    if step.before.has_any(id) and edit people[id].death is some(death) {
      for edit it in death.bequests {
        if it.basis == :estate { continue }
        it = Bequest { ..it, portion: it.portion.divided_by(step.before.of(id)), basis: :estate }
      }
    }
  }

  expect replay(ranch_of(people, entered.transfers)).map(step => listed(step.after))
    == replay(entered).map(step => listed(step.after))
}
