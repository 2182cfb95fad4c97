import ./family { Family, Method, Person }
import ./helpers { day, gift, listed, person }
import ./ranch { Transfer }

fn ranch_of(people: List<Person>, entered: List<Transfer> = []) -> Ranch {
  Ranch { name: "Test", family: Family { people }, transfers: entered }
}

fn held_in(year: Int, ranch: Ranch) -> List<Text> {
  listed(shares_on(ranch, replay(ranch), day(year)))
}

test "events count in order of date, however they were entered" {
  people = [person("Ana", died: 2000), person("Ben", parent: 0), person("Cy", parent: 0)]
  entered = ranch_of(people, [gift(2005, 1, 2, "1/2"), gift(1990, 0, 1, "1/3")])
  expect held_in(1989, entered) == ["1", "0", "0"]
  expect held_in(1990, entered) == ["2/3", "1/3", "0"]
  expect held_in(2000, entered) == ["0", "2/3", "1/3"]
  expect held_in(9999, entered) == ["0", "1/6", "5/6"]
}

test "a gift on the day of a death comes out of the estate first" {
  people = [person("Ana", died: 2000), person("Ben", parent: 0), person("Friend")]
  expect held_in(2000, ranch_of(people, [gift(2000, 0, 2, "1/4")])) == ["0", "3/4", "1/4"]
}

test "one day's gifts count in the order that they were entered" {
  people = [person("Ana"), person("Ben"), person("Cy")]
  (given, passed_on) = (gift(2000, 0, 1, "1/2"), gift(2000, 1, 2, "1/4"))
  expect held_in(2000, ranch_of(people, [given, passed_on])) == ["1/2", "1/4", "1/4"]
  expect held_in(2000, ranch_of(people, [passed_on, given])) == ["1/2", "1/2", "0"]
}

test "someone who dies on the same day doesn't inherit, whoever is listed first" {
  people = [
    person("Ana", died: 2000),
    person("Ben", parent: 0, died: 2000, left_to: 4),
    person("Cy", parent: 0),
    person("Ben's child", parent: 1),
    person("Ben's friend"),
  ]

  expect held_in(2000, ranch_of(people)) == ["0", "0", "1/2", "1/2", "0"]
}

test "a share with no heir stays unresolved, even once there's a child" {
  people = [person("Ana", died: 2000), person("Born later", parent: 0, born: 2001)]
  expect replay(ranch_of(people)).map(step => step.outcome) == [:no_heir]
  expect held_in(2010, ranch_of(people)) == ["1", "0"]
}

test "an estate left to a parent who has died goes to the siblings' lines" {
  people = [
    person("Ana", died: 1980),
    person("Childless", parent: 0, died: 2000, left_to: 0),
    person("Sister", parent: 0),
    person("Brother", parent: 0, died: 1990, left_to: 2),
    person("Nephew", parent: 3),
  ]

  expect held_in(2000, ranch_of(people)) == ["0", "0", "5/6", "0", "1/6"]
}

test "an estate left to someone who's living stops with them, by either method" {
  for method in Method.all {
    people = [
      person("Ana", died: 2000, method: method, left_to: 2),
      person("Ana's child", parent: 0),
      person("Friend"),
      person("Friend's child", parent: 2),
    ]

    expect held_in(2000, ranch_of(people)) == ["0", "0", "1", "0"]
  }
}
