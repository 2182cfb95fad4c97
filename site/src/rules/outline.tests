import ./example
import ./helpers { person }
import ./random_ranch { random_ranch }

test "the outline goes down each branch in turn, from the eldest" {
  ages = Family {
    people: [
      person("Ana"),
      person("Undated", parent: 0),
      person("Younger", parent: 0, born: 1960),
      person("Neighbor"),
      person("Elder", parent: 0, born: 1950),
      person("Grandchild", parent: 4),
    ],
  }

  expect in_order(ages) == [0, 4, 5, 2, 1, 3]
}

test "each child of the first owner heads a branch" {
  expect groups(example.silveira_ranch().family).map(group => "{group.label}: {group.members.size}")
    == [
      "Manuel’s household: 2",
      "Joe’s branch: 7",
      "Rosa’s branch: 2",
      "Tony’s branch: 7",
      "Frank’s branch: 1",
      "Valley Hullers: 1",
    ]
}

test "below an only child, the branches begin where the family forks" {
  narrow = Family {
    people: [
      person("Ana"),
      person("Only", parent: 0),
      person("B", parent: 1),
      person("C", parent: 1),
    ],
  }

  expect groups(narrow).map(group => group.label) == ["Ana’s household", "B’s branch", "C’s branch"]
}

test "everyone is in the outline once, and in one group" (seed: u64) {
  people = random_ranch(seed).family
  expect in_order(people).sorted() == people.everyone()
  expect groups(people).flat_map(group => group.members).sorted() == people.everyone()
}
