import ./helpers { day, listed, person, uneven }

test "the portions of those who have died are pooled at each generation" {
  // Two thirds are pooled for three grandchildren, and one of theirs goes on to two more.
  expect listed(divide(uneven, 0, day(2000)))
    == ["0", "1/3", "0", "0", "0", "2/9", "0", "2/9", "0", "1/9", "1/9", "0"]
}

test "if every child has died, the grandchildren all take the same" {
  orphans = Family {
    people: [
      person("Ana", died: 2000),
      person("Parent of one", parent: 0, died: 1990),
      person("Parent of two", parent: 0, died: 1990),
      person("Only child", parent: 1),
      person("First of two", parent: 2),
      person("Second of two", parent: 2),
    ],
  }

  expect listed(divide(orphans, 0, day(2000))) == ["0", "0", "0", "1/3", "1/3", "1/3"]
}
