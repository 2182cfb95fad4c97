import ./helpers { day, listed, person }

const uneven = Family {
  people: [
    person("Ana", died: 2000),
    person("Living child", parent: 0),
    person("Living child's child", parent: 1),
    person("Childless", parent: 0, died: 1990),
    person("Parent of one", parent: 0, died: 1990),
    person("Only child", parent: 4),
    person("Parent of two", parent: 0, died: 1990),
    person("First of two", parent: 6),
    person("Second of two", parent: 6, died: 1995),
    person("Great-grandchild", parent: 8),
    person("Another", parent: 8),
    person("Born later", parent: 7, born: 2001),
  ],
}

test "each surviving line takes the same, however many are in it" {
  expect listed(divide(uneven, 0, day(2000)))
    == ["0", "1/3", "0", "0", "0", "1/3", "0", "1/6", "0", "1/12", "1/12", "0"]
}

test "someone who's living takes it all, and their children take nothing" {
  expect divide(uneven, 1, day(2000)).of(1).text() == "1"
}
