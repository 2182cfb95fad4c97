import json
import ./helpers { day, person }

test "a line survives if someone in it is living, by way of those who have died" {
  family = Family {
    people: [
      person("Ana"),
      person("Living", parent: 0),
      person("Childless", parent: 0, died: 1990),
      person("Died", parent: 0, died: 1990),
      person("Grandchild", parent: 3, died: 2005),
      person("Unborn", parent: 0, born: 2001),
      person("Undated child of Unborn", parent: 5),
      person("Spouse", spouse_of: 0),
    ],
  }

  expect family.listed_children(0) == [1, 2, 3, 5]
  expect family.surviving_lines(0, day(1989)) == [1, 2, 3]
  expect family.surviving_lines(0, day(1990)) == [1, 3]
  expect family.surviving_lines(0, day(2001)) == [1, 3, 5]
  expect family.surviving_lines(0, day(2005)) == [1, 5]
}

test "a saved family that's empty, or goes round in a circle, isn't read" {
  expect json.try_decode<Family>(`{"people": [{"name": "Ana"}]}`) is not none
  expect json.try_decode<Family>(`{"people": []}`) is none
  expect json.try_decode<Family>(`{"people": [{"name": "Ana", "tie": {"child_of": 0}}]}`) is none
}
