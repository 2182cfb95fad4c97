import ./example
import ./helpers { day, gift, person }

const silveira = example.silveira_ranch()
const joe = 2
const frank = 5
const carol = 6

test "a name has to be there, and be nobody else's" {
  expect person_problem(silveira.family, none, person("")) == "Give a name."
  expect person_problem(silveira.family, none, person("AMÉLIA")) is some(why)
    and why.contains("Amélia")
  expect person_problem(silveira.family, carol, person("Carol")) is none
}

test "dates have to be in a possible order" {
  expect person_problem(silveira.family, none, person("Al", born: 2000, died: 1999))
    == "Al can’t have died before being born."
  expect person_problem(silveira.family, none, person("Al", parent: carol, born: 1949))
    == "Al has to be born after their parent, Carol."
  expect person_problem(silveira.family, joe, Person { name: "Joe", born: day(1951) })
    == "Carol has to be born after their parent, Joe."
}

test "a transfer is judged by what was held on its own date" {
  expect transfer_problem(silveira, none, gift(1980, frank, carol, "1/5"))
    == "Frank held nothing on that date."
  expect transfer_problem(silveira, none, gift(1990, frank, carol, "1/5")) is none
  expect transfer_problem(silveira, none, gift(2000, frank, carol, "1/5"))
    == "Frank held only 7/60 of the ranch on that date."
  expect transfer_problem(silveira, none, gift(2010, frank, carol, "1/99"))
    == "Frank had already died by that date."
  expect transfer_problem(silveira, none, gift(1940, 0, carol, "1/9"))
    == "Carol wasn’t born yet on that date."
}

test "a transfer that's being changed doesn't count against itself" {
  expect transfer_problem(silveira, 1, gift(2000, frank, carol, "1/5")) is none
}
