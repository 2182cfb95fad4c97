import json
import ./example
import ./family { BequestBasis, Death }
import ./files
import ./helpers { bequest, bequest_of_ranch, day, gift, person, ranch_of }
import ./outline

const silveira = example.silveira_ranch()
const joe = 2
const frank = 5
const carol = 6

test "a name has to be there, and be nobody else's" {
  expect person_problem(silveira.family, none, person("")) == "Give a name."
  expect person_problem(silveira.family, none, person("AMÉLIA")) is some(why)
    and why.contains("Amélia")
  expect person_problem(silveira.family, carol, person("Carol")) is none
}

test "dates have to be in a possible order" {
  expect person_problem(silveira.family, none, person("Al", born: 2000, died: 1999))
    == "Al can’t have died before being born."
  expect person_problem(silveira.family, none, person("Al", parent: carol, born: 1949))
    == "Al has to be born after their parent, Carol."
  expect person_problem(silveira.family, joe, Person { name: "Joe", born: day(1951) })
    == "Carol has to be born after their parent, Joe."
}

test "a transfer is judged by what was held on its own date" {
  expect transfer_problem(silveira, none, gift(1980, frank, carol, "1/5"))
    == "Frank held nothing on that date."
  expect transfer_problem(silveira, none, gift(1990, frank, carol, "1/5")) is none
  expect transfer_problem(silveira, none, gift(2000, frank, carol, "1/5"))
    == "Frank held only 7/60 of the ranch on that date."
  expect transfer_problem(silveira, none, gift(2010, frank, carol, "1/99"))
    == "Frank had already died by that date."
  expect transfer_problem(silveira, none, gift(1940, 0, carol, "1/9"))
    == "Carol wasn’t born yet on that date."
}

test "a transfer that's being changed doesn't count against itself" {
  expect transfer_problem(silveira, 1, gift(2000, frank, carol, "1/5")) is none
}

fn problem_with(people: List<Person>, transfers: List<Transfer> = [], name: Str = "X") -> Text? {
  ranch_problem(ranch_of(people, transfers, name: name))
}

test "a file is refused for whatever a form would refuse" {
  expect problem_with([person("Al")], name: " ") == "Give the ranch a name."
  expect problem_with([person("Al"), person("\u{a0}")]) == "Give a name."
  expect problem_with([person("Al"), person("AL ")]) is some(why) and why.contains("already")
  expect problem_with([person("Al", born: 2000, died: 1999)])
    == "Al can’t have died before being born."
  expect problem_with([person("Al", born: 1950), person("Bo", parent: 0, born: 1950)])
    == "Bo has to be born after their parent, Al."
  expect problem_with([person("Al", died: 2000, left_to: 0)]) == "Al’s estate can’t be left to Al."

  too_early = "0074-06-01 is too early, since a year has to have four digits."
  expect problem_with([person("Al", born: 74)]) == too_early
  expect problem_with([person("Al", died: 74)]) == too_early
  expect problem_with([person("Al"), person("Bo")], [gift(74, 0, 1, "1/2")]) == too_early
}

test "a file may have a life of one day, or a gift that's no longer possible" {
  expect ranch_problem(silveira) is none
  expect problem_with([person("Al", born: 1000, died: 1000)]) is none
  expect problem_with([person("Al", died: 1990), person("Bo")], [gift(2000, 0, 1, "1/2")]) is none
}

fn problem_with_will(will: [Bequest]) -> Text? {
  problem_with([person("Ida", died: 2000, bequests: will), person("Jo"), person("Kit")])
}

test "a will is refused for a bequest to the deceased, two to one person, or too much in all" {
  expect problem_with_will([bequest(1, "1/3"), bequest(2, "2/3")]) is none
  expect problem_with_will([bequest(1, "1/3"), bequest(0, "1/3")])
    == "Ida can’t leave a bequest to Ida."
  expect problem_with_will([bequest(1, "1/9"), bequest(2, "1/9"), bequest(1, "1/5")])
    == "Ida can’t leave two bequests to Jo."
  expect problem_with_will([bequest(1, "1/2"), bequest(2, "2/3", only_if_survives: true)])
    == "Ida’s bequests total 7/6, which is more than the whole estate."
}

test "a file's bequests of the ranch are refused if no estate could be large enough" {
  expect problem_with_will([bequest_of_ranch(1, "1/3"), bequest(2, "2/3")]) is none
  expect problem_with_will([bequest_of_ranch(1, "1/2"), bequest_of_ranch(2, "2/3")])
    == "Ida’s bequests total 7/6 of the ranch, which is more than the whole estate."
  expect problem_with_will([bequest(1, "2/3"), bequest_of_ranch(2, "1/2")])
    == "Ida’s bequests total 1/2 of the ranch and 2/3 of the estate, which is more than the whole estate."
}

test "the form judges a will by what was held on the day of the death" {
  entered = ranch_of([person("Ida"), person("Jo"), person("Kit")], [gift(1990, 0, 1, "1/4")])
  (id, year, portion, problem) = each(
    (0, 1989, "2/3", ""),
    (0, 1990, "1/2", ""),
    (
      0,
      1990,
      "2/3",
      "Ida’s bequests come to 11/12 of the ranch, but Ida held only 3/4 on that date.",
    ),
    (1, 1989, "1/9", "Jo’s bequests come to 1/9 of the ranch, but Jo held nothing on that date."),
  )
  will = [bequest_of_ranch(2, portion), bequest(1 - id, "1/3", only_if_survives: true)]
  deceased = person(entered.family.name(id), died: year, bequests: will)
  expect (death_problem(entered, id, deceased) else "") == problem
}

type Few = Int where 0 <= it <= 5

type Edit =
  | add(name: Few, parent: Few, born: Few?)
  | change(id: Few, name: Few, parent: Few, born: Few?)
  | die(id: Few, year: Few, left_to: Few?)
  | bequeath(id: Few, to: Few, size: Few, basis: BequestBasis)
  | remove(id: Few)

// Returns the ranch after an edit, or none if its form wouldn't allow it.
fn through_form(entered: Ranch, edit_made: Edit) -> Ranch? {
  (people, count) = (entered.family, entered.family.size())
  match edit_made {
    :add(name, parent, born) => {
      added = person("P{name}", parent: parent % count, born: born.map(it => 1900 + it))
      if person_problem(people, none, added) is not none { return none }
      edits.add_person(entered, added)
    }
    :change(pick, name, parent, born) => {
      id = pick % count
      if id == 0 or outline.household(people, id).has(parent % count) { return none }
      changed = Person {
        ..person("P{name}", parent: parent % count, born: born.map(it => 1900 + it)),
        death: people.people[id].death,
      }

      if person_problem(people, id, changed) is not none { return none }
      edits.change_person(entered, id, changed)
    }
    :die(pick, year, left_to) => {
      id = pick % count
      death = Death {
        date: day(1900 + year),
        method: :by_branch,
        left_to: left_to.map(it => Size(it % count)),
      }

      if death_problem(entered, id, Person { ..people.people[id], death }) is not none {
        return none
      }

      edits.set_death(entered, id, death)
    }
    :bequeath(pick, to, size, basis) => {
      id = pick % count
      var death = people.people[id].death else Death { date: day(1910), method: :by_branch }
      death.bequests.push(Bequest { ..bequest(to % count, "1/{size + 1}"), basis })
      if death_problem(entered, id, Person { ..people.people[id], death }) is not none {
        return none
      }

      edits.set_death(entered, id, death)
    }
    :remove(pick) => {
      if edits.why_needed(entered, pick % count) is not none { return none }
      edits.remove_person(entered, pick % count)
    }
  }
}

test "whatever the forms allow can be downloaded and opened again" (made: List<Edit>) {
  var entered = edits.start("X", "First")
  for edit_made in made {
    entered = through_form(entered, edit_made) else continue
    expect json.try_decode<Ranch>(json.encode(entered)) == entered
    expect ranch_problem(entered) is none
    expect files.read(json.encode(entered)) == entered
  }
}

test "dates are compared across a parent who has none" {
  line = Family { people: [person("Al", born: 1950), person("Bo", parent: 0)] }
  too_early = "Cy has to be born after their ancestor, Al."
  expect person_problem(line, none, person("Cy", parent: 1, born: 1940)) == too_early
  expect person_problem(line, none, person("Cy", parent: 1, born: 1951)) is none
  expect problem_with(line.people + [person("Cy", parent: 1, born: 1950)]) == too_early

  // The mistake is found from above too, and when the one who has no date is moved.
  apart = Family {
    people: [person("Al", born: 1950), person("Bo"), person("Cy", parent: 1, born: 1940)],
  }

  expect person_problem(apart, 1, person("Bo", parent: 0)) == too_early
  joined = Family { people: line.people + [person("Cy", parent: 1, born: 1990)] }
  expect person_problem(joined, 0, person("Al", born: 1995)) == too_early
}

test "nobody dies before their parent is born, even with no date of birth" {
  expect problem_with([person("Al", born: 1950), person("Bo", parent: 0, died: 1940)])
    == "Bo can’t have died before their parent, Al, was born."
  expect problem_with([person("Al", born: 1950), person("Bo", parent: 0, died: 1951)]) is none
}

test "someone with no date of birth waits for the last born of their ancestors, who is named" {
  // Only a ranch that's already saved can have Al born before his mother.
  line = ranch_of([
    person("Owner"),
    person("Ida", born: 1970),
    person("Al", parent: 1, born: 1960),
    person("Cy", parent: 2),
    person("Eve", spouse_of: 2),
    person("Stepchild", parent: 4),
  ])

  unborn = "Cy wasn’t born yet on that date. "
    + "Cy has no date of birth, and their ancestor, Ida, was born on June 1, 1970."
  expect transfer_problem(line, none, gift(1965, 0, 3, "1/4")) == unborn
  expect transfer_problem(line, none, gift(1970, 3, 0, "1/4")) == unborn
  expect transfer_problem(line, none, gift(1971, 0, 3, "1/4")) is none
  expect transfer_problem(line, none, gift(1965, 0, 2, "1/4")) is none
  expect transfer_problem(line, none, gift(1900, 0, 5, "1/4")) is none
}
