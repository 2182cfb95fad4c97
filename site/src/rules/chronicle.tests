import ./family { Person }
import ./helpers { bequest, bequest_of_ranch, gift, person, ranch_of }
import ./ranch { Transfer }

fn report_on(people: List<Person>, deceased: Id = 0, transfers: List<Transfer> = []) -> Report {
  entered = ranch_of(people, transfers)
  report(entered.family, step_of(entered, :death(deceased)))
}

test "a will's report says who took each bequest or why it lapsed, and then gives the rest" {
  made = [
    bequest(1, "1/4", only_if_survives: true),
    bequest(2, "1/5"),
    bequest(5, "1/10", only_if_survives: true),
    bequest(7, "1/10"),
    bequest(8, "1/10"),
    bequest(9, "1/10"),
  ]
  found = report_on([
    person("Ida", died: 2000, bequests: made),
    person("Walt"),
    person("Bo", parent: 0, died: 1990),
    person("Cy", parent: 2),
    person("Dee", parent: 2),
    person("Jo", died: 2000),
    person("Jo's child", parent: 5),
    person("Kit", died: 1990),
    person("Liv", born: 2001),
    person("Max", parent: 8),
  ])
  expect found.status == :settled and found.detail == ""
  expect found.will == [
    "Bequest to Walt, only if they survive: 1/4 of the estate. Walt took it.",
    "Bequest to Bo: 1/5 of the estate. Bo had already died, so it went to Cy and Dee, by branch.",
    "Bequest to Jo, only if they survive: 1/10 of the estate. It lapsed. Jo didn’t survive Ida.",
    "Bequest to Kit: 1/10 of the estate. It lapsed. Kit didn’t survive Ida, and had no descendant who did.",
    "Bequest to Liv: 1/10 of the estate. It lapsed. Liv wasn’t born yet.",
    "Bequest to Max: 1/10 of the estate. It lapsed. Max wasn’t born yet. Max has no date of birth, and their parent, Liv, was born on June 1, 2001.",
    "The rest: 11/20 of the estate. To Ida’s descendants, by branch.",
  ]
}

test "an estate with no heir is unresolved as far as the bequests leave a rest" {
  (portion, died, status, rest) = each(
    ("all", 2010, Status.settled, "The rest: nothing."),
    (
      "3/4",
      2010,
      Status.partly_unresolved,
      "The rest: 1/4 of the estate, unresolved. Ida left no living descendants.",
    ),
    (
      "3/4",
      1990,
      Status.unresolved,
      "The rest: the whole estate, unresolved. Ida left no living descendants.",
    ),
  )
  found = report_on([
    person("Ida", died: 2000, bequests: [bequest(1, portion)]),
    person("Jo", died: died),
  ])
  expect found.status == status and found.will.last() == rest
}

test "the bequests of someone who held nothing are still listed" {
  found =
    report_on([person("Ida"), person("Jo", died: 2000, bequests: [bequest(0, "1/2")])], deceased: 1)
  expect found.will == ["Bequest to Ida: 1/2 of the estate. There was nothing to take."]
}

test "a saved will that leaves too much says why its bequests lapsed" {
  made = [bequest(1, "1/2"), bequest(2, "2/3")]
  found = report_on([person("Ida", died: 2000, bequests: made), person("Jo"), person("Kit")])
  expect found.will[0]
    == "Bequest to Jo: 1/2 of the estate. It lapsed. The bequests total more than the whole estate."
}

test "each bequest is as it was written, and one of the estate that's taken says what it came to" {
  made = [
    bequest_of_ranch(1, "1/10"),
    bequest(2, "1/3"),
    bequest(4, "1/5"),
    bequest_of_ranch(5, "1/8"),
  ]
  people = [
    person("Ida", died: 2000, bequests: made),
    person("Walt"),
    person("Bo", parent: 0, died: 1990),
    person("Cy", parent: 2),
    person("Jo", died: 1990),
    person("Liv", born: 2001),
  ]

  expect report_on(people, transfers: [gift(1995, 0, 3, "1/4")]).will == [
    "Bequest to Walt: 1/10 of the ranch. Walt took it.",
    "Bequest to Bo: 1/3 of the estate, which came to 1/4 of the ranch. Bo had already died, so it went to Cy, by branch.",
    "Bequest to Jo: 1/5 of the estate. It lapsed. Jo didn’t survive Ida, and had no descendant who did.",
    "Bequest to Liv: 1/8 of the ranch. It lapsed. Liv wasn’t born yet.",
    "The rest: 8/15 of the estate. To Ida’s descendants, by branch.",
  ]
  expect report_on(people).will[..2] == [
    "Bequest to Walt: 1/10 of the ranch. Walt took it.",
    "Bequest to Bo: 1/3 of the estate. Bo had already died, so it went to Cy, by branch.",
  ]
}
