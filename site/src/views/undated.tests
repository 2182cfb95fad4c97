// How the page treats someone with no date of birth, before their ancestors were born.
import test_tabs { css }
import ../rules/family { Person }
import ../rules/helpers { dated, dated_gift, person }
import ../rules/ranch { Transfer }
import ./driving { begin_gift, choose, open_family }
import ./reading { outline_shares, read_questions }

with test_tabs

const people: List<Person> = [
  dated("Ida", "1920-01-01"),
  dated("Al", "1960-01-01", parent: 0),
  person("Cy", parent: 1),
  person("Eve", spouse_of: 1),
]

const cy_is_unborn = "Cy wasn’t born yet on that date. "
  + "Cy has no date of birth, and their parent, Al, was born on January 1, 1960."

test "a gift is refused until the day after the receiver's parent was born" {
  tab = open_family(people)
  begin_gift(tab, "Ida", "Cy", "1950-01-01", "1/4")
  for date in ["1950-01-01", "1960-01-01"] {
    tab.type("Date", date)
    tab.click("Save")
    expect tab.texts(css("dialog .alert")) == [cy_is_unborn]
  }

  tab.type("Date", "1960-01-02")
  tab.click("Save")
  expect outline_shares(tab) == "Ida 3/4, Cy 1/4"
}

test "a file with such a gift opens, and the gift is kept but isn't counted" {
  tab = open_family(people, [dated_gift("1950-01-01", 0, 2, "1/4")])
  expect outline_shares(tab) == "Ida 1"
  tab.click("History")
  expect tab.texts(css(".report > p > *")) == ["Ida gave 1/4 of the ranch to Cy", "not counted"]
  expect tab.is_visible(cy_is_unborn)
}

test "a spouse doesn't wait for their partner to be born" {
  tab = open_family(people, [dated_gift("1950-01-01", 0, 3, "1/4")])
  expect outline_shares(tab) == "Ida 3/4, Eve 1/4"
}

test "an estate that's left to someone before their grandparent was born is unresolved" {
  tab = open_family([
    dated("Ida", "1900-01-01", died: "1950-01-01", left_to: 4),
    dated("Al", "1930-01-01", parent: 0),
    dated("Bea", "1960-01-01", parent: 1),
    person("Jo", parent: 2),
    person("Cy", parent: 3),
  ])
  why = "It was left to Cy, but nobody in that line was living. "
    + "Cy has no date of birth, and their ancestor, Bea, was born on January 1, 1960."
  expect tab.texts(css(".summary")) == ["Today, the whole ranch is unresolved."]
  expect tab.texts(css(".account .detail")) == [why]
  expect read_questions(tab)
    == ["Who takes Ida’s share?", "{why} So the whole ranch has been unresolved since 1950."]

  choose(tab, "Bea")
  tab.click("Edit")
  tab.type("Born", "")
  tab.click("Save")
  expect outline_shares(tab) == "Cy 1"
}

test "the outline dims someone until they count as born, and the form's hint says when that is" {
  tab = open_family(people)
  tab.type("Day to show", "1960-01-01")
  expect tab.texts(css(".member.absent .name")) == ["Cy"]
  tab.type("Day to show", "1960-01-02")
  expect tab.count(css(".member.absent")) == 0
  tab.click("Add someone")
  expect tab.has_text(css("dialog"), "the day after the latest date of birth among their ancestors")
}
