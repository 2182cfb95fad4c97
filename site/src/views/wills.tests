// The family that the tests of wills start from.
import test_tabs { BrowserTab }
import ../rules/family { Person }
import ../rules/helpers { person }
import ../rules/ranch { Transfer }
import ./driving { add_bequest, begin_death, open_family }

pub const household: List<Person> = [
  person("Ida"),
  person("Walt", spouse_of: 0),
  person("Al", parent: 0),
  person("Bo", parent: 0),
]

// Ida is the first owner, and the rest of her household comes after her.
pub fn household_of(ida: Person) -> List<Person> { [ida].list() + household[1..] }

// Opens the family, and the form for Ida's death.
pub fn begin_will(people: List<Person> = household, gifts: List<Transfer> = []) -> BrowserTab {
  tab = open_family(people, gifts)
  begin_death(tab, "Ida", "2000-06-01")
  tab
}

// Bo died before Ida, and so did two of his three children.
pub fn begin_half_to_late_son(gifts: List<Transfer> = [], of: Str? = none) -> BrowserTab {
  people = household[..3].list() + [
    person("Bo", parent: 0, died: 1990),
    person("Cy", parent: 3),
    person("Dee", parent: 3, died: 1995),
    person("Eve", parent: 5),
    person("Fay", parent: 5),
    person("Gus", parent: 3, died: 1996),
    person("Hal", parent: 8),
  ]

  tab = begin_will(people, gifts)
  add_bequest(tab, "Bo", "1/2", of: of)
  tab.type("The rest goes to", "Walt")
  tab
}
