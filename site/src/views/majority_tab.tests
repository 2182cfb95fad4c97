import json
import test_tabs { BrowserTab, css }
import ../rules/compare { undoing_by_trial }
import ../rules/family { Person }
import ../rules/helpers { dated, day, gift, person }
import ../rules/history
import ../rules/random_ranch { random_ranch }
import ../rules/ranch { Transfer }
import ./driving { open_family, open_page }

with test_tabs

fn open_majority() -> BrowserTab {
  tab = open_page()
  tab.click("Majority")
  tab
}

fn way(tab: BrowserTab, list: Str, row: Int) -> Text {
  tab.texts(css("[aria-label='{list}'] li:nth-child({row}) :is(.tag, .share, .caveat)")).join(", ")
}

test "the ways to a majority leave out the unresolved share, and say which depend on the method" {
  // Joe's branch with Frank's unresolved 7/60 would make 31/60.
  tab = open_majority()
  expect tab.count(css("[aria-label='Whole branches'] li")) == 2
  expect way(tab, "Whole branches", 1)
    == "Joe’s branch, Rosa’s branch, No majority if divided all by generation, 3/5"
  expect way(tab, "Whole branches", 2) == "Joe’s branch, Tony’s branch, 3/5"
  expect way(tab, "The fewest people", 1)
    == "Elena, Carol, Sam, Nina, No majority if divided all by branch or all by generation, 23/45"
  expect tab.texts(css(".more")).size == 1
}

test "a group that's ticked is weighed in every reading" {
  tab = open_majority()
  tab.click("Joe’s branch")
  expect tab.texts(css(".summary")) == ["These 4 hold 2/5. That’s 1/10 short of half."]
  tab.click("Elena")
  expect tab.texts(css(".summary")) == ["These 5 hold 3/5. That’s a majority, 1/10 over half."]
  expect tab.texts(css(".readings .badge")) == [
    "As entered: 3/5, a majority",
    "All by branch: 3/5, a majority",
    "All by generation: 1/2, exactly half",
  ]

  tab.click("Carol")
  expect not tab.is_checked("Joe’s branch")
  tab.click("Ava")
  expect tab.texts(css(".summary"))
    == ["These 5 hold exactly half. That isn’t a majority, but nobody else can make one."]
  expect tab.texts(css(".slice:not(.faded) span")) == ["Sam", "Nina", "Owen", "Elena", "Ava"]
}

test "with nobody ticked, there's an invitation in place of the verdicts" {
  invitation = "Tick people or branches below, to weigh them by each method."
  tab = open_majority()
  expect tab.texts(css(".readings > *")) == [invitation]
  tab.click("Elena")
  expect tab.texts(css(".readings .badge"))[0] == "As entered: 1/5, no majority"
  tab.click("Clear")
  expect tab.texts(css(".readings > *")) == [invitation]
}

test "Try ticks just that group, and Clear unticks it" {
  tab = open_majority()
  tab.click("Elena")
  tab.click(css("[aria-label='Whole branches'] li:nth-child(2) button"))
  expect tab.texts(css(".summary")) == ["These 9 hold 3/5. That’s a majority, 1/10 over half."]
  tab.click("Clear")
  expect not tab.is_checked("Mark")
}

test "someone who was ticked stops counting once they've died" {
  tab = open_majority()
  tab.type("Day to show", "2000-01-01")
  tab.press("enter")
  tab.click("Joe")
  tab.click("Frank’s branch")
  expect tab.texts(css(".summary")) == ["These 2 hold 31/60. That’s a majority, 1/60 over half."]
  tab.type("Day to show", "2010-01-01")
  tab.press("enter")
  expect tab.texts(css(".summary")) == ["Joe holds 2/5. That’s 1/10 short of half."]
}

test "with the whole ranch unresolved, there's nobody to tick and no way to a majority" {
  tab = open_family([person("Ida", died: 2000), dated("Al", parent: 0, died: "1999-01-01")])
  expect tab.texts(css(".summary")) == ["Today, the whole ranch is unresolved."]
  tab.click("Majority")
  expect tab.is_visible("Nobody living holds a share on this date.")
  no_way = "Nobody can make a majority while half or more of the ranch is unresolved."
  expect tab.texts(css(".coalitions p")) == [no_way, no_way]
}

// Al's and Bo's grandchildren each come one from one late child, and three from another.
fn open_cousins(more: [Person] = [], gifts: List<Transfer> = []) -> BrowserTab {
  var people: List<Person> = [
    person("Ida", died: 1950),
    person("Al", parent: 0, died: 2000),
    person("Bo", parent: 0, died: 2001),
  ]
  for (parent, names) in [(1, "Eve"), (1, "Fay Gus Hal"), (2, "Kit"), (2, "Lee Max Ned")] {
    id = people.size
    people.push(person("Child {id}", parent: parent, died: 1990))
    for name in names.split(' ') { people.push(person(name, parent: id)) }
  }

  tab = open_family(people + more, gifts)
  tab.click("Majority")
  tab
}

fn undoing(estates: Str) -> Text {
  "Changing the method of {estates} estate alone would lose the majority."
}

test "a ticked majority is told of each estate whose method alone could undo it" {
  tab = open_cousins()
  for name in ["Eve", "Fay", "Lee", "Max"] { tab.click(name) }
  expect tab.count(css(".tally .undoing")) == 0
  tab.click("Ned")
  expect tab.texts(css(".readings .badge")) == [
    "As entered: 7/12, a majority",
    "All by branch: 7/12, a majority",
    "All by generation: 5/8, a majority",
  ]
  expect tab.texts(css(".tally .undoing")) == [undoing("Al’s")]
  tab.click("Gus")
  expect tab.count(css(".tally .undoing")) == 0
}

test "so is each way to a majority, in the notes too" {
  // Eve and Kit hold 1/4 each, and either would hold 1/8 by generation. Fay would go from 1/12 to
  // 1/8.
  tab = open_cousins()
  expect way(tab, "The fewest people", 1).starts_with("Eve, Kit, Fay, ")
  expect tab.texts(css("[aria-label='The fewest people'] li:nth-child(1) .undoing"))
    == [undoing("Al’s or Bo’s")]
  expect tab.count(css("[aria-label='Whole branches'] .undoing")) == 0

  // By generation, Amélia's estate would leave Rosa's branch 1/10 in place of 1/5.
  tab.click("More")
  tab.click("Load the example")
  tab.click("Replace")
  for section in ["Majority", "For the lawyer"] {
    tab.click(section)
    expect tab.texts(css("[aria-label*='ranches'] li:has(.undoing) :is(.tag, .undoing)"))
      == ["Joe’s branch", "Rosa’s branch", undoing("Amélia’s")]
  }
}

test "a ticked branch includes someone who'd only hold a share if one estate changed" {
  // Kit gives Fay his share. She only has 3/8 for her son if Al's estate changes and Bo's doesn't.
  (fay, kit, son) = (6, 10, 15)
  gifts = [gift(2010, kit, fay, "all", basis: :holding), gift(2011, fay, son, "3/8")]
  tab = open_cousins(more: [person("Zed", parent: fay)], gifts: gifts)
  tab.click("Al’s branch")
  expect tab.is_checked("Zed") and tab.count(css(".tally .undoing")) == 0
  tab.click("Zed")
  expect tab.texts(css(".tally .undoing")) == [undoing("Al’s")]
}

test "on random ranches, each way names just the estates that trying every one finds" {
  set_time_limit(2m)
  tab = open_majority()
  ranches = List
    .filled_by(60, seed => random_ranch(u64(seed), has_wills: seed % 2 == 0))
    .filter(it => not compare.forks(it.family, history.replay(it), day(99)).is_empty())

  var warned = 0
  for entered in ranches {
    tab.store(:unsent, "ranch", json.encode(entered))
    for number in 1..=tab.count(css("[aria-label='The fewest people'] li")) {
      row = "[aria-label='The fewest people'] li:nth-child({number})"
      people = tab.texts(css("{row} .tag")).filter_map(name => entered.family.find(name))
      named = tab.texts(css("{row} .undoing"))
        .join("")
        .words()
        .list()
        .filter_map(word => entered.family.find(word.cut_text("’").0))
      expect named == undoing_by_trial(entered, people, day(99))
      warned += named.size
    }
  }

  expect warned >= 10
}
