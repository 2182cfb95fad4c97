import test_tabs { BrowserTab, css }
import ./reading { open_page }

with test_tabs

fn open_majority() -> BrowserTab {
  tab = open_page()
  tab.click("Majority")
  tab
}

fn way(tab: BrowserTab, list: Str, row: Int) -> Text {
  tab.texts(css("[aria-label='{list}'] li:nth-child({row}) :is(.tag, .share, .caveat)")).join(", ")
}

test "the ways to a majority leave out the unresolved share, and say which depend on the method" {
  // Joe's branch with Frank's unresolved 7/60 would make 31/60.
  tab = open_majority()
  expect tab.count(css("[aria-label='Whole branches'] li")) == 2
  expect way(tab, "Whole branches", 1)
    == "Joe’s branch, Rosa’s branch, No majority if divided all by generation, 3/5"
  expect way(tab, "Whole branches", 2) == "Joe’s branch, Tony’s branch, 3/5"
  expect way(tab, "The fewest people", 1)
    == "Elena, Carol, Sam, Nina, No majority if divided all by branch or all by generation, 23/45"
  expect tab.texts(css(".more")).size == 1
}

test "a group that's ticked is weighed in every reading" {
  tab = open_majority()
  tab.click("Joe’s branch")
  expect tab.texts(css(".summary")) == ["These 4 hold 2/5. That’s 1/10 short of half."]
  tab.click("Elena")
  expect tab.texts(css(".summary")) == ["These 5 hold 3/5. That’s a majority, 1/10 over half."]
  expect tab.texts(css(".readings .badge")) == [
    "As entered: 3/5, a majority",
    "All by branch: 3/5, a majority",
    "All by generation: 1/2, exactly half",
  ]

  tab.click("Carol")
  expect not tab.is_checked("Joe’s branch")
  tab.click("Ava")
  expect tab.texts(css(".summary"))
    == ["These 5 hold exactly half. That isn’t a majority, but nobody else can make one."]
  expect tab.texts(css(".slice:not(.faded) span")) == ["Sam", "Nina", "Owen", "Elena", "Ava"]
}

test "with nobody ticked, there's an invitation in place of the verdicts" {
  invitation = "Tick people or branches below, to weigh them by each method."
  tab = open_majority()
  expect tab.texts(css(".readings > *")) == [invitation]
  tab.click("Elena")
  expect tab.texts(css(".readings .badge"))[0] == "As entered: 1/5, no majority"
  tab.click("Clear")
  expect tab.texts(css(".readings > *")) == [invitation]
}

test "Try ticks just that group, and Clear unticks it" {
  tab = open_majority()
  tab.click("Elena")
  tab.click(css("[aria-label='Whole branches'] li:nth-child(2) button"))
  expect tab.texts(css(".summary")) == ["These 9 hold 3/5. That’s a majority, 1/10 over half."]
  tab.click("Clear")
  expect not tab.is_checked("Mark")
}

test "someone who was ticked stops counting once they've died" {
  tab = open_majority()
  tab.type("Day to show", "2000-01-01")
  tab.press("enter")
  tab.click("Joe")
  tab.click("Frank’s branch")
  expect tab.texts(css(".summary")) == ["These 2 hold 31/60. That’s a majority, 1/60 over half."]
  tab.type("Day to show", "2010-01-01")
  tab.press("enter")
  expect tab.texts(css(".summary")) == ["Joe holds 2/5. That’s 1/10 short of half."]
}
