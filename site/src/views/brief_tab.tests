import test_tabs { css }
import ../rules/helpers { bequest, dated, dated_gift, person }
import ./driving { begin_death, begin_gift, open_family, open_page }
import ./reading { outline_shares, read_asks, read_questions }

with test_tabs

test "the notes have the open questions, the events and each owner's account" {
  tab = open_page()
  tab.click("For the lawyer")
  expect tab.texts(css(".questions strong")) == [
    "Who takes Frank’s share?",
    "Does Amélia’s estate divide by branch, or equally within a generation?",
    "Does Joe’s estate divide by branch, or equally within a generation?",
  ]
  expect tab.is_visible(
    "Frank left no living descendants. So 7/60 of the ranch has been unresolved since 2009."
  )
  expect tab.texts(css("section > .relatives > li > ul > li > span")) == [
    "Amélia spouse 1903–1981",
    "Joe 1925–2014",
    "Rosa 1927–1979",
    "Tony 1930–1977",
    "Frank 1933–2009",
  ]
  expect tab.count(css(".event")) == 12
  expect tab.texts(css(".owner h4 .share")).join(" ")
    == "2/15 4/45 4/45 4/45 1/5 1/15 1/30 1/30 1/30 1/30 1/12"
}

test "the notes stop at the day that's showing" {
  tab = open_page()
  tab.click("Feb 19, 1974: Manuel died")
  tab.click("For the lawyer")
  expect tab.is_visible("Nothing that’s been entered raises a particular question.")
  expect tab.count(css(".event")) == 2
  expect tab.texts(css(".owner h4 > *")) == ["Amélia", "4/5", "Joe", "1/5"]
}

test "the notes say when a column of shares leaves out a gift" {
  // By generation Elena inherits only 1/10, so that column can't count this.
  tab = open_page()
  begin_gift(tab, "Elena", "Carol", "2000-01-01", "3/20")
  tab.click("Save")
  tab.click("For the lawyer")
  expect tab.texts(css(".left-out")) == [
    "All by generation doesn’t count this: Elena gave 3/20 of the ranch to Carol. Elena held only 1/10 of the ranch on that date.",
  ]
}

test "the notes ask whether a death is missing from an owner's 110th birthday, until it's recorded" {
  tab = open_family([
    person("Ida", died: 1930),
    dated("Al", "1882-01-01", parent: 0),
    person("Bo", parent: 0),
  ])
  expect outline_shares(tab) == "Al 1/2, Bo 1/2"
  expect read_questions(tab) == [
    "Is Al’s death missing?",
    "Al was born on January 1, 1882, and is counted as a living owner at 145.",
  ]

  tab.type("Day to show", "1992-01-01")
  expect read_questions(tab) is [_, why] and why.ends_with(" at 110.")
  tab.type("Day to show", "1991-12-31")
  expect read_questions(tab).is_empty()

  tab.click("Today")
  begin_death(tab, "Al", "1960-01-01")
  tab.click("Save")
  expect read_questions(tab) is ["Who takes Al’s share?", _]
}

test "the notes ask about the people first, and then about each event in turn" {
  tab = open_family(
    [
      person("Ida", died: 2000, bequests: [bequest(1, "1/4")]),
      dated("Walt", spouse_of: 0, died: "1995-01-01"),
      person("Vic", spouse_of: 0),
      dated("Al", "1900-01-01", parent: 0),
      person("Bo", parent: 0, died: 2000),
      dated("Cy", "2000-09-01", parent: 0),
      dated("Dee", "2005-01-01", parent: 0),
    ],
    [dated_gift("1990-01-01", 3, 4, "1/8")],
  )
  expect outline_shares(tab) == "Al 1"
  expect read_asks(tab) == [
    "Are the dates right for Dee and Ida?",
    "Is Al’s death missing?",
    "Are Al, Bo, Cy and Dee Walt’s children?",
    "What really changed hands in 1990?",
    "What becomes of Ida’s bequest to Walt?",
    "Did Vic have a claim on Ida’s estate?",
    "Did Bo survive Ida?",
    "Should Cy share in Ida’s estate?",
  ]
}
