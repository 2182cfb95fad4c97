// Wills with several bequests, from the form through to every tab.
import test_tabs { BrowserTab, css }
import ../rules/family { Person }
import ../rules/helpers { dated, gift, person }
import ./driving {
  add_bequest, begin_death, begin_gift, change_estate, choose, open_copy, open_page, portion_field,
}
import ./reading { outline_shares, read_asks, read_questions }
import ./wills { begin_half_to_late_son, begin_will, household }

with test_tabs

fn open_thirds(first: Int = 0) -> BrowserTab {
  tab = begin_will()
  thirds = [("Walt", "1/3"), ("Bo", "33 1/3%")]
  for (to, amount) in [thirds[first], thirds[1 - first]] { add_bequest(tab, to, amount) }
  tab.click("Save")
  tab
}

test "two thirds go by bequest, in either order, and the sons share the rest" {
  tab = open_thirds(first: each(0, 1))
  expect outline_shares(tab) == "Walt 1/3, Al 1/6, Bo 1/2"
  choose(tab, "Bo")
  expect tab.texts(css(".account strong")) == ["Bequest from Ida", "From the rest of Ida’s estate"]
  expect tab.texts(css(".account .change")) == ["+1/3", "+1/6"]
  expect tab.texts(css(".working .share")) == ["1", "1/3", "1", "1/3", "1/2"]
  expect tab.texts(css(".balance")) == ["That made 1/2."]
  expect read_asks(tab).is_empty()
}

test "a will is shown in every tab, from the day of the death" {
  will: List<Text> = [
    "Bequest to Walt: 1/3 of the estate. Walt took it.",
    "Bequest to Bo: 1/3 of the estate. Bo took it.",
    "The rest: 1/3 of the estate. To Ida’s descendants, by branch.",
  ]
  tab = open_thirds()
  expect tab.texts(css(".shown .band b")) == ["1/3", "1/6", "1/2"]
  change_estate(tab, "Ida")
  expect tab.texts(css(".preview .will")) == will
  expect tab.texts(css(".preview li")) == ["Walt +1/3", "Al +1/6", "Bo +1/2"]
  tab.click("Cancel")
  for section in ["History", "For the lawyer"] {
    tab.click(section)
    expect tab.texts(css(".will")) == will
  }

  tab.click("Family")
  tab.type("Day to show", "2000-05-31")
  expect outline_shares(tab) == "Ida 1"
}

test "someone who has a bequest can't be removed, and a downloaded copy has the same will" {
  tab = open_thirds()
  choose(tab, "Walt")
  tab.click("Edit")
  tab.click("Remove")
  expect tab.is_visible("To remove Walt, first take Ida’s bequest to them out of the will.")
  tab.click("Cancel")
  tab.click("Download")

  change_estate(tab, "Ida")
  tab.click("Take out bequest 1")
  expect tab.texts(css(".preview li")) == ["Al +1/3", "Bo +2/3"]
  tab.click("Save")
  expect outline_shares(tab) == "Al 1/3, Bo 2/3"

  open_copy(tab, tab.downloads()[0].body)
  tab.click("Replace")
  expect outline_shares(tab) == "Walt 1/3, Al 1/6, Bo 1/2"
  change_estate(tab, "Ida")
  expect [1, 2].map(row => tab.value(portion_field(row))) == ["1/3", "1/3"]
}

test "the estate is what the last day's gift left, and the form refuses too much or a second bequest" {
  tab = begin_will(household, [gift(2000, 0, 2, "1/4")])
  add_bequest(tab, "Walt", "1/2")
  tab.click("Save")
  expect outline_shares(tab) == "Walt 3/8, Al 7/16, Bo 3/16"

  change_estate(tab, "Ida")
  add_bequest(tab, "Bo", "2/3")
  tab.click("Save")
  expect tab.is_visible("Ida’s bequests total 7/6, which is more than the whole estate.")
  tab.click("Take out bequest 2")
  add_bequest(tab, "Walt", "1/10")
  tab.click("Save")
  expect tab.is_visible("Ida can’t leave two bequests to Walt.")
  tab.click("Cancel")
  expect outline_shares(tab) == "Walt 3/8, Al 7/16, Bo 3/16"
}

test "a new bequest starts blank, isn't offered to the deceased, and has to be filled in" {
  tab = begin_will()
  tab.click("Add a bequest")
  expect tab.is_focused(css(".bequest")) and not tab.is_checked("Only if they survive")
  expect tab.texts(css("[aria-label='Bequest 1 to'] option"))
    == ["Choose someone", "Walt", "Al", "Bo"]
  tab.click("Save")
  expect tab.is_visible("Choose who bequest 1 is to, or take it out.")
  tab.type("Bequest 1 to", "Al")
  expect tab.is_visible("Write bequest 1 as a portion of one whole, such as 1/8, 33 1/3% or all.")
  tab.click("Take out bequest 1")
  expect tab.is_focused("Add a bequest") and tab.is_visible("The estate goes to")
}

fn by_generation(tab: BrowserTab) -> Text {
  tab.texts(css(".holdings tbody tr > :nth-child(4) .share")).join(" ")
}

test "a bequest passes down by the estate's method, and Compare picks that out" {
  tab = begin_half_to_late_son()
  tab.click("Save")
  expect outline_shares(tab) == "Walt 1/2, Cy 1/6, Eve 1/12, Fay 1/12, Hal 1/6"
  expect read_asks(tab) == ["Does Ida’s estate divide by branch, or equally within a generation?"]
  tab.click("Compare")
  expect by_generation(tab) == "1/2 1/6 1/9 1/9 1/9"
  expect tab.texts(css(".option[aria-pressed=true] .share")) == ["1/12", "1/12", "1/6"]
  tab.click(css("[aria-label='Ida’s estate'] [aria-pressed=false]"))
  tab.click("Family")
  expect outline_shares(tab) == "Walt 1/2, Cy 1/6, Eve 1/9, Fay 1/9, Hal 1/9"
}

test "a bequest that's only if they survive lapses, by either method" {
  tab = begin_half_to_late_son()
  tab.click("Only if they survive")
  tab.click("Save")
  expect outline_shares(tab) == "Walt 1"
  expect read_questions(tab) == [
    "What becomes of Ida’s bequest to Bo?",
    "It was 1/2 of the estate, only if they survived. Bo didn’t survive Ida. So here it lapses, and joins the rest.",
  ]
  tab.click("Compare")
  expect by_generation(tab) == "1" and tab.count(css(".fork")) == 0
  change_estate(tab, "Ida")
  expect tab.is_checked("Only if they survive")
}

test "only the rest is unresolved, and nothing is if there's no rest" {
  tab = begin_will([person("Ida"), person("Jo"), person("Kit")])
  add_bequest(tab, "Jo", "1/2")
  add_bequest(tab, "Kit", "1/4")
  expect tab.texts(css(".preview .badge")) == ["partly unresolved"]
  tab.click("Save")
  expect tab.texts(css(".summary"))
    == ["Today, 2 owners hold 3/4 of the ranch, and 1/4 is unresolved."]
  expect tab.texts(css(".shown .band > *")).join(" ") == "Unresolved 1/4 Jo 1/2 Kit 1/4"
  expect read_questions(tab) == [
    "Who takes Ida’s share?",
    "The bequests leave 1/4 of the estate. Ida left no living descendants. So 1/4 of the ranch has been unresolved since 2000.",
  ]
  tab.click("Majority")
  tab.click("Jo")
  expect tab.texts(css(".readings .badge"))[0] == "As entered: 1/2, exactly half"
  expect tab.texts(css("[aria-label='The fewest people'] .tag")) == ["Jo", "Kit"]

  change_estate(tab, "Ida")
  tab.type(portion_field(2), "1/2")
  tab.click("Save")
  expect tab.texts(css(".summary")) == ["Today, 2 owners hold the whole ranch."]
  expect read_asks(tab).is_empty()

  begin_death(tab, "Kit", "2000-06-01")
  tab.click("Save")
  expect outline_shares(tab) == "Ida 1/2, Jo 1/2"
  expect read_asks(tab)
    == ["What becomes of Ida’s bequest to Kit?", "Who takes Ida’s share?", "Did Kit survive Ida?"]
  tab.click("Compare")
  expect tab.texts(css(".holdings .holder")) == ["Unresolved, from Ida", "Jo"]
}

test "a bequest to someone who's born soon afterward lapses, and both are asked about" {
  tab = begin_will(household + [dated("Liv", "2000-09-01", parent: 2)])
  add_bequest(tab, "Walt", "1/2")
  add_bequest(tab, "Liv", "1/4")
  tab.click("Save")
  expect outline_shares(tab) == "Walt 1/2, Al 1/4, Bo 1/4"
  expect read_asks(tab)
    == ["What becomes of Ida’s bequest to Liv?", "Should Liv share in Ida’s estate?"]
}

test "a smaller bequest leaves a later sale of it kept, but not counted" {
  tab = open_thirds()
  begin_gift(tab, "Walt", "Al", "2005-01-01", "1/3")
  tab.type("Kind", "Sale")
  tab.click("Save")
  expect outline_shares(tab) == "Al 1/2, Bo 1/2"
  change_estate(tab, "Ida")
  tab.type(portion_field(1), "1/4")
  tab.click("Save")
  expect outline_shares(tab) == "Walt 1/4, Al 5/24, Bo 13/24"
  tab.click("History")
  expect tab.texts(css(".events > li:last-child .report > p > *"))
    == ["Walt sold 1/3 of the ranch to Al", "not counted"]
}

fn file_with_will(will: [(Int, Int, Int)]) -> Text {
  bequests = will.map(((to, top, bottom)) => """
    \{"to": {to}, "portion": \{"numerator": "{top}", "denominator": "{bottom}"}}
    """)
  """
    \{"name": "X", "family": \{"people": [
      \{"name": "Ida",
       "death": \{"date": "2000-06-01", "method": "by_branch", "bequests": [{bequests.join(",")}]}},
      \{"name": "Al", "tie": \{"child_of": 0}}, \{"name": "Jo"}
    ]}}
    """
}

test "Open refuses a will that the form would, and one that names someone who isn't there" {
  mistake = "That file has a mistake in it."
  tab = open_page()
  for (file, why) in [
    (file_with_will([(0, 1, 2)]), "{mistake} Ida can’t leave a bequest to Ida."),
    (file_with_will([(2, 1, 2), (2, 1, 9)]), "{mistake} Ida can’t leave two bequests to Jo."),
    (
      file_with_will([(1, 1, 2), (2, 2, 3)]),
      "{mistake} Ida’s bequests total 7/6, which is more than the whole estate.",
    ),
    (file_with_will([(3, 1, 2)]), "That isn’t a ranch from this page, or it’s damaged."),
  ] {
    open_copy(tab, file)
    expect tab.is_visible("{why} Nothing was changed.") and tab.is_disabled("Undo")
  }
}

test "a saved will that leaves too much loads, and counts once it's mended" {
  tab = open_page()
  tab.store(:local, "ranch", file_with_will([(1, 1, 2), (2, 2, 3)]))
  expect tab.has_text(css(".mistake"), "total 7/6") and outline_shares(tab) == "Al 1"
  change_estate(tab, "Ida")
  tab.click("Take out bequest 1")
  tab.click("Save")
  expect tab.count(css(".mistake")) == 0 and outline_shares(tab) == "Al 1/3, Jo 2/3"
}
