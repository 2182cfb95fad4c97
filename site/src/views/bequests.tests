// Wills with several bequests, from the form through to every tab.
import test_tabs { BrowserTab, css }
import ../rules/family { Person }
import ../rules/helpers { gift, person }
import ./reading {
  add_bequest, begin_death, choose, open_copy, open_family, outline_shares, portion_field,
}

with test_tabs

const household: List<Person> = [
  person("Ida"),
  Person { name: "Walt", tie: :spouse_of(0) },
  person("Al", parent: 0),
  person("Bo", parent: 0),
]

fn asks(tab: BrowserTab) -> List<Text> {
  tab.click("For the lawyer")
  asked = tab.texts(css(".questions strong"))
  tab.click("Family")
  asked
}

fn change_will(tab: BrowserTab) {
  choose(tab, "Ida")
  tab.click("Change the estate")
}

fn open_thirds(first: Int = 0) -> BrowserTab {
  tab = open_family(household)
  begin_death(tab, "Ida", "2000-06-01")
  thirds = [("Walt", "1/3"), ("Bo", "33 1/3%")]
  for (to, amount) in [thirds[first], thirds[1 - first]] { add_bequest(tab, to, amount) }
  tab.click("Save")
  tab
}

test "two thirds go by bequest, in either order, and the sons share the rest" {
  tab = open_thirds(first: each(0, 1))
  expect outline_shares(tab) == "Walt 1/3, Al 1/6, Bo 1/2"
  choose(tab, "Bo")
  expect tab.texts(css(".account strong")) == ["Bequest from Ida", "From the rest of Ida’s estate"]
  expect tab.texts(css(".account .change")) == ["+1/3", "+1/6"]
  expect tab.texts(css(".working .share")) == ["1", "1/3", "1", "1/3", "1/2"]
  expect tab.texts(css(".balance")) == ["That made 1/2."]
  expect asks(tab).is_empty()
}

test "a will is shown in every tab, from the day of the death" {
  will: List<Text> = [
    "Bequest to Walt: 1/3 of the estate. Walt took it.",
    "Bequest to Bo: 1/3 of the estate. Bo took it.",
    "The rest: 1/3 of the estate. To Ida’s descendants, by branch.",
  ]
  tab = open_thirds()
  expect tab.texts(css(".shown .band b")) == ["1/3", "1/6", "1/2"]
  change_will(tab)
  expect tab.texts(css(".preview .will")) == will
  expect tab.texts(css(".preview li")) == ["Walt +1/3", "Al +1/6", "Bo +1/2"]
  tab.click("Cancel")
  for section in ["History", "For the lawyer"] {
    tab.click(section)
    expect tab.texts(css(".will")) == will
  }

  tab.click("Family")
  tab.type("Day to show", "2000-05-31")
  expect outline_shares(tab) == "Ida 1"
}

test "someone who has a bequest can't be removed, and a downloaded copy has the same will" {
  tab = open_thirds()
  choose(tab, "Walt")
  tab.click("Edit")
  tab.click("Remove")
  expect tab.is_visible("To remove Walt, first take Ida’s bequest to them out of the will.")
  tab.click("Cancel")
  tab.click("Download")

  change_will(tab)
  tab.click("Take out bequest 1")
  expect tab.texts(css(".preview li")) == ["Al +1/3", "Bo +2/3"]
  tab.click("Save")
  expect outline_shares(tab) == "Al 1/3, Bo 2/3"

  open_copy(tab, tab.downloads()[0].body)
  tab.click("Replace")
  expect outline_shares(tab) == "Walt 1/3, Al 1/6, Bo 1/2"
  change_will(tab)
  expect [1, 2].map(row => tab.value(portion_field(row))) == ["1/3", "1/3"]
}

test "the estate is what the last day's gift left, and the form refuses too much or a second bequest" {
  tab = open_family(household, [gift(2000, 0, 2, "1/4")])
  begin_death(tab, "Ida", "2000-06-01")
  add_bequest(tab, "Walt", "1/2")
  tab.click("Save")
  expect outline_shares(tab) == "Walt 3/8, Al 7/16, Bo 3/16"

  change_will(tab)
  add_bequest(tab, "Bo", "2/3")
  tab.click("Save")
  expect tab.is_visible("Ida’s bequests total 7/6, which is more than the whole estate.")
  tab.click("Take out bequest 2")
  add_bequest(tab, "Walt", "1/10")
  tab.click("Save")
  expect tab.is_visible("Ida can’t leave two bequests to Walt.")
  tab.click("Cancel")
  expect outline_shares(tab) == "Walt 3/8, Al 7/16, Bo 3/16"
}

test "a new bequest starts blank, isn't offered to the deceased, and has to be filled in" {
  tab = open_family(household)
  begin_death(tab, "Ida", "2000-06-01")
  tab.click("Add a bequest")
  expect not tab.is_checked("Only if they survive")
  expect tab.texts(css(".bequest option")) == ["Choose someone", "Walt", "Al", "Bo"]
  tab.click("Save")
  expect tab.is_visible("Choose who bequest 1 is to, or take it out.")
  tab.type("Bequest 1 to", "Al")
  expect tab.is_visible("Write bequest 1 as a portion of one whole, such as 1/8, 33 1/3% or all.")
}
