// Bequests of a portion of the whole ranch, from the form through to every tab.
import test_tabs { BrowserTab, css }
import ../rules/family { Person }
import ../rules/helpers { gift, person }
import ./reading {
  add_bequest, basis_field, begin_death, choose, open_copy, open_family, outline_shares,
  portion_field,
}

with test_tabs

const whole_ranch = "the whole ranch"

const household: List<Person> = [
  person("Ida"),
  Person { name: "Walt", tie: :spouse_of(0) },
  person("Al", parent: 0),
  person("Bo", parent: 0),
]

// Ida has given 1/4 of the ranch to the third person.
fn begin_will(people: List<Person> = household) -> BrowserTab {
  tab = open_family(people, [gift(1990, 0, 2, "1/4")])
  begin_death(tab, "Ida", "2000-06-01")
  tab
}

fn change_will(tab: BrowserTab) {
  tab.click("Family")
  choose(tab, "Ida")
  tab.click("Change the estate")
}

// Saves the will, and reads its lines in the preview, History and the notes.
fn expect_saved_as(tab: BrowserTab, lines: [Text]) {
  expect tab.texts(css(".preview .will")) == lines
  tab.click("Save")
  for section in ["History", "For the lawyer"] {
    tab.click(section)
    expect tab.texts(css(".will")) == lines
  }

  tab.click("Family")
}

test "a tenth of the ranch is saved, downloaded and opened, and can be changed to the estate" {
  tab = begin_will()
  add_bequest(tab, "Walt", "10%")
  expect tab.value(basis_field(1)) == "estate"
  tab.type(basis_field(1), whole_ranch)
  expect tab.value(portion_field(1)) == "10%"
  expect_saved_as(tab, [
    "Bequest to Walt: 1/10 of the ranch. Walt took it.",
    "The rest: 13/15 of the estate. To Ida’s descendants, by branch.",
  ])
  tab.reload()
  expect outline_shares(tab) == "Walt 1/10, Al 23/40, Bo 13/40"
  expect tab.texts(css(".shown .band b")) == ["1/10", "23/40", "13/40"]
  choose(tab, "Walt")
  expect tab.texts(css(".working .factor > *"))
    == ["1/10", "Ida left this much of the ranch to Walt."]
  tab.click("Download")

  change_will(tab)
  tab.type(basis_field(1), "the estate")
  expect tab.value(portion_field(1)) == "1/10"
  tab.click("Save")
  expect outline_shares(tab) == "Walt 3/40, Al 47/80, Bo 27/80"

  open_copy(tab, tab.downloads()[0].body)
  tab.click("Replace")
  expect outline_shares(tab) == "Walt 1/10, Al 23/40, Bo 13/40"
  change_will(tab)
  expect tab.value(basis_field(1)) == "ranch" and tab.value(portion_field(1)) == "1/10"
}

test "the form refuses a will that comes to more than was held, and takes one that just fits" {
  tab = begin_will()
  add_bequest(tab, "Walt", "3/5", of: whole_ranch)
  add_bequest(tab, "Bo", "1/3")
  tab.click("Save")
  expect tab.is_visible(
    "Ida’s bequests come to 17/20 of the ranch, but Ida held only 3/4 on that date."
  )
  expect tab.count(css(".preview")) == 0
  tab.type(portion_field(1), "half")
  tab.click("Save")
  expect outline_shares(tab) == "Walt 1/2, Al 1/4, Bo 1/4"
}

test "taking out a bequest leaves the next one's choice with it" {
  tab = begin_will()
  add_bequest(tab, "Bo", "1/3")
  add_bequest(tab, "Walt", "1/10", of: whole_ranch)
  tab.click("Take out bequest 1")
  expect tab.value(basis_field(1)) == "ranch"
  expect tab.texts(css(".preview li")) == ["Walt +1/10", "Al +13/40", "Bo +13/40"]
}
