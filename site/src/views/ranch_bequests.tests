// Bequests of a portion of the whole ranch, from the form through to every tab.
import test_tabs { BrowserTab, css }
import ../rules/family { Person }
import ../rules/helpers { gift, person }
import ../rules/ranch { Transfer, download_with_will }
import ./driving {
  add_bequest, basis_field, begin_gift, change_estate, choose, open_copy, open_page, portion_field,
}
import ./reading { outline_shares, read_questions }
import ./wills { begin_half_to_late_son, begin_will }

with test_tabs

const whole_ranch = "the whole ranch"

// Ida has given 1/4 of the ranch to the third person.
const quarter_given: List<Transfer> = [gift(1990, 0, 2, "1/4")]

// Saves the will, and reads its lines in the preview, History and the notes.
fn expect_saved_as(tab: BrowserTab, lines: [Text]) {
  expect tab.texts(css(".preview .will")) == lines
  tab.click("Save")
  for section in ["History", "For the lawyer"] {
    tab.click(section)
    expect tab.texts(css(".will")) == lines
  }

  tab.click("Family")
}

test "a tenth of the ranch is saved, downloaded and opened, and can be changed to the estate" {
  tab = begin_will(gifts: quarter_given)
  add_bequest(tab, "Walt", "10%")
  expect tab.value(basis_field(1)) == "estate"
  tab.type(basis_field(1), whole_ranch)
  expect tab.value(portion_field(1)) == "10%"
  expect_saved_as(tab, [
    "Bequest to Walt: 1/10 of the ranch. Walt took it.",
    "The rest: 13/15 of the estate. To Ida’s descendants, by branch.",
  ])
  tab.reload()
  expect outline_shares(tab) == "Walt 1/10, Al 23/40, Bo 13/40"
  expect tab.texts(css(".shown .band b")) == ["1/10", "23/40", "13/40"]
  choose(tab, "Walt")
  expect tab.texts(css(".working .factor > *"))
    == ["1/10", "Ida left this much of the ranch to Walt."]
  tab.click("Download")

  change_estate(tab, "Ida")
  tab.type(basis_field(1), "the estate")
  expect tab.value(portion_field(1)) == "1/10"
  tab.click("Save")
  expect outline_shares(tab) == "Walt 3/40, Al 47/80, Bo 27/80"

  open_copy(tab, tab.downloads()[0].body)
  tab.click("Replace")
  expect outline_shares(tab) == "Walt 1/10, Al 23/40, Bo 13/40"
  change_estate(tab, "Ida")
  expect tab.value(basis_field(1)) == "ranch" and tab.value(portion_field(1)) == "1/10"
}

test "the form refuses a will that comes to more than was held, and takes one that just fits" {
  tab = begin_will(gifts: quarter_given)
  add_bequest(tab, "Walt", "3/5", of: whole_ranch)
  add_bequest(tab, "Bo", "1/3")
  tab.click("Save")
  expect tab.is_visible(
    "Ida’s bequests come to 17/20 of the ranch, but Ida held only 3/4 on that date."
  )
  expect tab.count(css(".preview")) == 0
  tab.type(portion_field(1), "half")
  tab.click("Save")
  expect outline_shares(tab) == "Walt 1/2, Al 1/4, Bo 1/4"
}

test "taking out a bequest leaves the next one's choice with it" {
  tab = begin_will(gifts: quarter_given)
  add_bequest(tab, "Bo", "1/3")
  add_bequest(tab, "Walt", "1/10", of: whole_ranch)
  tab.click("Take out bequest 1")
  expect tab.value(basis_field(1)) == "ranch"
  expect tab.texts(css(".preview li")) == ["Walt +1/10", "Al +13/40", "Bo +13/40"]
}

test "an older gift doesn't shrink a bequest of the ranch" {
  tab = begin_will(gifts: quarter_given)
  add_bequest(tab, "Walt", "1/10", of: whole_ranch)
  tab.click("Save")
  begin_gift(tab, "Ida", "Bo", "1995-01-01", "1/8")
  tab.click("Save")
  expect outline_shares(tab) == "Walt 1/10, Al 41/80, Bo 31/80"
}

test "one will has both kinds, in either order, but only one bequest to each person" {
  both = [
    ("Walt", "12 1/2%", whole_ranch, "Bequest to Walt: 1/8 of the ranch. Walt took it."),
    (
      "Bo",
      "1/3",
      "the estate",
      "Bequest to Bo: 1/3 of the estate, which came to 1/4 of the ranch. Bo took it.",
    ),
  ]
  first = each(0, 1)
  tab = begin_will(gifts: quarter_given)
  var lines = List<Text>()
  for (to, amount, basis, line) in [both[first], both[1 - first]] {
    add_bequest(tab, to, amount, of: basis)
    lines.push(line)
  }

  expect_saved_as(tab, lines + ["The rest: 1/2 of the estate. To Ida’s descendants, by branch."])
  expect outline_shares(tab) == "Walt 1/8, Al 7/16, Bo 7/16"

  change_estate(tab, "Ida")
  add_bequest(tab, "Walt", "1/10")
  tab.click("Save")
  expect tab.is_visible("Ida can’t leave two bequests to Walt.")
}

test "a bequest of the ranch passes down by the estate's method, and Compare picks that out" {
  tab = begin_half_to_late_son(gifts: quarter_given, of: whole_ranch)
  tab.click("Save")
  expect outline_shares(tab) == "Walt 1/4, Al 1/4, Cy 1/6, Eve 1/12, Fay 1/12, Hal 1/6"
  choose(tab, "Eve")
  expect tab.texts(css(".working .share")) == ["1/2", "1/3", "1/2"]
  tab.click("Compare")
  expect tab.texts(css(".holdings tbody tr > :nth-child(4) .share")).join(" ")
    == "1/4 1/4 1/6 1/9 1/9 1/9"
  expect tab.texts(css("[aria-label='Ida’s estate'] .share")).join(" ")
    == "1/12 1/12 1/6 1/9 1/9 1/9"
}

test "a bequest of the ranch that lapses is asked about as it was written" {
  tab = begin_half_to_late_son(gifts: quarter_given, of: whole_ranch)
  tab.click("Only if they survive")
  tab.click("Save")
  expect outline_shares(tab) == "Walt 3/4, Al 1/4"
  expect read_questions(tab) == [
    "What becomes of Ida’s bequest to Bo?",
    "It was 1/2 of the ranch, only if they survived. Bo didn’t survive Ida. So here it lapses, and joins the rest.",
  ]
}

test "what a bequest of the ranch leaves is unresolved if it has no heir" {
  tab = begin_will([person("Ida"), person("Kit"), person("Jo")], quarter_given)
  add_bequest(tab, "Kit", "1/2", of: whole_ranch)
  tab.click("Save")
  expect tab.texts(css(".shown .band > *")).join(" ") == "Unresolved 1/4 Kit 1/2 Jo 1/4"
  tab.click("Majority")
  tab.click("Kit")
  expect tab.texts(css(".readings .badge"))[0] == "As entered: 1/2, exactly half"
}

test "an older copy's bequest is of the estate, whether it's opened or was saved" {
  tab = open_page()
  if each(false, true) {
    tab.store(:local, "ranch", download_with_will)
  } else {
    open_copy(tab, download_with_will)
  }

  // José holds 4/5. The buyer takes 1/5, Bo's bequest lapses, and Al and Cy share the other 3/5.
  tab.type("Day to show", "1985-06-01")
  tab.press("enter")
  expect outline_shares(tab) == "Al 1/2, Cy 3/10, Buyer 1/5"
  change_estate(tab, "José")
  expect [1, 2].map(row => tab.value(basis_field(row))) == ["estate", "estate"]
}
