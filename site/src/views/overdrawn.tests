// Wills that come to more of the ranch than the deceased held.
import test_tabs { BrowserTab, css }
import ../rules/family { Person }
import ../rules/helpers { bequest, bequest_of_ranch, gift, person }
import ./driving { begin_gift, choose, open_copy, open_family }
import ./reading { outline_shares, read_questions }
import ./wills { household_of }

with test_tabs

// Ida's will is sound until she's found to have given that much to Al.
fn open_after_gift(amount: Str) -> BrowserTab {
  will = [bequest_of_ranch(1, "1/2"), bequest(3, "1/5")]
  tab = open_family(household_of(person("Ida", died: 2000, bequests: will)))
  begin_gift(tab, "Ida", "Al", "1990-01-01", amount)
  tab.click("Save")
  tab
}

const warning = "Ida held too little for their bequests, so those aren’t counted. See the history"

test "an older gift that leaves just enough for a will raises no warning" {
  tab = open_after_gift("3/8")
  expect outline_shares(tab) == "Walt 1/2, Al 3/8, Bo 1/8" and tab.count(css(".uncounted")) == 0
  expect read_questions(tab).is_empty()
}

test "an older gift that leaves too little for a will has it kept, but not counted" {
  why = "Ida’s bequests come to 3/5 of the ranch, but Ida held only 1/2 on that date."
  tab = open_after_gift("1/2")
  expect outline_shares(tab) == "Al 3/4, Bo 1/4" and tab.texts(css(".uncounted")) == [warning]
  expect read_questions(tab)[..2] == [
    "What becomes of Ida’s bequest to Walt?",
    "It was 1/2 of the ranch. {why} So here it lapses, and joins the rest.",
  ]
  tab.click("See the history")
  expect tab.texts(css(".events .badge")) == ["bequests not counted"]
  expect tab.texts(css(".will")) == [
    "Bequest to Walt: 1/2 of the ranch. It lapsed. {why}",
    "Bequest to Bo: 1/5 of the estate. It lapsed. {why}",
    "The rest: the whole estate. To Ida’s descendants, by branch.",
  ]
  tab.click("Undo")
  expect tab.count(css(".uncounted, .events .badge")) == 0
}

test "such a will doesn't stop its maker from being edited, or a download from opening" {
  tab = open_after_gift("1/2")
  tab.click("Download")
  choose(tab, "Ida")
  tab.click("Edit")
  tab.type("Name", "Ada")
  tab.click("Save")
  expect tab.has_text(css(".uncounted"), "Ada held") and tab.count(css(".mistake")) == 0
  open_copy(tab, tab.downloads()[0].body)
  tab.click("Replace")
  expect outline_shares(tab) == "Al 3/4, Bo 1/4" and tab.texts(css(".uncounted")) == [warning]
}

test "a bequest of the ranch is warned of and asked about, even if nothing was left" {
  tab = open_after_gift("all")
  expect outline_shares(tab) == "Al 1" and tab.texts(css(".uncounted")) == [warning]
  expect read_questions(tab) == [
    "What becomes of Ida’s bequest to Walt?",
    "It was 1/2 of the ranch, but Ida held nothing on that date.",
  ]
  tab.click("History")
  expect tab.texts(css(".events .badge")) == ["bequests not counted"]
  expect tab.texts(css(".will"))[0]
    == "Bequest to Walt: 1/2 of the ranch. There was nothing to take."
}

test "a will that only one method allows is named wherever the other's figures are" {
  // Cy inherits 1/2 by branch, and 1/3 by generation.
  tab = open_family([
    person("Ida", died: 2000),
    person("Al", parent: 0, died: 1990),
    person("Cy", parent: 1, died: 2010, left_to: 4, bequests: [bequest_of_ranch(6, "2/5")]),
    person("Bo", parent: 0, died: 1990),
    person("Dee", parent: 3),
    person("Eve", parent: 3),
    person("Jo"),
  ])
  why = "Cy’s bequests come to 2/5 of the ranch, but Cy held only 1/3 on that date."
  expect outline_shares(tab) == "Dee 7/20, Eve 1/4, Jo 2/5" and tab.count(css(".uncounted")) == 0
  tab.click("Compare")
  expect tab.texts(css(".scenario > small")) == ["Not counted: {why}"]
  expect tab.texts(css(".scenario:last-child .slice b")) == ["2/3", "1/3"]
  for section in ["Majority", "For the lawyer"] {
    tab.click(section)
    expect tab.texts(css(".left-out")) == ["All by generation doesn’t count this: {why}"]
  }

  tab.type("Day to show", "2010-05-31")
  expect tab.count(css(".left-out")) == 0
}

test "one warning has both the gifts and the will that aren't counted, whatever day is shown" {
  tab = open_family(
    [
      person("Ida", died: 2000, bequests: [bequest_of_ranch(3, "3/4")]),
      person("Al", parent: 0),
      person("Bo", parent: 0),
      person("Kit"),
    ],
    [gift(1990, 0, 1, "1/2"), gift(1991, 0, 2, "3/4"), gift(1992, 2, 3, "1/4")],
  )
  both = "2 gifts or sales can’t have happened as entered, so they aren’t counted. {warning}"
  expect outline_shares(tab) == "Al 3/4, Bo 1/4" and tab.texts(css(".uncounted")) == [both]
  tab.type("Day to show", "1980-01-01")
  tab.press("enter")
  expect outline_shares(tab) == "Ida 1" and tab.texts(css(".uncounted")) == [both]
}
