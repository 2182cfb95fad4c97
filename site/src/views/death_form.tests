import test_tabs { css }
import ./driving { begin_gift, change_estate, choose, open_page }
import ./reading { outline_shares }

with test_tabs

test "the form previews each method, and saves the one that's chosen" {
  tab = open_page()
  change_estate(tab, "Joe")
  expect tab.texts(css(".preview li")) == ["Carol +2/15", "Sam +4/45", "Nina +4/45", "Owen +4/45"]
  tab.click("By branch")
  expect tab.texts(css(".preview li")) == ["Carol +2/15", "Sam +1/15", "Nina +1/15", "Owen +2/15"]
  tab.click("Save")
  expect outline_shares(tab).starts_with("Carol 2/15, Sam 1/15, Nina 1/15, Owen 2/15")
}

test "naming a parent settles an unresolved share on the siblings' lines" {
  tab = open_page()
  change_estate(tab, "Frank")
  expect tab.texts(css(".preview .badge")) == ["unresolved"]
  tab.type("The estate goes to", "Manuel")
  expect tab.texts(css(".preview li"))
    == ["Joe +7/180", "Elena +7/180", "Mark +7/540", "Diane +7/540", "Paul +7/540"]
  tab.click("Save")
  expect tab.texts(css(".summary")) == ["Today, 11 owners hold the whole ranch."]
}

test "a death needs a date that's after the birth, and one in the future moves the page to it" {
  tab = open_page()
  choose(tab, "Elena")
  tab.click("Record a death")
  tab.click("Save")
  expect tab.is_visible("Give the date of death.")
  expect tab.attribute("Date of death", "min") == "1000-01-01"
  tab.type("Date of death", "1950-01-01")
  expect tab.is_visible("Elena can’t have died before being born.")
  tab.type("Date of death", "2090-01-01")
  tab.click("Save")
  expect tab.texts(css(".summary"))
    == ["As of January 1, 2090, 10 owners hold 41/60 of the ranch, and 19/60 is unresolved."]
  tab.click("Today")
  expect tab.texts(css(".holding > *")) == ["1/5", "20% of the ranch"]
}

test "deleting a death gives the share back" {
  tab = open_page()
  change_estate(tab, "Paul")
  tab.click("Delete")
  expect outline_shares(tab).contains("Maya 1/30, Paul 1/15, Frank 7/60")
}

test "the estate of one of several spouses is offered to their partner's line" {
  tab = open_page()
  for spouse in ["Hal", "Ian"] {
    choose(tab, "Elena")
    tab.click("Add a spouse")
    tab.type("Name", spouse)
    tab.click("Save")
  }

  begin_gift(tab, "Elena", "Hal", "2000-01-01", "1/20")
  tab.click("Save")
  choose(tab, "Hal")
  tab.click("Record a death")
  tab.type("Date of death", "2010-01-01")
  expect tab.texts(css(".preview li")) == ["Elena +1/20"]
}
