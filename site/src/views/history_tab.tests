import test_tabs { css }
import ../rules/helpers { person }
import ./driving { begin_gift, open_family, open_page }
import ./reading { outline_shares }

with test_tabs

test "the history lists every event in order, with what each person gained" {
  tab = open_page()
  tab.click("History")
  expect tab.texts(css(".events strong")) == [
    "Manuel gave 1/5 of the ranch to Joe",
    "Manuel died, holding 4/5",
    "Tony died, holding no share",
    "Rosa died, holding no share",
    "Amélia died, holding 4/5",
    "Frank sold 1/12 of the ranch to Valley Hullers",
    "Richard died, holding no share",
    "Frank died, holding 7/60",
    "Steven died, holding no share",
    "Joe died, holding 2/5",
    "Paul died, holding 1/15",
    "Diane gave 1/2 of their share to Maya",
  ]
  expect tab.texts(css(".events > li:nth-child(5) .tag"))
    == ["Joe +1/5", "Elena +1/5", "Mark +1/15", "Diane +1/15", "Paul +1/15", "Frank +1/5"]
  expect tab.is_visible("To the descendants of Manuel, who had already died, by branch.")
}

test "a sale can be changed, and deleted" {
  tab = open_page()
  tab.click("History")
  tab.click("Edit: Frank sold 1/12 of the ranch to Valley Hullers")
  expect tab.value("Note") == "To pay for a new well"
  tab.type("Amount", "1/5")
  tab.click("Save")
  expect tab.is_visible("Frank died, holding no share")
  tab.click("Edit: Frank sold 1/5 of the ranch to Valley Hullers")
  tab.click("Delete")
  tab.click("Family")
  expect outline_shares(tab).ends_with("Maya 1/30, Ava 1/30, Leo 1/30, Frank 1/5")
}

test "a gift of a whole share is written as all, in the history and in its form" {
  tab = open_family([person("Ida"), person("Al", parent: 0)])
  begin_gift(tab, "Ida", "Al", "1990-01-01", "100%")
  tab.type("Of", "their share on that date")
  tab.click("Save")
  tab.click("History")
  expect tab.texts(css(".events strong")) == ["Ida gave all of their share to Al"]
  tab.click("Edit: Ida gave all of their share to Al")
  expect tab.value("Amount") == "all"
}

test "an earlier gift that leaves too little for a later sale is pointed out" {
  tab = open_page()
  expect tab.count(css(".uncounted")) == 0
  begin_gift(tab, "Frank", "Elena", "1990-01-01", "3/20")
  tab.click("Save")
  expect outline_shares(tab).ends_with("Frank 1/20")
  tab.click("See the history")
  expect tab.texts(css(".events .badge")) == ["not counted", "unresolved"]
  expect tab.is_visible("Frank held only 1/20 of the ranch on that date.")
}
