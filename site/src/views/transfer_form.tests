import test_tabs { css }
import ./driving { begin_gift, open_page }
import ./reading { outline_shares }

with test_tabs

test "a sale is of the ranch, or of the seller's share" {
  tab = open_page()
  begin_gift(tab, "Elena", "Carol", "2020-05-01", "10%")
  tab.type("Kind", "Sale")
  expect tab.texts(css(".preview li")) == ["Carol +1/10"]
  tab.type("Of", "their share on that date")
  expect tab.texts(css(".preview strong")) == ["Elena sold 1/10 of their share to Carol"]
  tab.click("Save")
  expect outline_shares(tab).starts_with("Carol 23/150, Sam 4/45, Nina 4/45, Owen 4/45, Elena 9/50")
  expect tab.texts(css(".account strong")) == ["Inheritance from Amélia", "Sale to Carol"]
}

test "an amount can be a mixed percentage" {
  tab = open_page()
  begin_gift(tab, "Elena", "Carol", "2020-05-01", "16 2/3%")
  expect tab.texts(css(".preview li")) == ["Carol +1/6"]
}

test "a gift of more than was held on its date isn't saved" {
  tab = open_page()
  begin_gift(tab, "Elena", "Carol", "2020-05-01", "1/4")
  tab.click("Save")
  expect tab.is_visible("Elena held only 1/5 of the ranch on that date.")
  tab.type("Amount", "1/5")
  tab.type("Date", "1980-05-01")
  tab.click("Save")
  expect tab.is_visible("Elena held nothing on that date.")
  tab.click("Cancel")
  expect tab.is_disabled("Undo")
}

test "each thing that's missing or wrong is named" {
  tab = open_page()
  tab.click("Gift or sale")
  tab.click("Save")
  expect tab.is_visible("Give the date.")
  tab.type("Date", "2020-05-01")
  expect tab.is_visible("Choose who it’s to.")
  tab.type("To", "Carol")
  expect tab.is_visible("Choose two different people.")
  tab.type("To", "Paul")
  tab.type("Amount", "25")
  expect tab.is_visible("Write the amount as a portion of one whole, such as 1/8, 12.5% or all.")
  tab.type("Amount", "1/25")
  expect tab.is_visible("Paul had already died by that date.")
}
