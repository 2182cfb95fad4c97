import test_tabs { css }
import ./driving { open_page }
import ./reading { outline_shares }

with test_tabs

test "the summary and the river's last column show today's shares" {
  tab = open_page()
  expect tab.texts(css(".summary"))
    == ["Today, 11 owners hold 53/60 of the ranch, and 7/60 is unresolved."]
  expect tab.texts(css(".shown .holder")).join(" ")
    == "Carol Sam Nina Owen Elena Mark Diane Maya Ava Leo Unresolved Valley Hullers"
  expect tab.texts(css(".shown .band b")).join(" ")
    == "2/15 4/45 4/45 4/45 1/5 1/15 1/30 1/30 1/30 1/30 7/60 1/12"
}

test "a band's height is in proportion to its share" {
  tab = open_page()
  elena = tab.bounding_box(css(".shown [data-tip='Elena: 1/5']"))
  mark = tab.bounding_box(css(".shown [data-tip='Mark: 1/15']"))
  expect (elena.height - 3.0 * mark.height).abs() < 0.5 and elena.y < mark.y
}

test "a column of the river takes the whole page to its day" {
  tab = open_page()
  tab.click("Nov 6, 1981: Amélia died")
  expect tab.texts(css(".summary")) == ["As of November 6, 1981, 6 owners hold the whole ranch."]
  expect outline_shares(tab) == "Joe 2/5, Elena 1/5, Mark 1/15, Diane 1/15, Paul 1/15, Frank 1/5"
  expect tab.texts(css(".account .change")) == ["+1/5", "+1/5"]

  tab.click("At first: One owner")
  expect outline_shares(tab) == "Manuel 1"
  tab.click("Today")
  expect outline_shares(tab).starts_with("Carol 2/15")
}

test "a share becomes unresolved on the day of the death, and not before" {
  tab = open_page()
  tab.type("Day to show", "2009-01-26")
  tab.press("enter")
  expect tab.count(css(".member .unresolved")) == 0
  tab.type("Day to show", "2009-01-27")
  tab.press("enter")
  expect tab.count(css(".member .unresolved")) == 1
}

test "the ribbon of the first gift runs from the foot of Manuel's band to Joe's" {
  // The ranch is 0.8 tall and centered, so its last fifth runs from 0.74 to 0.9. Then a gap opens.
  tab = open_page()
  expect tab.attribute(css(".ribbons:first-of-type .moves"), "d")
    == "M0 0.7400C.5 0.7400 .5 0.7600 1 0.7600V0.9200C.5 0.9200 .5 0.9000 0 0.9000Z"
}
