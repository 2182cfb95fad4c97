import test_tabs { BrowserTab, css }
import ./driving { begin_gift, open_page }
import ./reading { is_wider_by, outline_shares }

with test_tabs

fn column(tab: BrowserTab, position: Int) -> Text {
  tab.texts(css(".holdings tbody tr > :nth-child({position}) .share")).join(" ")
}

test "the table has each reading, as they were worked out by hand" {
  tab = open_page()
  tab.click("Compare")
  expect tab.texts(css(".holdings .holder")).join(", ")
    == "Carol, Sam, Nina, Owen, Elena, Mark, Diane, Maya, Ava, Leo, Unresolved, from Frank, Valley Hullers"
  expect column(tab, 2) == "2/15 4/45 4/45 4/45 1/5 1/15 1/30 1/30 1/30 1/30 7/60 1/12"
  expect column(tab, 3) == "2/15 1/15 1/15 2/15 1/5 1/15 1/30 1/30 1/30 1/30 7/60 1/12"
  expect column(tab, 4) == "2/15 4/45 4/45 4/45 1/10 1/10 1/20 1/20 1/20 1/20 7/60 1/12"
  expect tab.texts(css(".less .share")) == ["1/15", "1/15", "1/10"]
  expect tab.texts(css(".scenario:last-child .slice b")).join(" ") == column(tab, 4)
}

test "every reading goes back to the day that's showing" {
  // Amélia's 4/5 is cut in four, and by generation Rosa's and Tony's 2/5 is pooled for four
  // cousins.
  tab = open_page()
  tab.type("Day to show", "2000-01-01")
  tab.press("enter")
  tab.click("Compare")
  expect tab.texts(css(".holdings .holder")).join(", ")
    == "Joe, Elena, Mark, Diane, Paul, Frank, Valley Hullers"
  expect column(tab, 2) == "2/5 1/5 1/15 1/15 1/15 7/60 1/12" and column(tab, 3) == column(tab, 2)
  expect column(tab, 4) == "2/5 1/10 1/10 1/10 1/10 7/60 1/12"
  expect tab.count(css(".fork")) == 1
}

test "the table sorts by the size of a share, and not by how it's written" {
  tab = open_page()
  tab.click("Compare")
  tab.click(css("th button", text: "As entered"))
  expect column(tab, 2) == "1/30 1/30 1/30 1/30 1/15 1/12 4/45 4/45 4/45 7/60 2/15 1/5"
}

test "choosing the other method for an estate changes the ranch" {
  tab = open_page()
  tab.click("Compare")
  expect tab.texts(css(".option[aria-pressed=true] .share")).join(" ")
    == "1/5 1/15 1/15 1/15 4/45 4/45 4/45"
  tab.click(css("[aria-label='Amélia’s estate'] [aria-pressed=false]"))
  expect column(tab, 2) == column(tab, 4)
  tab.click("Family")
  expect outline_shares(tab).contains("Elena 1/10, Mark 1/10")
}

test "a gift that one method makes impossible is named under its bar" {
  tab = open_page()
  begin_gift(tab, "Elena", "Carol", "2000-01-01", "3/20")
  tab.click("Save")
  tab.click("Compare")
  expect tab.texts(css(".scenario > small")) == [
    "Not counted: Elena gave 3/20 of the ranch to Carol. Elena held only 1/10 of the ranch on that date.",
  ]
}

test "each bar is drawn to the shares of its own reading" {
  // Elena's branch has the second color. She has 1/5 by branch, and 1/10 by generation.
  tab = open_page()
  tab.click("Compare")
  expect is_wider_by(tab, ".scenario:last-child .strip", 10.0, ".scenario:last-child .tone-1")
  expect is_wider_by(tab, ".scenario:nth-child(3) .strip", 5.0, ".scenario:nth-child(3) .tone-1")
  expect is_wider_by(
    tab,
    "[aria-pressed=true] .tone-1 .fill",
    2.0,
    "[aria-pressed=false] .tone-1 .fill",
  )
}
