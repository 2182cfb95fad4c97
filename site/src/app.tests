import test_tabs { css, open_tab }
import ./views/reading { outline_shares }

with test_tabs

test "the outline shows the example's shares, as they were worked out by hand" {
  tab = open_tab("/")
  expect outline_shares(tab)
    == "Carol 2/15, Sam 4/45, Nina 4/45, Owen 4/45, Elena 1/5, Mark 1/15, Diane 1/30, Maya 1/30, "
      + "Ava 1/30, Leo 1/30, Frank 7/60, Valley Hullers 1/12"
  expect tab.texts(css(".member:has(.unresolved) .name")) == ["Frank"]
}
