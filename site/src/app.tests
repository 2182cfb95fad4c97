import test_tabs { css }
import ./state { Section }
import ./views/driving { begin_death, begin_gift, choose, open_page }
import ./views/reading { is_wider_by, outline_shares, read_asks }

with test_tabs

test "the outline shows the example's shares, as they were worked out by hand" {
  tab = open_page()
  expect outline_shares(tab)
    == "Carol 2/15, Sam 4/45, Nina 4/45, Owen 4/45, Elena 1/5, Mark 1/15, Diane 1/30, Maya 1/30, "
      + "Ava 1/30, Leo 1/30, Frank 7/60, Valley Hullers 1/12"
  expect tab.texts(css(".member:has(.unresolved) .name")) == ["Frank"]
}

test "the example in README.md runs as it's shown" {
  tab = open_page()
  tab.click("Start your own")
  tab.type("Name of the ranch", "Dry Creek")
  tab.type("First owner", "Ida")
  tab.click("Save")
  for (relative, button, name) in [
    ("Ida", "Add a spouse", "Walt"),
    ("Ida", "Add a child", "Al"),
    ("Ida", "Add a child", "Bo"),
    ("Bo", "Add a child", "Cy"),
  ] {
    choose(tab, relative)
    tab.click(button)
    tab.type("Name", name)
    tab.click("Save")
  }

  begin_gift(tab, "Ida", "Al", "1990-01-01", "1/4")
  tab.click("Save")
  for (name, date) in [("Bo", "1995-01-01"), ("Ida", "2000-06-01")] {
    begin_death(tab, name, date)
    tab.click("Save")
  }

  expect outline_shares(tab) == "Al 5/8, Cy 3/8"
  expect read_asks(tab) == ["Did Walt have a claim on Ida’s estate?"]
  tab.click("For the lawyer")
  expect tab.texts(css(".owner h4 > *")) == ["Al", "5/8", "Cy", "3/8"]
  expect tab.texts(css(".working .share")) == ["3/4", "1/2", "3/4", "1/2", "1"]
}

test "choosing someone explains their holding" {
  tab = open_page()
  choose(tab, "Diane")
  expect tab.texts(css(".holding > *")) == ["1/30", "3.3% of the ranch"]
  expect tab.texts(css(".account strong")) == ["Inheritance from Amélia", "Gift to Maya"]
  expect tab.texts(css(".account .change")) == ["+1/15", "−1/30"]
  expect tab.texts(css(".working .share")) == ["4/5", "1/4", "1/3", "1/15", "1/2"]
  expect tab.is_visible("That made 1/30.")

  choose(tab, "Frank")
  expect tab.texts(css(".holding > *")) == ["7/60", "unresolved"]
  expect tab.is_visible("Frank left no living descendants.")

  choose(tab, "Richard")
  expect tab.is_visible("Holds no share")
  expect tab.is_visible(
    "Richard had already died, so 8/45 of the ranch went straight to Sam and Nina."
  )
}

test "a section that shows another reading also says which gift that reading leaves out" {
  tab = open_page()
  begin_gift(tab, "Elena", "Carol", "2000-01-01", "3/20")
  tab.click("Save")
  var with_readings = List<Text>(), with_warnings = List<Text>()
  for section in Section.all {
    tab.click(section.label)
    shown = tab.screen().lower_ascii()
    if shown.contains("all by generation") { with_readings.push(section.label) }
    if shown.contains("elena held only 1/10") { with_warnings.push(section.label) }
  }

  expect with_warnings == with_readings and with_readings.has("Compare")
}

test "every section fits a phone, and the river starts at its latest end" {
  tab = open_page()
  tab.resize(360, 740)
  latest = tab.bounding_box(css(".column.shown"))
  expect latest.x > 0.0 and latest.x + latest.width < 360.0
  for section in ["History", "Compare", "Majority", "For the lawyer", "Family"] {
    tab.click(section)
    expect not tab.overflows_horizontally(css("html"))
  }

  tab.click("Compare")
  expect not tab.overflows_horizontally(css(".holdings"))
}

test "no run of clicks and typing makes the page panic" {
  set_time_limit(3m)
  open_page().run_random_steps(100)
}

test "the outline's bars are in proportion to the shares" {
  tab = open_page()
  expect is_wider_by(tab, ".member.tone-1 .fill", 12.0 / 7.0, ".member .unresolved")
}
