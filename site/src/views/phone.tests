// What has to stay readable on a phone, even with long names.
import test_tabs { BrowserTab, css }
import ../rules/family { Person }
import ../rules/helpers { bequest, gift, person }
import ./driving { choose, open_family }

with test_tabs

fn open_on_phone(given: Str = "1/4") -> BrowserTab {
  people: List<Person> = [
    person("Margaret Bertolucci Silveira", died: 2000, bequests: [bequest(1, "1/2")]),
    person("Walt", spouse_of: 0),
    person("Al", parent: 0),
    person("Bartholomew Featherstonehaugh Silveira", parent: 0),
  ]

  tab = open_family(people, [gift(2000, 0, 2, given)])
  tab.resize(390, 1800)
  tab
}

test "the picture's captions show what happened, however long the name" {
  tab = open_on_phone()
  expect tab.texts(css(".stop small"))
    == ["One owner", "Margaret Bertolucci Silveira gave", "Margaret Bertolucci Silveira died"]
  expect not tab.overflows_horizontally(css(".stop, .stop small"))
}

fn is_on_one_line(tab: BrowserTab, selector: Str, font_size: F64 = 16.0) -> Bool {
  tab.bounding_box(css(selector)).height < 2.0 * font_size
}

test "a fraction that fits the screen stays on one line" {
  tab = open_on_phone(given: each("1/4", "12345/1000003"))
  choose(tab, "Al")
  for row in [1, 2] {
    expect is_on_one_line(tab, ".account li:nth-child({row}) .change")
  }

  for row in [2, 4, 6] {
    expect is_on_one_line(tab, ".factor:nth-child({row}) .share")
  }

  choose(tab, "Bartholomew Featherstonehaugh Silveira")
  expect is_on_one_line(tab, ".holding .share", font_size: 28.0)
  tab.click("Compare")
  expect is_on_one_line(tab, ".holdings tbody tr:last-child > :last-child .share")
  tab.click("Majority")
  expect is_on_one_line(tab, ".picker:last-child .share")
  expect is_on_one_line(tab, "[aria-label='Whole branches'] li:last-child .share")
  tab.click("For the lawyer")
  expect is_on_one_line(tab, ".owner:last-child h4 .share")
}

test "a fraction that's wider than the screen breaks, and the page still fits" {
  tab = open_on_phone(given: "1/{"7".repeat(60)}")
  expect not is_on_one_line(tab, ".account .change")
  for section in ["History", "Compare", "Majority", "For the lawyer", "Family"] {
    tab.click(section)
    expect not tab.overflows_horizontally(css("html"))
  }
}
