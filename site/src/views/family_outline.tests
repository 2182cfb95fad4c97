// The outline has to say who holds what at any width.
import test_tabs { BoundingBox, BrowserTab, css, open_blank_tab }
import ../rules/family { Person }
import ../rules/helpers { gift, person }
import ../rules/ranch { Transfer }
import ./driving { begin_death, open_family, open_page }

with test_tabs

// Boxes may touch, and rounding may leave them this many pixels into each other.
const slack = 0.5

fn overlap(a: BoundingBox, b: BoundingBox) -> Bool {
  min(a.x + a.width, b.x + b.width) - max(a.x, b.x) > slack
    and min(a.y + a.height, b.y + b.height) - max(a.y, b.y) > slack
}

// The window is tall enough for every row to be drawn.
fn expect_readable(tab: BrowserTab, width: Int, people: Int) {
  tab.resize(width, 3000)
  expect tab.bounding_boxes(css(".member .name")).count(box => box.width > 0.0) == people
  expect not tab.overflows_horizontally(css("html, .outline, .member, .member .name"))

  pieces = tab.bounding_boxes(css(".member :is(.dot, svg, .name, small, .badge, .bar, .share)"))
  for i, piece in pieces { expect not pieces[..i].any(other => overlap(piece, other)) }
}

test "every name in the example is whole, even beside an unresolved share" {
  set_time_limit(2m)
  tab = open_page()
  for name in ["Sam", "Nina"] {
    begin_death(tab, name, "2024-05-01")
    tab.click("Save")
  }

  for width in [320, 375, 390, 900, 960, 1024] {
    expect_readable(tab, width, 20)
    expect tab.texts(css(".member:has(.badge) :is(.name, .badge, .share)")).join(" ")
      == "Sam unresolved 4/45 Nina unresolved 4/45 Frank unresolved 7/60"
  }
}

test "every kind of row is readable at every width, seven generations down" {
  set_time_limit(2m)

  // Each generation has a living owner, a spouse, and someone whose share is unresolved.
  var people: List<Person> = [person("Ida", born: 1900)], gifts = List<Transfer>()
  var parent = 0
  for i, name in ["Al", "Margaret", "Christopher", "Ana Maria", "Bartholomew", "Alexandria"] {
    id = people.size
    people.push(person("{name} Bertolucci Jr.", parent: parent, born: 1910 + 10 * i))
    people.push(person("{name} Silveira", spouse_of: id, born: 1910))
    people.push(person(name, parent: parent, born: 1911 + 10 * i, died: 2000))
    gifts += [gift(1990, 0, id, "1/12"), gift(1990, 0, id + 2, "1234/100003")]
    parent = id
  }

  tab = open_family(people, gifts)
  for width in [320, 340, 360, 400, 480, 575, 576, 700, 895, 896, 930, 1000, 1100, 1280, 1920] {
    expect_readable(tab, width, people.size)

    // A name may go on to a second line between its words, but not within one.
    expect tab.bounding_boxes(css(".member:has(.badge) .name")).all(box => box.height < 30.0)
  }
}

test "the keys reach both ends of a long outline whose rows take several lines" {
  names = List.filled_by(80, i => "Christopher Bertolucci {i}")
  tab = open_family(
    [person("Ida", died: 1990)].list()
      + names.map(name => person(name, parent: 0, born: 1950, died: 2000))
  )
  tab.resize(320, 700)
  for (key, name) in [("end", names[79]), ("home", "Ida")] {
    tab.press_in("The family", key)
    (frame, row) = (tab.bounding_box(css(".outline")), tab.bounding_box(css(".name", text: name)))
    expect frame.y <= row.y and row.y + row.height <= frame.y + frame.height
  }
}

test "on a touch screen, every row is tall enough for a finger" {
  tab = open_blank_tab()
  tab.add_touch_screen()
  tab.visit("/")
  expect_readable(tab, 320, 20)
  expect tab.bounding_boxes(css("[role=treeitem]")).all(row => row.height >= 40.0)
}
