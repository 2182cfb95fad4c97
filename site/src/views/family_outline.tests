// The outline has to say who holds what at any width.
import test_tabs { BoundingBox, BrowserTab, css }
import ./reading { begin_death, open_page }

with test_tabs

// Boxes may touch, and rounding may leave them this many pixels into each other.
const slack = 0.5

fn overlap(a: BoundingBox, b: BoundingBox) -> Bool {
  min(a.x + a.width, b.x + b.width) - max(a.x, b.x) > slack
    and min(a.y + a.height, b.y + b.height) - max(a.y, b.y) > slack
}

// The window is tall enough for every row to be drawn.
fn expect_readable(tab: BrowserTab, width: Int, people: Int) {
  tab.resize(width, 3000)
  expect tab.bounding_boxes(css(".member .name")).count(box => box.width > 0.0) == people
  expect not tab.overflows_horizontally(css("html, .outline, .member, .member .name"))

  pieces = tab.bounding_boxes(css(".member :is(.dot, svg, .name, small, .badge, .bar, .share)"))
  for i, piece in pieces { expect not pieces[..i].any(other => overlap(piece, other)) }
}

test "every name in the example is whole, even beside an unresolved share" {
  set_time_limit(2m)
  tab = open_page()
  for name in ["Sam", "Nina"] {
    begin_death(tab, name, "2024-05-01")
    tab.click("Save")
  }

  for width in [320, 375, 390, 900, 960, 1024] {
    expect_readable(tab, width, 20)
    expect tab.texts(css(".member:has(.badge) :is(.name, .badge, .share)")).join(" ")
      == "Sam unresolved 4/45 Nina unresolved 4/45 Frank unresolved 7/60"
  }
}
