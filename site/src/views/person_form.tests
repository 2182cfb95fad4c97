import test_tabs { css, open_tab, role }
import ./driving { choose, open_page }
import ./reading { outline_shares }

with test_tabs

test "a child who's added takes the share that had no heir, and it's saved" {
  tab = open_page()
  choose(tab, "Frank")
  tab.click("Add a child")
  tab.type("Name", "  Lucy ")
  tab.click("Save")
  expect outline_shares(tab).ends_with("Leo 1/30, Lucy 7/60, Valley Hullers 1/12")
  expect tab.texts(css(".person h2")) == ["Lucy"]
  tab.reload()
  expect tab.texts(css(".summary")) == ["Today, 12 owners hold the whole ranch."]
}

test "a mistake is explained, and Cancel saves nothing" {
  tab = open_page()
  tab.click("Add someone")
  tab.click("Save")
  expect tab.texts(role(:alert)).has("Give a name.")
  tab.type("Name", "Zoe")
  tab.type("Of", "")
  expect tab.is_visible("Choose whose child they are.")
  tab.click("Cancel")
  expect tab.is_disabled("Undo")
  tab.click("Add someone")
  expect tab.value("Name") == ""
}

test "moving someone to another parent changes the shares, and can be undone and redone" {
  tab = open_page()
  at_first = outline_shares(tab)
  choose(tab, "Mark")
  tab.click("Edit")
  tab.type("Of", "Rosa")
  tab.click("Save")
  moved = outline_shares(tab)
  expect moved.contains("Elena 1/10, Mark 1/10, Diane 1/20, Maya 1/20, Ava 1/20, Leo 1/20")
  tab.press("ctrl+z")
  expect outline_shares(tab) == at_first
  tab.click("Redo")
  expect outline_shares(tab) == moved
}

test "someone is only removed if nothing depends on them" {
  tab = open_page()
  choose(tab, "Paul")
  tab.click("Edit")
  expect not tab.texts(css("dialog option")).has("Ava")
    and tab.texts(css("dialog option")).has("Maya")
  tab.click("Remove")
  expect tab.is_visible("To remove Paul, first move or remove the people listed under them.")
  tab.press("escape")

  choose(tab, "Carol")
  tab.click("Edit")
  tab.click("Remove")
  expect outline_shares(tab)
    .starts_with("Sam 2/15, Nina 2/15, Owen 2/15, Elena 1/5, Mark 1/15, Diane 1/30")
}

test "a change in another tab closes the form here, and can't be undone from here" {
  tab = open_page()
  tab.click("Add someone")
  tab.type("Name", "Zoe")
  tab.click("Save")
  choose(tab, "Zoe")
  tab.click("Edit")

  other = open_page()
  choose(other, "Zoe")
  other.click("Edit")
  other.click("Remove")
  expect tab.count(css("dialog")) == 0 and tab.is_disabled("Undo")
  expect not tab.texts(css(".member .name")).has("Zoe")
}

test "a child listed under a spouse is a stepchild, and the form says so" {
  tab = open_page()
  at_first = outline_shares(tab)
  choose(tab, "Amélia")
  tab.click("Add a child")
  expect tab.has_text(css(".stepchild"), "a stepchild of Manuel")
  tab.type("Name", "Rui")
  tab.click("Save")
  expect outline_shares(tab) == at_first
}
