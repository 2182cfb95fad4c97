import test_tabs { BrowserTab, css, open_blank_tab }
import ./views/reading { open_page }

with test_tabs

const dry_creek = `{"name": "Dry Creek", "family": {"people": [{"name": "Ida"}]}}`

fn add_someone(tab: BrowserTab, name: Str) {
  tab.click("Add someone")
  tab.type("Name", name)
  tab.click("Save")
}

fn names(tab: BrowserTab) -> List<Text> { tab.texts(css(".member .name")) }

// A test can't kill the browser, so this looks at where the ranch is kept.
test "a change is saved where it outlasts a crash of the browser" {
  tab = open_page()
  add_someone(tab, "Zoe")
  expect tab.stored(:unsent, "ranch") is some(text) and text.contains("Zoe")
}

test "a ranch that an earlier version of the page saved is carried on from" {
  tab = open_blank_tab()
  tab.store(:local, "ranch", dry_creek)
  tab.visit("/")
  add_someone(tab, "Zoe")
  tab.reload()
  expect names(tab) == ["Ida", "Zoe"]

  // It doesn't come back once it has been replaced, even by the example.
  tab.click("More")
  tab.click("Load the example")
  tab.click("Replace")
  tab.reload()
  expect tab.texts(css("h1")) == ["Silveira Almond Ranch"]
}
