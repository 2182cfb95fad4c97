import test_tabs { BrowserTab, css, open_blank_tab, wait }
import ./views/driving { begin_gift, open_page }

with test_tabs

const dry_creek = `{"name": "Dry Creek", "family": {"people": [{"name": "Ida"}]}}`

fn add_someone(tab: BrowserTab, name: Str) {
  tab.click("Add someone")
  tab.type("Name", name)
  tab.click("Save")
}

fn names(tab: BrowserTab) -> List<Text> { tab.texts(css(".member .name")) }

// A test can't kill the browser, so this looks at where the ranch is kept.
test "a change is saved where it outlasts a crash of the browser" {
  tab = open_page()
  add_someone(tab, "Zoe")
  expect tab.stored(:unsent, "ranch") is some(text) and text.contains("Zoe")
}

test "a ranch that an earlier version of the page saved is carried on from" {
  tab = open_blank_tab()
  tab.store(:local, "ranch", dry_creek)
  tab.visit("/")
  add_someone(tab, "Zoe")
  tab.reload()
  expect names(tab) == ["Ida", "Zoe"]

  // It doesn't come back once it has been replaced, even by the example.
  tab.click("More")
  tab.click("Load the example")
  tab.click("Replace")
  tab.reload()
  expect tab.texts(css("h1")) == ["Silveira Almond Ranch"]
}

// A tab that's frozen, or has been left and gone back to, misses another tab's saves.
test "a tab that missed another's save doesn't erase it, and says that its own change wasn't made" {
  tab = open_page()
  add_someone(tab, "Zoe")
  tab.store(:unsent, "ranch", dry_creek, is_heard: false)
  add_someone(tab, "Yan")
  expect names(tab) == ["Ida"] and tab.is_disabled("Undo")
  expect tab.is_visible(
    "Another tab had changed the ranch, so your change wasn’t made. This is the latest."
  )

  add_someone(tab, "Yan")
  tab.reload()
  expect names(tab) == ["Ida", "Yan"]
}

test "changes that can't be saved stay on the page, and are saved with the next that can be" {
  tab = open_page()
  add_someone(tab, "Zoe")
  tab.set_storage_full(true)
  add_someone(tab, "Yan")
  add_someone(tab, "Xia")
  expect tab.is_visible("Your changes couldn't be saved on this device.")
  tab.set_storage_full(false)
  add_someone(tab, "Wes")
  tab.reload()
  expect ["Zoe", "Yan", "Xia", "Wes"].all(name => names(tab).has(name))
}

type Writer = form | undo | redo | method | replacement

test "no way of changing the ranch writes over a save that the tab hasn't seen" {
  set_time_limit(2m)
  writer = each(Writer.all)
  tab = open_page()
  add_someone(tab, "Zoe")
  add_someone(tab, "Yan")
  tab.click("Undo")

  tab.store(:unsent, "ranch", dry_creek, is_heard: false)
  match writer {
    :form => add_someone(tab, "Xia")
    :undo => tab.click("Undo")
    :redo => tab.click("Redo")
    :method => {
      tab.click("Compare")
      tab.click(css("[aria-label='Joe’s estate'] [aria-pressed=false]"))
    }
    :replacement => {
      tab.click("More")
      tab.click("Load the example")
      tab.click("Replace")
    }
  }

  expect tab.stored(:unsent, "ranch") == dry_creek
  expect tab.texts(css("h1")) == ["Dry Creek"]
  expect tab.is_disabled("Undo") and tab.is_disabled("Redo")
}

test "a page that's left open moves on to the next day" {
  // A test's clock starts at 09:00 on March 1, 2027.
  tab = open_page()
  begin_gift(tab, "Elena", "Carol", "2027-03-02", "1/5")
  tab.click("Save")
  tab.click("Today")
  wait(14h)
  expect tab.texts(css(".summary"))
    == ["Today, 11 owners hold 53/60 of the ranch, and 7/60 is unresolved."]
  wait(2h)
  expect tab.value("Day to show") == "2027-03-02"
  expect tab.texts(css(".summary"))
    == ["Today, 10 owners hold 53/60 of the ranch, and 7/60 is unresolved."]
}
