import json
import test_tabs { BrowserTab, css }
import ../rules/helpers { bequest_of_ranch, dated_gift, person }
import ./driving { choose, open_copy, open_family, open_page }
import ./reading { outline_shares }
import ./wills { household_of }

with test_tabs

fn start_own(tab: BrowserTab) {
  tab.click("Start your own")
  tab.type("Name of the ranch", "Dry Creek")
  tab.click("Save")
  expect tab.is_visible("Say who owned it first.")
  tab.type("First owner", "Ida")
  tab.click("Save")
}

test "a family can be entered from nothing" {
  tab = open_page()
  start_own(tab)
  expect outline_shares(tab) == "Ida 1" and not tab.is_visible("Start your own")
  for section in ["History", "Compare", "Majority", "For the lawyer", "Family"] {
    tab.click(section)
  }

  for child in ["Al", "Bo", "Cy"] {
    choose(tab, "Ida")
    tab.click("Add a child")
    tab.type("Name", child)
    tab.press("enter")
  }

  choose(tab, "Ida")
  tab.click("Record a death")
  tab.type("Date of death", "1999-12-31")
  tab.click("Save")
  expect outline_shares(tab) == "Al 1/3, Bo 1/3, Cy 1/3"
}

test "a downloaded copy opens again, once replacing the ranch is agreed to" {
  tab = open_page()
  at_first = outline_shares(tab)
  tab.click("Download")
  start_own(tab)
  open_copy(tab, tab.downloads()[0].body)
  tab.click("Cancel")
  expect outline_shares(tab) == "Ida 1"
  open_copy(tab, tab.downloads()[0].body)
  tab.click("Replace")
  expect outline_shares(tab) == at_first
  tab.click("Undo")
  expect outline_shares(tab) == "Ida 1"
}

test "a file that names someone who isn't there changes nothing" {
  tab = open_page()
  open_copy(tab, `{"name": "X", "family": {"people": [{"name": "A", "tie": {"child_of": 4}}]}}`)
  expect tab.is_visible("That isn’t a ranch from this page, or it’s damaged. Nothing was changed.")
  expect tab.is_disabled("Undo")
}

test "a file that the forms would refuse changes nothing, and the page says why" {
  tab = open_page()
  for (person, why) in [
    (`{"name": ""}`, "Give a name."),
    (
      `{"name": "B", "born": "1990-01-01", "death": {"date": "1980-01-01", "method": "by_branch"}}`,
      "B can’t have died before being born.",
    ),
    (
      `{"name": "B", "born": "1940-01-01", "tie": {"child_of": 0}}`,
      "B has to be born after their parent, A.",
    ),
    (
      `{"name": "B", "death": {"date": "1980-01-01", "method": "by_branch", "left_to": 1}}`,
      "B’s estate can’t be left to B.",
    ),
  ] {
    open_copy(
      tab,
      `{"name": "X", "family": {"people": [{"name": "A", "born": "1950-01-01"}, ` + person + "]}}",
    )
    expect tab.is_visible("That file has a mistake in it. {why} Nothing was changed.")
    expect tab.is_disabled("Undo") and tab.texts(css("h1")) == ["Silveira Almond Ranch"]
  }
}

// Ida has given 1/4 to Al, and leaves 1/10 of the ranch to Walt.
fn open_with_will() -> BrowserTab {
  people = household_of(person("Ida", died: 2000, bequests: [bequest_of_ranch(1, "1/10")]))
  open_family(people, [dated_gift("1990-01-01", 0, 2, "1/4")])
}

test "a copy that's mended with a slip changes nothing, and the page names the slip" {
  set_time_limit(2m)
  tab = open_with_will()
  tab.click("Download")
  downloaded = tab.downloads()[0].body.utf8_lossy()
  for (right, wrong, why) in [
    (`"basis"`, `"Basis"`, "“Basis” isn’t a field of a bequest."),
    (`"bequests"`, `"bequest"`, "“bequest” isn’t a field of a death."),
    (`"death"`, `"Death"`, "“Death” isn’t a field of a person."),
    (
      `"Bo"`,
      `"Al"`,
      "There’s already someone called Al. Add an initial, or “Jr.”, to tell them apart.",
    ),
    (
      "1990-01-01",
      "1990-1-1",
      "“1990-1-1” isn’t a date. Write a day that’s in the calendar, such as 1975-04-09.",
    ),
  ] {
    open_copy(tab, downloaded.replace(right, wrong))
    expect tab.is_visible("That file has a mistake in it. {why} Nothing was changed.")
    expect outline_shares(tab) == "Walt 1/10, Al 23/40, Bo 13/40" and tab.count(css("dialog")) == 0
  }

  open_copy(tab, downloaded)
  tab.click("Replace")
  expect outline_shares(tab) == "Walt 1/10, Al 23/40, Bo 13/40"
}

test "a copy with a wrong value is only said to be damaged" {
  tab = open_with_will()
  tab.click("Download")
  open_copy(tab, tab.downloads()[0].text().replace(`"by_branch"`, `"By branch"`))
  expect tab.is_visible("That isn’t a ranch from this page, or it’s damaged. Nothing was changed.")
  expect outline_shares(tab) == "Walt 1/10, Al 23/40, Bo 13/40" and tab.count(css("dialog")) == 0
}

test "the ranch can be renamed, and the example loaded again" {
  tab = open_page()
  tab.click("More")
  tab.click("Rename the ranch")
  tab.type("Name of the ranch", "Home Place")
  tab.click("Save")
  expect tab.texts(css("h1")) == ["Home Place"]
  tab.click("More")
  tab.click("Load the example")
  tab.click("Replace")
  expect tab.texts(css("h1")) == ["Silveira Almond Ranch"]
}

test "a ranch can't be started or renamed with a blank name" {
  tab = open_page()
  tab.click("More")
  tab.click(each("Rename the ranch", "Start a new ranch"))
  tab.type("Name of the ranch", " ")
  tab.click("Save")
  expect tab.texts(css("dialog [role=alert]")) == ["Give the ranch a name."]
}

test "a saved ranch that can't be read is reported" {
  tab = open_page()
  tab.store(each(test_tabs.TabStorageArea.unsent, :local), "ranch", "nonsense")
  expect tab.has_text(css(".alert.danger"), "can’t be read")
}

// The example, as a page that didn't yet refuse this mistake could have saved it.
fn open_with_mistake(right: Str, wrong: Str) -> BrowserTab {
  tab = open_page()
  tab.store(:local, "ranch", json.encode(state.example_ranch).replace(right, wrong))
  tab
}

test "a mistake in the saved ranch is pointed out until it's mended, and before it's replaced" {
  tab = open_with_mistake("1950-07-21", "1920-07-21")
  expect tab.texts(css(".mistake")) == [
    "This ranch has a mistake in it. Carol has to be born after their parent, Joe. Until that’s mended, a downloaded copy won’t open.",
  ]
  tab.click("More")
  tab.click("Load the example")
  expect tab.has_text(css("dialog"), "To keep it, first mend its mistake and download a copy.")
  tab.click("Cancel")

  choose(tab, "Carol")
  tab.click("Edit")
  tab.type("Born", "1950-07-22")
  tab.click("Save")
  expect tab.count(css(".mistake")) == 0
}

test "whatever is saved, the page warns just when its download won't open" {
  set_time_limit(2m)
  (right, wrong) = each(
    ("Silveira Almond Ranch", " "),
    ("Carol", "NINA"),
    ("1954-05-29", "1900-05-29"),
    ("2009-01-27", "1930-01-27"),
    (`"left_to":1`, `"left_to":0`),
    ("1968-12-20", "0068-12-20"),
    // These two do open. The second only leaves a sale that isn't counted.
    ("Carol", "Caroline"),
    ("1994-04-18", "2020-04-18"),
  )
  tab = open_with_mistake(right, wrong)
  was_warned = tab.count(css(".mistake")) > 0
  tab.click("Download")
  open_copy(tab, tab.downloads()[0].body)
  expect was_warned == not tab.is_visible("Replace")
}
