// How the page points out a child who was born long after their parent died.
import test_tabs { BrowserTab, css }
import ../rules/helpers { dated }
import ./driving { change_estate, choose, open_family }
import ./reading { outline_shares, read_questions }

with test_tabs

const ida = dated("Ida", "1920-01-01", died: "1990-01-01")
const al = dated("Al", "1950-01-01", parent: 0)

fn begin_bo(born: Str) -> BrowserTab {
  tab = open_family([ida, al])
  choose(tab, "Ida")
  tab.click("Add a child")
  tab.type("Name", "Bo")
  tab.type("Born", born)
  tab
}

fn form_warnings(tab: BrowserTab) -> List<Text> { tab.texts(css("dialog .doubt")) }
fn panel_warnings(tab: BrowserTab) -> List<Text> { tab.texts(css(".person .doubt")) }

test "a mistyped year is warned of, saved, and asked about on every day until it's mended" {
  doubt: List<Text> = [
    "Are the dates right for Bo and Ida?",
    "Bo was born on March 1, 2052, more than 300 days after their parent, Ida, died on January 1, 1990.",
  ]

  tab = begin_bo("2052-03-01")
  expect form_warnings(tab) == ["{doubt[1]} {doubt[0]}"]
  tab.click("Save")
  expect outline_shares(tab) == "Al 1"
  expect read_questions(tab) == doubt
  expect panel_warnings(tab) == ["{doubt[1]} {doubt[0]}"]
  tab.type("Day to show", "1980-01-01")
  expect outline_shares(tab) == "Ida 1"
  expect read_questions(tab) == doubt
  expect panel_warnings(tab) == ["{doubt[1]} {doubt[0]}"]

  tab.click("Today")
  tab.click("Edit")
  expect form_warnings(tab).size == 1
  tab.type("Born", "1952-03-01")
  expect form_warnings(tab).is_empty()
  tab.click("Save")
  expect outline_shares(tab) == "Al 1/2, Bo 1/2"
  expect read_questions(tab).is_empty() and panel_warnings(tab).is_empty()
}

test "a birth on day 300 may inherit, and one on day 301 is doubtful" {
  (born, warnings, ask) = each(
    ("1990-10-28", 0, "Should Bo share in Ida’s estate?"),
    ("1990-10-29", 1, "Are the dates right for Bo and Ida?"),
  )
  tab = begin_bo(born)
  expect form_warnings(tab).size == warnings
  tab.click("Save")
  expect outline_shares(tab) == "Al 1"
  asked = read_questions(tab)
  expect asked.size == 2 and asked[0] == ask
}

test "a death that's long before a child's birth is asked about, though no share was held" {
  tab = open_family([
    ida,
    al,
    dated("Bo", "1952-03-01", parent: 0),
    dated("Dee", "1980-02-01", parent: 2),
  ])
  choose(tab, "Bo")
  tab.click("Record a death")
  tab.type("Date of death", "1975-05-01")
  expect form_warnings(tab) is [warning] and warning.starts_with("Dee was born on February 1, 1980")
  tab.click("Save")
  expect outline_shares(tab) == "Al 1/2, Dee 1/2"
  expect read_questions(tab) == [
    "Are the dates right for Dee and Bo?",
    "Dee was born on February 1, 1980, more than 300 days after their parent, Bo, died on May 1, 1975.",
  ]

  // It's in the child's explanation, and not the parent's. The notes explain her share too, but
  // don't say it a second time there.
  expect panel_warnings(tab).is_empty()
  choose(tab, "Dee")
  expect panel_warnings(tab).size == 1
  tab.click("For the lawyer")
  expect tab.screen().split_text("more than 300 days").list().size == 2
}

test "both forms warn about the person and their children, and a move is judged by the new parent" {
  tab = open_family([
    ida,
    dated("Bo", "1995-03-01", parent: 0, died: "2015-05-01"),
    dated("Dee", "2020-02-01", parent: 1),
    al,
  ])
  change_estate(tab, "Bo")
  both = form_warnings(tab)
  expect both is [own, child] and own.ends_with("Bo and Ida?") and child.ends_with("Dee and Bo?")
  tab.type("Date of death", "2020-01-01")
  expect form_warnings(tab) == [both[0]]
  tab.click("Cancel")

  tab.click("Edit")
  expect form_warnings(tab) == both
  tab.type("Of", "Al")
  expect form_warnings(tab) == [both[1]]
  tab.click("Save")
  tab.click("Edit")
  tab.type("Of", "Ida")
  expect form_warnings(tab) == both
  tab.type("They are", "A spouse")
  expect form_warnings(tab) == [both[1]]
}
