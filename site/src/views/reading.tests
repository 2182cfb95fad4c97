// Helpers that read the page back.
import json
import test_tabs { BrowserTab, css, open_blank_tab }
import ../rules/family { Family, Person }
import ../rules/helpers { ranch_of }
import ../rules/ranch { Ranch, Transfer }

// Returns each share in the outline, after its holder's name.
pub fn outline_shares(tab: BrowserTab) -> Text {
  names = tab.texts(css(".member:has(.share) .name"))
  shares = tab.texts(css(".member .share"))
  List.filled_by(names.size, i => "{names[i]} {shares[i]}").join(", ")
}

// The outline only draws the rows near the screen, so the window is tall enough for all of them.
pub fn open_page() -> BrowserTab {
  tab = open_blank_tab()
  tab.resize(1280, 1800)
  tab.visit("/")
  tab
}

pub fn open_copy(tab: BrowserTab, contents: [u8]) {
  tab.add_file("copy.json", "application/json", contents)
  tab.type(css("input[type=file]"), "copy.json")
}

// Opens the page, and then a file that has this family.
pub fn open_family(people: List<Person>, transfers: List<Transfer> = []) -> BrowserTab {
  tab = open_page()
  open_copy(tab, json.encode(ranch_of(people, transfers, name: "Dry Creek")))
  expect tab.texts(css("h1")) == ["Dry Creek"]
  tab
}

// Returns each question for the lawyer and then its reason, and goes back to the Family tab.
pub fn read_questions(tab: BrowserTab) -> List<Text> {
  tab.click("For the lawyer")
  asked = tab.texts(css(".questions li > *"))
  tab.click("Family")
  asked
}

pub fn choose(tab: BrowserTab, name: Str) { tab.click(css(".member .name", text: name)) }

pub fn begin_gift(tab: BrowserTab, from: Str, to: Str, date: Str, amount: Str) {
  choose(tab, from)
  tab.click("Gift or sale")
  tab.type("Date", date)
  tab.type("To", to)
  tab.type("Amount", amount)
}

pub fn begin_death(tab: BrowserTab, name: Str, date: Str) {
  choose(tab, name)
  tab.click("Record a death")
  tab.type("Date of death", date)
}

pub fn portion_field(row: Int) -> Text {
  css("[aria-label='Bequest {row}'] input:not([type=checkbox])")
}

pub fn basis_field(row: Int) -> Text { "Bequest {row} is a portion of" }

pub fn add_bequest(tab: BrowserTab, to: Str, amount: Str, of: Str? = none) {
  tab.click("Add a bequest")
  row = tab.count(css(".bequest"))
  tab.type("Bequest {row} to", to)
  tab.type(portion_field(row), amount)
  if of is some(basis) { tab.type(basis_field(row), basis) }
}

// Returns true if the first element is that many times as wide as the second.
pub fn is_wider_by(tab: BrowserTab, first: Str, times: F64, second: Str) -> Bool {
  (tab.bounding_box(css(first)).width - times * tab.bounding_box(css(second)).width).abs() < 0.5
}
