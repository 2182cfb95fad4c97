// Helpers that open the page, and fill in its forms.
import json
import test_tabs { BrowserTab, css, open_blank_tab }
import ../rules/family { Person }
import ../rules/helpers { ranch_of }
import ../rules/ranch { Transfer }

// The outline only draws the rows near the screen, so the window is tall enough for all of them.
pub fn open_page() -> BrowserTab {
  tab = open_blank_tab()
  tab.resize(1280, 1800)
  tab.visit("/")
  tab
}

pub fn open_copy(tab: BrowserTab, contents: [u8]) {
  tab.add_file("copy.json", "application/json", contents)
  tab.type(css("input[type=file]"), "copy.json")
}

// Opens the page, and then a file that has this family.
pub fn open_family(people: List<Person>, transfers: List<Transfer> = []) -> BrowserTab {
  tab = open_page()
  open_copy(tab, json.encode(ranch_of(people, transfers, name: "Dry Creek")))
  expect tab.texts(css("h1")) == ["Dry Creek"]
  tab
}

pub fn choose(tab: BrowserTab, name: Str) { tab.click(css(".member .name", text: name)) }

pub fn begin_gift(tab: BrowserTab, from: Str, to: Str, date: Str, amount: Str) {
  choose(tab, from)
  tab.click("Gift or sale")
  tab.type("Date", date)
  tab.type("To", to)
  tab.type("Amount", amount)
}

pub fn begin_death(tab: BrowserTab, name: Str, date: Str) {
  choose(tab, name)
  tab.click("Record a death")
  tab.type("Date of death", date)
}

pub fn change_estate(tab: BrowserTab, name: Str) {
  tab.click("Family")
  choose(tab, name)
  tab.click("Change the estate")
}

pub fn portion_field(row: Int) -> Text {
  css("[aria-label='Bequest {row}'] input:not([type=checkbox])")
}

pub fn basis_field(row: Int) -> Text { "Bequest {row} is a portion of" }

pub fn add_bequest(tab: BrowserTab, to: Str, amount: Str, of: Str? = none) {
  tab.click("Add a bequest")
  row = tab.count(css(".bequest"))
  tab.type("Bequest {row} to", to)
  tab.type(portion_field(row), amount)
  if of is some(basis) { tab.type(basis_field(row), basis) }
}
