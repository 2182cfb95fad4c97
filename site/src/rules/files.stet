// Reads a downloaded copy of a ranch, which may have been mended in a text editor.
import json { Node }
import time { Date }
import ./checks
import ./ranch { Ranch }

pub type Refusal = damaged | mistake(Text)

// Decoding skips a field that it doesn't know, and can't say which name or date is wrong, so the
// file is looked over first. Strict decoding would also refuse harmless things, such as a null
// note.
pub fn read(text: Str) -> Ranch fails Refusal {
  claim if succeeds { checks.is_sensible(result) }

  file = json.parse_with(text, json.Options { allow_duplicates: true }) catch _ { fail :damaged }
  if (slip_in(file.root(), :ranch) else repeated_name(file.root())) is some(slip) {
    fail :mistake(slip)
  }

  opened = json.try_decode<Ranch>(text) else fail :damaged
  if checks.ranch_problem(opened) is some(problem) { fail :mistake(problem) }
  opened
}

type Part = ranch | family | person | tie | death | bequest | transfer | portion | date | value

// These are all the fields that any version of the page has written, and what each one holds.
table held_in(part: Part, field: Str) -> Part? {
  :ranch                | "name"                                => :value
  :ranch                | "family"                              => :family
  :ranch                | "transfers"                           => :transfer
  :family               | "people"                              => :person
  :person               | "name"                                => :value
  :person               | "tie"                                 => :tie
  :person               | "born"                                => :date
  :person               | "death"                               => :death
  :tie                  | "child_of" or "spouse_of"             => :value
  :death                | "date"                                => :date
  :death                | "method" or "left_to"                 => :value
  :death                | "bequests"                            => :bequest
  :bequest              | "to" or "basis" or "only_if_survives" => :value
  :bequest or :transfer | "portion"                             => :portion
  :transfer             | "date"                                => :date
  :transfer             | "kind" or "from" or "to" or "basis" or "note" => :value
  :portion              | "numerator" or "denominator"          => :value
  _                     | _                                     => none
}

// Finds a field that doesn't belong, or a date that can't be read, in one such part or a list of
// them.
fn slip_in(node: Node, part: Part) -> Text? {
  if part == :date and node.has_value() { return date_slip(node) }

  for item in node.as_list() else json.no_items {
    if slip_in(item, part) is some(slip) { return slip }
  }

  var seen = Set<Text>()
  for field in node.as_object() else json.no_members {
    inner = held_in(part, field.name) else return "“{field.name}” isn’t a field of a {part.name}."
    if seen.has(field.name) { return "“{field.name}” is given twice for one {part.name}." }
    seen.add(field.name)
    if slip_in(field.value, inner) is some(slip) { return slip }
  }

  none
}

fn date_slip(node: Node) -> Text? {
  written: Text = node.as_text() else node.json()
  if Date.parse(written) is not none { return none }
  "“{written}” isn’t a date. Write a day that’s in the calendar, such as 1975-04-09."
}

fn repeated_name(ranch: Node) -> Text? {
  var seen = Set<Text>()
  for person in ranch.at("family").at("people").as_list() else json.no_items {
    name = person.at("name").as_text() else continue
    if seen.has(name) { return checks.name_is_taken(name) }
    seen.add(name)
  }

  none
}
