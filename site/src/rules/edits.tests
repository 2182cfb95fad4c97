import ./example
import ./random_ranch { random_ranch }

// Describes everything by name, so that it doesn't depend on anyone's position.
fn facts(of: Ranch) -> List<Text> {
  people = of.family
  links = people.people.map(person => {
    above = person.listed_under().map(id => people.name(id)) else ""
    heir = person.death?.left_to.map(id => people.name(id)) else ""
    "{person.name} under {above}, left to {heir}."
  })

  (links + of.transfers.map(it => "{people.name(it.from)} to {people.name(it.to)}")).sorted()
}

fn facts_without(of: Ranch, name: Str) -> List<Text> {
  facts(of).filter(fact => not fact.starts_with("{name} under"))
}

test "removing someone changes nothing about anyone else" (seed: u64) {
  entered = random_ranch(seed)
  for id, person in entered.family.people {
    if why_needed(entered, id) is not none { continue }
    expect facts(remove_person(entered, id)) == facts_without(entered, person.name)
  }
}

test "moving someone changes nothing but who they're under" (seed: u64, pick: u8) {
  entered = random_ranch(seed)
  id = 1 + Int(pick) % (entered.family.size() - 1)
  person = entered.family.people[id]
  for parent in entered.family.everyone() {
    if outline.household(entered.family, id).has(parent) { continue }

    moved = change_person(entered, id, Person { ..person, tie: :child_of(parent) })
    expect facts_without(moved, person.name) == facts_without(entered, person.name)
    expect facts(moved)
      .any(it => it.starts_with("{person.name} under {entered.family.name(parent)},"))
  }
}

test "someone that anything depends on can't be removed" {
  silveira = example.silveira_ranch()
  expect why_needed(silveira, 0) == "Manuel is the first owner, so can’t be removed."
  expect why_needed(silveira, 1) == "To remove Amélia, first change who takes Manuel’s estate."
  expect why_needed(silveira, 3)
    == "To remove Rosa, first move or remove the people listed under them."
  expect why_needed(silveira, 19) == "To remove Valley Hullers, first delete their gifts and sales."
  expect why_needed(silveira, 6) is none
}
