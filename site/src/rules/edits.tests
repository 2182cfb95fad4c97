import ./example
import ./helpers { day, gift }
import ./history
import ./random_ranch { random_ranch }

// Describes everything by name, so that it doesn't depend on anyone's position.
fn facts(of: Ranch) -> List<Text> {
  people = of.family
  links = people.people.map(person => {
    above = person.listed_under().map(id => people.name(id)) else ""
    heir = person.death?.left_to.map(id => people.name(id)) else ""
    tie = if person.tie is :spouse_of(_) { "as a spouse" } else { "" }
    born = person.born.map(date => "{date}") else ""
    died = person.death.map(it => "{it.date} {it.method.name}") else ""
    will = (person.death?.bequests else []).map(
      it => "{it.portion.text()} of the {it.basis.name} to {people.name(it.to)} {it.only_if_survives}"
    )
    "{person.name} under {above}, {tie} born {born}, died {died}, left {will.join(", ")} and the rest to {heir}."
  })

  // A transfer's position settles its place within a day.
  moves = List.filled_by(of.transfers.size, position => {
    it = of.transfers[position]
    "{position}: {people.name(it.from)} {it.kind.verb} {it.portion.text()} of the {it.basis.name} "
      + "to {people.name(it.to)} on {it.date}"
  })

  (links + moves).sorted()
}

fn facts_without(of: Ranch, name: Str) -> List<Text> {
  facts(of).filter(fact => not fact.starts_with("{name} under"))
}

fn final_shares(of: Ranch) -> List<Text> {
  last = history.shares_on(of, history.replay(of), day(99))
  last.holders().map(id => "{of.family.name(id)} {last.of(id).text()}").sorted()
}

test "removing someone changes nothing about anyone else" (seed: u64) {
  entered = random_ranch(seed, has_wills: each(false, true))
  for id, person in entered.family.people {
    if why_needed(entered, id) is not none { continue }
    expect facts(remove_person(entered, id)) == facts_without(entered, person.name)
  }
}

test "moving someone changes nothing but who they're under" (seed: u64, pick: u8) {
  entered = random_ranch(seed, has_wills: each(false, true))
  id = 1 + Int(pick) % (entered.family.size() - 1)
  person = entered.family.people[id]
  for parent in entered.family.everyone() {
    if outline.household(entered.family, id).has(parent) { continue }

    moved = change_person(entered, id, Person { ..person, tie: :child_of(parent) })
    expect facts_without(moved, person.name) == facts_without(entered, person.name)
    expect facts(moved)
      .any(it => it.starts_with("{person.name} under {entered.family.name(parent)},"))

    // Moving them back undoes it, though people's positions may now differ.
    new_id = moved.family.find(person.name) else panic("they're still there")
    :child_of(former) = person.tie else continue
    former_id = moved.family.find(entered.family.name(former)) else panic("they're still there")
    back = change_person(moved, new_id, Person {
      ..moved.family.people[new_id],
      tie: :child_of(former_id),
    })

    expect facts(back) == facts(entered) and final_shares(back) == final_shares(entered)
  }
}

test "someone that anything depends on can't be removed" {
  silveira = example.silveira_ranch()
  expect why_needed(silveira, 0) == "Manuel is the first owner, so can’t be removed."
  expect why_needed(silveira, 1) == "To remove Amélia, first change who takes Manuel’s estate."
  expect why_needed(silveira, 3)
    == "To remove Rosa, first move or remove the people listed under them."
  expect why_needed(silveira, 19) == "To remove Valley Hullers, first delete their gifts and sales."
  expect why_needed(silveira, 6) is none
}

test "someone who's named in a bequest can't be removed, even if it lapsed" {
  people = [
    helpers.person("Ida", died: 2000, bequests: [helpers.bequest(2, "1/3")]),
    helpers.person("Jo"),
    helpers.person("Kit", died: 1990),
  ]

  entered = helpers.ranch_of(people)
  expect why_needed(entered, 1) is none
  expect why_needed(entered, 2)
    == "To remove Kit, first take Ida’s bequest to them out of the will."
}

test "changing or deleting a transfer leaves the others in their order" {
  silveira = example.silveira_ranch()
  (entered, added) = (silveira.transfers, gift(1990, 2, 6, "1/9"))
  expect put_transfer(silveira, none, added).transfers == entered + [added]
  expect put_transfer(silveira, 1, added).transfers == [entered[0], added, entered[2]]
  expect remove_transfer(silveira, 0).transfers == [entered[1], entered[2]]
}
