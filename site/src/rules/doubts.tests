import ./edits
import ./helpers { day }
import ./outline
import ./random_ranch { random_ranch }

// A move can put someone's children in another order, so these are sorted by name.
fn births_in(found: [Doubt]) -> List<LateBirth> {
  found
    .map(doubt => if doubt is :late_birth(late) { late } else { panic("it's not about a birth") })
    .sorted_by(late => late.child)
}

test "a form warns of just the late births that saving would give that person or their children" (
  seed: u64,
  born: u8,
) {
  entered = random_ranch(seed)
  for id, person in entered.family.people {
    parent = (id + born) % entered.family.size()
    if id == 0 or outline.household(entered.family, id).has(parent) { continue }

    changed = Person { ..person, name: "Moved", tie: :child_of(parent), born: day(born % 10) }
    saved = edits.change_person(entered, id, changed).family
    expected =
      births_in(late_births(saved)).filter(it => it.child == "Moved" or it.parent == "Moved")
    expect births_in(late_births_around(entered.family, id, changed)) == expected
  }
}

test "an estate raises a doubt about a spouse just if a child of theirs would take from it" (
  seed: u64,
) {
  entered = random_ranch(seed, has_wills: each(false, true))
  people = entered.family
  for step in history.replay(entered) {
    :divided(settled) = step.outcome else continue
    for spouse, person in people.people {
      :spouse_of(partner) = person.tie else continue
      if people.listed_children(partner)
          .all(child => people.counts_as_child(child, parent: spouse)) {
        continue
      }

      // A new child could take through the spouse's own spouse instead, which would show nothing.
      if outline.spouses(people, spouse).size == 1 { continue }

      newborn = Person { name: "Newborn", tie: :child_of(spouse), born: step.date }
      larger = Family { people: people.people + [newborn] }
      expect passed_over(people, [step]).any(possible => possible.spouse == spouse)
        == estates.settle(larger, settled.estate).total.has_any(people.size())
    }
  }
}
