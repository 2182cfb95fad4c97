import ./edits
import ./helpers { day }
import ./outline
import ./random_ranch { random_ranch }

test "a form warns of just the late births that saving would give that person or their children" (
  seed: u64,
  born: u8,
) {
  entered = random_ranch(seed)
  for id, person in entered.family.people {
    parent = (id + born) % entered.family.size()
    if id == 0 or outline.household(entered.family, id).has(parent) { continue }

    changed = Person { ..person, name: "Moved", tie: :child_of(parent), born: day(born % 10) }
    saved = edits.change_person(entered, id, changed).family
    expected = saved.people
      .filter_map(other => of(saved, other))
      .filter(late => late.child == "Moved" or late.parent == "Moved")

    // A move can put their children in another order.
    expect around(entered.family, id, changed).sorted_by(late => late.child)
      == expected.sorted_by(late => late.child)
  }
}
