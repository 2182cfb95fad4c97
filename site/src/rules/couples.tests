import ./estates
import ./family { Person }
import ./outline
import ./random_ranch { random_ranch }

test "an estate raises a doubt about a spouse just if a child of theirs would take from it" (
  seed: u64,
) {
  entered = random_ranch(seed, has_wills: each(false, true))
  people = entered.family
  for step in history.replay(entered) {
    :divided(settled) = step.outcome else continue
    for spouse, person in people.people {
      :spouse_of(partner) = person.tie else continue
      if people.listed_children(partner)
          .all(child => people.counts_as_child(child, parent: spouse)) {
        continue
      }

      // A new child could take through the spouse's own spouse instead, which would show nothing.
      if outline.spouses(people, spouse).size == 1 { continue }

      newborn = Person { name: "Newborn", tie: :child_of(spouse), born: step.date }
      larger = Family { people: people.people + [newborn] }
      expect doubts(people, [step]).any(doubt => doubt.spouse == spouse)
        == estates.settle(larger, settled.estate).total.has_any(people.size())
    }
  }
}
