// Sorts the holders into living owners, and the dead whose shares had no heir. Only the living
// can be part of a majority.
import time { Date }
import ./family { Family, Id }
import ./majority { Bloc }
import ./outline
import ./shares { Shares }

pub fn owners(family: Family, shares: Shares, day: Date) -> List<Id> {
  outline.in_order(family)
    .filter(id => shares.has_any(id) and not family.people[id].has_died_by(day))
}

pub fn unresolved(family: Family, shares: Shares, day: Date) -> List<Id> {
  outline.in_order(family).filter(id => shares.has_any(id) and family.people[id].has_died_by(day))
}

pub fn owner_blocs(family: Family, shares: Shares, day: Date) -> List<Bloc> {
  owners(family, shares, day)
    .map(id => Bloc { label: family.name(id), people: [id], parts: shares.parts[id] })
}

// A bloc has all of its branch who are living, so that it can be weighed in another reading too.
pub fn branch_blocs(family: Family, shares: Shares, day: Date) -> List<Bloc> {
  outline.groups(family).filter_map(group => {
    people = group.members.filter(id => not family.people[id].has_died_by(day))
    parts = shares.parts_of(people)
    if parts.is_zero() { none } else { Bloc { label: group.label, people, parts } }
  })
}
