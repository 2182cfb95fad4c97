// Sorts the holders into living owners, and the dead whose shares had no heir.
import time { Date }
import ./family { Family, Id }
import ./outline
import ./shares { Shares }

pub fn owners(family: Family, shares: Shares, day: Date) -> List<Id> {
  outline.in_order(family)
    .filter(id => shares.has_any(id) and not family.people[id].has_died_by(day))
}

pub fn unresolved(family: Family, shares: Shares, day: Date) -> List<Id> {
  outline.in_order(family).filter(id => shares.has_any(id) and family.people[id].has_died_by(day))
}
