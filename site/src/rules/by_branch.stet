// Division by branch, which lawyers call per stirpes.
import time { Date }
import ./family { Family, Id }
import ./shares { Shares }

part by_branch_proofs

// If `head` is living, they take it all. Otherwise it's cut equally among their children's
// surviving lines, and each of those portions goes on down in the same way.
pub fn divide(family: Family, head: Id, day: Date) -> Shares {
  require head < family.size()
  proved require family.has_surviving_line(head, day)
  claim result.parts.size == family.size()
  claim family.goes_to_living_line(result, head, day)
  claim family.goes_to_heirs(result, head, day)
  claim has_equal_branches(family, result, head, day)

  if family.is_living(head, day) {
    heir = Shares.sole(family.size(), head)
    proof nothing_passes_the_living(family, heir, head, day)
    proof family.living_head_is_only_heir(head, day)
    return heir
  }

  lines = family.surviving_lines(head, day)
  var shares = divide(family, lines[0], day)
  var parts_per_line = copy shares.whole
  proof totals_of_one_line(family, shares, head, lines[0], day)
  for i in 1..lines.size {
    invariant shares.parts.size == family.size() and parts_per_line.value() > 0
    invariant family.goes_to_living_line(shares, head, day)
    invariant goes_to_heirs_of(family, shares, lines[..i], day)
    invariant has_equal_branches_below(family, shares, head, day)
    invariant every child in 0..family.size() {
      if family.is_counted_child(child, head) {
        line_total(family, shares, child)
          == if lines[..i].has(child) { parts_per_line.value() } else { 0 }
      }
    }

    line = divide(family, lines[i], day)
    wider = shares.joined(line, parts_per_line)
    proof totals_of_one_line(family, line, head, lines[i], day)
    proof totals_add(family, shares, line.whole.value(), line, parts_per_line.value(), wider)
    proof heirs_add(family, shares, line, parts_per_line.value(), wider, lines, i, day)
    shares = wider
    parts_per_line = parts_per_line.mul(line.whole)
  }

  proof family.heirs_are_childrens_heirs(head, day)
  shares
}

// Take any two siblings among the head's descendants, in any generation. If both of their lines
// survive, then those lines receive exactly the same.
pub spec fn has_equal_branches(family: Family, shares: Shares, head: Int, day: Date) -> Bool {
  every parent in 0..family.size() {
    if family.is_in_line(parent, head) { treats_children_alike(family, shares, parent, day) }
  }
}

pub spec fn treats_children_alike(family: Family, shares: Shares, parent: Int, day: Date) -> Bool {
  every a in 0..family.size() {
    every b in 0..family.size() {
      if family.is_counted_child(a, parent)
          and family.has_surviving_line(a, day)
          and family.is_counted_child(b, parent)
          and family.has_surviving_line(b, day) {
        line_total(family, shares, a) == line_total(family, shares, b)
      }
    }
  }
}

// This is what a person and all their descendants have between them.
pub spec fn line_total(family: Family, shares: Shares, head: Int) -> Int {
  range_list(0, family.size())
    .sum(person => if family.is_in_line(person, head) { shares.part(person) } else { 0 })
}
