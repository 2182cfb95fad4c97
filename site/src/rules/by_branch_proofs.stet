// The lemmas which show that division by branch reaches every heir, and treats siblings' lines
// alike.
part of by_branch

spec fn goes_to_heirs_of(family: Family, shares: Shares, heads: [Id], day: Date) -> Bool {
  every person in 0..family.size() {
    (shares.part(person) > 0) == any head in heads { family.is_heir(person, head, day) }
  }
}

proof fn heirs_add(
  family: Family,
  a: Shares,
  b: Shares,
  b_times: Int,
  sum: Shares,
  heads: [Id],
  i: Int,
  day: Date,
) {
  require 0 <= i < heads.size and b_times > 0
  require goes_to_heirs_of(family, a, heads[..i], day) and family.goes_to_heirs(b, heads[i], day)
  require every person in 0..family.size() {
    sum.part(person) == a.part(person) * b.whole.value() + b.part(person) * b_times
  }

  claim goes_to_heirs_of(family, sum, heads[..i + 1], day)
}

spec fn has_equal_branches_below(family: Family, shares: Shares, head: Int, day: Date) -> Bool {
  every parent in 0..family.size() {
    if parent != head and family.is_in_line(parent, head) {
      treats_children_alike(family, shares, parent, day)
    }
  }
}

proof fn nothing_passes_the_living(family: Family, shares: Shares, head: Int, day: Date) {
  require every person in 0..family.size() { person == head or shares.part(person) == 0 }
  claim has_equal_branches(family, shares, head, day)
}

// What goes to one child's line counts in full for that child, and not at all for their siblings.
proof fn totals_of_one_line(family: Family, shares: Shares, head: Int, child: Int, day: Date) {
  require family.is_counted_child(child, head) and shares.parts.size == family.size()
  require family.goes_to_living_line(shares, child, day)
  require has_equal_branches(family, shares, child, day)
  claim family.goes_to_living_line(shares, head, day)
  claim has_equal_branches_below(family, shares, head, day)
  claim every other in 0..family.size() {
    if family.is_counted_child(other, head) {
      line_total(family, shares, other) == if other == child { shares.whole.value() } else { 0 }
    }
  }

  prove every person in 0..family.size() {
    if family.is_in_line(person, child) { family.is_in_line(person, head) }
  } by {
    family.line_is_within_parents(person, child, head)
  }

  prove line_total(family, shares, child) == shares.whole.value()
  prove every other in 0..family.size() {
    if other != head and family.is_in_line(other, head) and not family.is_in_line(other, child) {
      line_total(family, shares, other) == 0
    }
  } by {
    other_line_has_nothing(family, shares, head, child, other, day)
  }
}

proof fn other_line_has_nothing(
  family: Family,
  shares: Shares,
  head: Int,
  child: Int,
  other: Int,
  day: Date,
) {
  require family.is_counted_child(child, head) and other != head and family.is_in_line(other, head)
  require not family.is_in_line(other, child)
  require family.goes_to_living_line(shares, child, day)
  claim line_total(family, shares, other) == 0

  prove every person in 0..family.size() {
    not (family.is_in_line(person, child) and family.is_in_line(person, other))
  } by {
    lines_that_meet_are_nested(family, person, child, other)
  }
}

// That isn't so of a spouse's line, which shares the couple's children with their partner's.
proof fn lines_that_meet_are_nested(family: Family, person: Int, a: Int, b: Int) {
  require family.rank(a) >= 0 and family.rank(b) >= 0
  claim if family.is_in_line(person, a) and family.is_in_line(person, b) {
    family.is_in_line(a, b) or family.is_in_line(b, a)
  }
}

proof fn totals_add(family: Family, a: Shares, a_times: Int, b: Shares, b_times: Int, sum: Shares) {
  require every person in 0..family.size() {
    sum.part(person) == a.part(person) * a_times + b.part(person) * b_times
  }

  claim every head in 0..family.size() {
    line_total(family, sum, head)
      == line_total(family, a, head) * a_times + line_total(family, b, head) * b_times
  } by {
    first_totals_add(family, a, a_times, b, b_times, sum, head, family.size())
  }
}

spec fn first_total(family: Family, shares: Shares, head: Int, count: Int) -> Int {
  range_list(0, count)
    .sum(person => if family.is_in_line(person, head) { shares.part(person) } else { 0 })
}

proof fn first_totals_add(
  family: Family,
  a: Shares,
  a_times: Int,
  b: Shares,
  b_times: Int,
  sum: Shares,
  head: Int,
  count: Int,
) {
  require count >= 0
  require every person in 0..count {
    sum.part(person) == a.part(person) * a_times + b.part(person) * b_times
  }

  claim first_total(family, sum, head, count)
    == first_total(family, a, head, count) * a_times + first_total(family, b, head, count) * b_times

  if count > 0 {
    first_totals_add(family, a, a_times, b, b_times, sum, head, count - 1)
  }
}
