// The lemmas which follow each lot of an estate into everyone's total.
part of estates

proof fn living_head_takes_all(family: Family, division: Shares, head: Id, day: Date) {
  require head < family.size() and division.parts.size == family.size()
  require family.goes_to_heirs(division, head, day)
  claim if family.is_living(head, day) { division.part(head) == division.whole.value() }

  if family.is_living(head, day) { family.living_head_is_only_heir(head, day) }
}

proof fn only_the_rest_reaches(
  total: Shares,
  lots: [Lot],
  rest: Fraction,
  others: Shares,
  id: Int,
) {
  require is_apportioned(total, lots, rest, others) and 0 <= id < total.parts.size
  require every lot in lots { lot.takers.part(id) == 0 }
  claim if others.part(id) == 0 { total.part(id) == 0 }
  claim if others.part(id) == others.whole.value() {
    rest.is_lowest_form_of(total.part(id), total.whole.value())
  }

  prove lots.sum(lot => lot.part_in(total.whole.value(), id)) == 0
}

proof fn line_has_all(family: Family, division: Shares, head: Int, day: Date) {
  require division.parts.size == family.size() and family.goes_to_living_line(division, head, day)
  claim by_branch.line_total(family, division, head) == division.whole.value()
}

proof fn lot_is_its_portion(family: Family, lot: Lot, whole: Int, day: Date) {
  require lot.takers.parts.size == family.size() and whole > 0 and whole % lot.piece_count() == 0
  require family.goes_to_living_line(lot.takers, lot.head, day)
  claim line_takes(family, lot, whole) * lot.portion.denominator.value()
    == lot.portion.numerator.value() * whole

  spec times = whole / lot.piece_count() * lot.portion.numerator.value()
  line_has_all(family, lot.takers, lot.head, day)
  sum_scaled(
    range_list(0, family.size()),
    times,
    id => if family.is_in_line(id, lot.head) { lot.takers.part(id) } else { 0 },
    id => if family.is_in_line(id, lot.head) { lot.part_in(whole, id) } else { 0 },
  )
}

proof fn total_includes_lot(
  total: Shares,
  lots: [Lot],
  rest: Fraction,
  others: Shares,
  at: Int,
  id: Int,
) {
  require is_apportioned(total, lots, rest, others)
    and 0 <= at < lots.size
    and 0 <= id < total.parts.size
  claim total.part(id) >= lots[at].part_in(total.whole.value(), id)

  spec whole = total.whole.value()
  sum_without(lots, at, lot => lot.part_in(whole, id))
  sum_le(lots.without(at), _ => 0, lot => lot.part_in(whole, id))
  prove whole - lots.sum(lot => lot.size_in(whole)) >= 0
}
