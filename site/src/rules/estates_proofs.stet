// The lemmas which follow each lot of an estate into everyone's total.
part of estates

proof fn living_head_takes_all(family: Family, division: Shares, head: Id, day: Date) {
  require head < family.size() and division.parts.size == family.size()
  require family.goes_to_heirs(division, head, day)
  claim if family.is_living(head, day) { division.part(head) == division.whole.value() }

  if family.is_living(head, day) { family.living_head_is_only_heir(head, day) }
}

proof fn only_the_rest_reaches(
  total: Shares,
  lots: [Lot],
  rest: Fraction,
  others: Shares,
  id: Int,
) {
  require is_apportioned(total, lots, rest, others) and 0 <= id < total.parts.size
  require every lot in lots { lot.takers.part(id) == 0 }
  claim if others.part(id) == 0 { total.part(id) == 0 }
  claim if others.part(id) == others.whole.value() {
    rest.is_lowest_form_of(total.part(id), total.whole.value())
  }

  prove lots.sum(lot => lot.part_in(total.whole.value(), id)) == 0
}

proof fn line_has_all(family: Family, division: Shares, head: Int, day: Date) {
  require division.parts.size == family.size() and family.goes_to_living_line(division, head, day)
  claim by_branch.line_total(family, division, head) == division.whole.value()
}

proof fn lot_is_its_portion(family: Family, lot: Lot, whole: Int, day: Date) {
  require lot.takers.parts.size == family.size() and whole > 0 and whole % lot.piece_count() == 0
  require family.goes_to_living_line(lot.takers, lot.head, day)
  claim line_takes(family, lot, whole) * lot.portion.denominator.value()
    == lot.portion.numerator.value() * whole

  spec times = whole / lot.piece_count() * lot.portion.numerator.value()
  line_has_all(family, lot.takers, lot.head, day)
  sum_scaled(
    range_list(0, family.size()),
    times,
    id => if family.is_in_line(id, lot.head) { lot.takers.part(id) } else { 0 },
    id => if family.is_in_line(id, lot.head) { lot.part_in(whole, id) } else { 0 },
  )
}

proof fn total_includes_lot(
  total: Shares,
  lots: [Lot],
  rest: Fraction,
  others: Shares,
  at: Int,
  id: Int,
) {
  require is_apportioned(total, lots, rest, others)
    and 0 <= at < lots.size
    and 0 <= id < total.parts.size
  claim total.part(id) >= lots[at].part_in(total.whole.value(), id)

  spec whole = total.whole.value()
  sum_without(lots, at, lot => lot.part_in(whole, id))
  sum_le(lots.without(at), _ => 0, lot => lot.part_in(whole, id))
  prove whole - lots.sum(lot => lot.size_in(whole)) >= 0
}

// Who takes a lot depends only on its head, and not on the rest of the will.
spec fn has_usual_takers(family: Family, settled: Settlement) -> Bool {
  Estate { deceased, death, .. } = settled.estate
  rest = settled.rest
  (every lot in lots_in(settled.clauses) {
    lot.head < family.size() and heirs(family, lot.head, death) == lot.takers
  })
    and rest.head < family.size()
    and match heirs(family, rest.head, death) {
      some(takers) => rest.takers == takers
      none => rest.takers.whole.value() == 1 and every id in 0..family.size() {
        rest.takers.part(id) == if id == deceased { 1 } else { 0 }
      }
    }
}

proof fn heirs_ignore_bequests(family: Family, first: Death, second: Death, head: Id) {
  require head < family.size() and differ_only_in_bequests(first, second)
  claim heirs(family, head, first) == heirs(family, head, second)
}

// These count the parts that a bequest hands out, and that one person has from it, if the estate is
// cut into `whole`.
spec fn given(family: Family, death: Death, held: Fraction, whole: Int, bequest: Bequest) -> Int {
  if not bequests.is_taken(family, death, held, bequest) { return 0 }
  bequests.size_in(bequest, held, whole)
}

spec fn received(
  family: Family,
  death: Death,
  held: Fraction,
  whole: Int,
  id: Int,
  bequest: Bequest,
) -> Int {
  if not bequests.is_taken(family, death, held, bequest) { return 0 }
  takers = heirs(family, bequest.to, death) else return 0
  bequests.size_in(bequest, held, whole) / takers.whole.value() * takers.part(id)
}

proof fn alike_wills_give_alike(
  family: Family,
  death: Death,
  others: [Bequest],
  held: Fraction,
  whole: Int,
  id: Int,
) {
  require held.numerator.value() > 0 and whole > 0
  require death.bequests.size == others.size
  require every i, it in death.bequests { bequests.are_alike(it, others[i], held) }
  claim death.bequests.sum(it => given(family, death, held, whole, it))
    == others.sum(it => given(family, death, held, whole, it))
  claim death.bequests.sum(it => received(family, death, held, whole, id, it))
    == others.sum(it => received(family, death, held, whole, id, it))

  prove every i, it in death.bequests {
    bequests.size_in(it, held, whole) == bequests.size_in(others[i], held, whole)
  } by {
    bequests.alike_have_one_size(death.bequests[i], others[i], held, whole)
  }

  counting.sum_pairwise(
    death.bequests,
    others,
    1,
    it => given(family, death, held, whole, it),
    it => given(family, death, held, whole, it),
  )
  counting.sum_pairwise(
    death.bequests,
    others,
    1,
    it => received(family, death, held, whole, id, it),
    it => received(family, death, held, whole, id, it),
  )
}

proof fn lot_is_its_bequest(
  lot: Lot,
  bequest: Bequest,
  held: Fraction,
  whole: Int,
  times: Int,
  id: Int,
) {
  require held.numerator.value() > 0 and whole > 0 and times > 0 and whole % lot.piece_count() == 0
  require bequests.is_portion_of_estate(lot.portion, bequest, held)

  spec size = bequests.size_in(bequest, held, whole * times)
  claim lot.size_in(whole) * times == size
  claim lot.part_in(whole, id) * times == size / lot.takers.whole.value() * lot.takers.part(id)

  prove lot.portion.equals(bequests.numerator(bequest, held), bequests.denominator(bequest, held))
  prove lot.size_in(whole) * times * bequests.denominator(bequest, held)
    == whole * times * bequests.numerator(bequest, held)
  index_splits(lot.size_in(whole) * times, 0, bequests.denominator(bequest, held))
  index_splits(
    whole / lot.piece_count() * lot.portion.numerator.value() * times,
    0,
    lot.takers.whole.value(),
  )
}

// The lots can be added up from the will itself, in parts that are `times` as fine.
proof fn lots_are_the_bequests(family: Family, settled: Settlement, times: Int, id: Int) {
  require is_settlement(family, settled) and has_usual_takers(family, settled)
  require settled.estate.held.numerator.value() > 0 and times > 0

  spec death = settled.estate.death
  spec held = settled.estate.held
  spec whole = settled.total.whole.value()
  claim lots_in(settled.clauses).sum(lot => lot.size_in(whole)) * times
    == death.bequests.sum(it => given(family, death, held, whole * times, it))
  claim lots_in(settled.clauses).sum(lot => lot.part_in(whole, id)) * times
    == death.bequests.sum(it => received(family, death, held, whole * times, id, it))

  spec fine = whole * times
  prove every clause in settled.clauses {
    if clause.lot is some(lot) {
      lot.size_in(whole) * times == given(family, death, held, fine, clause.bequest)
        and lot.part_in(whole, id) * times
          == received(family, death, held, fine, id, clause.bequest)
    }
  } by {
    if clause.lot is some(lot) {
      lot_is_its_bequest(lot, clause.bequest, held, whole, times, id)
    }
  }

  sum_over_lots(
    settled.clauses,
    death.bequests,
    times,
    lot => lot.size_in(whole),
    it => given(family, death, held, fine, it),
  )
  sum_over_lots(
    settled.clauses,
    death.bequests,
    times,
    lot => lot.part_in(whole, id),
    it => received(family, death, held, fine, id, it),
  )
}

// A bequest that lapses has no lot, and counts for nothing.
proof fn sum_over_lots(
  clauses: [Clause],
  will: [Bequest],
  times: Int,
  of_lot: fn(Lot) -> Int,
  of_bequest: fn(Bequest) -> Int,
) {
  require clauses.size == will.size and every i, clause in clauses {
    of_bequest(will[i]) == if clause.lot is some(lot) { of_lot(lot) * times } else { 0 }
  }

  claim lots_in(clauses).sum(of_lot) * times == will.sum(of_bequest)
  decreases will.size

  if will.size > 0 {
    sum_over_lots(clauses[..will.size - 1], will[..will.size - 1], times, of_lot, of_bequest)
  }
}

proof fn totals_agree(family: Family, one: Settlement, other: Settlement, id: Int) {
  spec (first, second) = (one.estate.death, other.estate.death)

  require are_rival_wills(family, one, other) and 0 <= id < family.size()
  require bequests.fit_in(first.bequests, one.estate.held)
    == bequests.fit_in(second.bequests, one.estate.held)

  spec held = one.estate.held
  spec whole = one.total.whole.value() * other.total.whole.value()

  require first.bequests.sum(it => given(family, first, held, whole, it))
    == second.bequests.sum(it => given(family, first, held, whole, it))
  require first.bequests.sum(it => received(family, first, held, whole, id, it))
    == second.bequests.sum(it => received(family, first, held, whole, id, it))

  claim one.total.part(id) * other.total.whole.value()
    == other.total.part(id) * one.total.whole.value()

  prove every head in 0..family.size() {
    heirs(family, head, first) == heirs(family, head, second)
  } by {
    heirs_ignore_bequests(family, first, second, head)
  }

  sum_same(
    second.bequests,
    it => given(family, first, held, whole, it),
    it => given(family, second, held, whole, it),
  )
  sum_same(
    second.bequests,
    it => received(family, first, held, whole, id, it),
    it => received(family, second, held, whole, id, it),
  )
  lots_are_the_bequests(family, one, other.total.whole.value(), id)
  lots_are_the_bequests(family, other, one.total.whole.value(), id)
  spec (a, b) = (one.total.whole.value(), other.total.whole.value())
  prove b * a == whole
  prove lots_in(other.clauses).sum(lot => lot.part_in(b, id)) * a
    == second.bequests.sum(it => received(family, second, held, whole, id, it))
  prove lots_in(one.clauses).sum(lot => lot.part_in(a, id)) * b
    == first.bequests.sum(it => received(family, first, held, whole, id, it))
  same_lots_give_the_same(one, other, id)
}

proof fn same_lots_give_the_same(one: Settlement, other: Settlement, id: Int) {
  require is_apportioned(one.total, lots_in(one.clauses), one.rest.portion, one.rest.takers)
  require is_apportioned(other.total, lots_in(other.clauses), other.rest.portion, other.rest.takers)
  require one.rest.takers.part(id) == other.rest.takers.part(id)
  require one.rest.takers.whole.value() == other.rest.takers.whole.value()
  require 0 <= id < one.total.parts.size and id < other.total.parts.size

  spec a = one.total.whole.value()
  spec b = other.total.whole.value()

  require lots_in(one.clauses).sum(lot => lot.size_in(a)) * b
    == lots_in(other.clauses).sum(lot => lot.size_in(b)) * a
  require lots_in(one.clauses).sum(lot => lot.part_in(a, id)) * b
    == lots_in(other.clauses).sum(lot => lot.part_in(b, id)) * a

  claim one.total.part(id) * b == other.total.part(id) * a

  spec pieces = one.rest.takers.whole.value()
  spec part = one.rest.takers.part(id)
  spec (size_a, size_b) = (
    lots_in(one.clauses).sum(lot => lot.size_in(a)),
    lots_in(other.clauses).sum(lot => lot.size_in(b)),
  )
  spec (had_a, had_b) = (
    lots_in(one.clauses).sum(lot => lot.part_in(a, id)),
    lots_in(other.clauses).sum(lot => lot.part_in(b, id)),
  )
  prove (one.total.part(id) - had_a) * pieces == (a - size_a) * part
  prove (other.total.part(id) - had_b) * pieces == (b - size_b) * part
  prove (one.total.part(id) * b - other.total.part(id) * a) * pieces == 0
}
