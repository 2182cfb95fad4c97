// What a death does to the shares.
import time { Date }
import ./bequests { Fit }
import ./by_branch
import ./by_generation
import ./counting
import ./family { Bequest, Death, Family, Id, Method }
import ./fraction { Fraction }
import ./shares { Lot, Shares, is_apportioned, is_handover }

part estates_proofs

// `held` is the share of the ranch that the deceased held when they died. Whether their bequests
// fit in it is decided once, here.
pub type Estate {
  pub readonly deceased: Id,
  pub readonly death: Death,
  pub readonly held: Fraction,
  pub readonly fit: Fit,
}
  claim (@fit == :fits) == bequests.fit_in(@death.bequests, @held)

pub fn Estate.new(deceased: Id, death: Death, held: Fraction) -> Estate {
  claim result.deceased == deceased and result.death == death and result.held == held

  Estate { deceased, death, held, fit: bequests.fit_of(death.bequests, held) }
}

pub fn Estate.with_method(self, method: Method) -> Estate {
  Estate { ..self, death: Death { ..@death, method } }
}

// A bequest, and who takes it. It has no lot if it lapsed.
pub data Clause { bequest: Bequest, lot: Lot? }

// There's a clause for each bequest, in the will's order, and `total` is all that each person takes
// of the estate. If the rest has no heir, its taker is the deceased, and the page shows it as
// unresolved. A lot's portion is of the estate, and not of the ranch.
pub data Settlement { estate: Estate, clauses: List<Clause>, rest: Lot, total: Shares }

pub fn Settlement.has_taken_bequest(self) -> Bool { @clauses.any(it => it.lot is not none) }

// A rest that has no heir stays under the dead person's name.
pub fn Settlement.leaves_unresolved(self) -> Bool { @total.has_any(@estate.deceased) }

pub fn settle(family: Family, estate: Estate) -> Settlement {
  require not estate.held.is_zero() and estate.deceased < family.size()
  require family.people[estate.deceased].has_died_by(estate.death.date)
  require line_head(estate.deceased, estate.death) < family.size()
  require every bequest in estate.death.bequests { bequest.to < family.size() }
  claim result.estate == estate and is_settlement(family, result)
  claim has_usual_takers(family, result)

  Estate { deceased, death, .. } = estate
  clauses = death.bequests.map(bequest => Clause { bequest, lot: lot_for(family, estate, bequest) })
  bequeathed = lots_in(clauses)
  head = line_head(deceased, death)
  takers = heirs(family, head, death) else Shares.sole(family.size(), deceased)
  (total, portion) = Shares.apportioned(bequeathed, takers)
  prove every id in 0..family.size() {
    if not family.is_living(id, death.date) {
      (if takers.part(id) == 0 { total.part(id) == 0 })
        and if takers.part(id) == takers.whole.value() {
          portion.is_lowest_form_of(total.part(id), total.whole.value())
        }
    }
  } by {
    only_the_rest_reaches(total, bequeathed, portion, takers, id)
  }

  Settlement { estate, clauses, rest: Lot { head, portion, takers }, total }
}

// Returns none if the bequest lapses.
fn lot_for(family: Family, estate: Estate, bequest: Bequest) -> Lot? {
  require not estate.held.is_zero() and bequest.to < family.size()
  claim is_clause(family, estate, Clause { bequest, lot: result })
  claim if result is some(lot) { heirs(family, lot.head, estate.death) == lot.takers }

  if estate.fit != :fits { return none }
  if bequest.only_if_survives and not family.is_living(bequest.to, estate.death.date) {
    return none
  }

  takers = try heirs(family, bequest.to, estate.death)
  Lot { head: bequest.to, portion: bequests.portion_of_estate(bequest, estate.held), takers }
}

pub fn lots_in(clauses: [Clause]) -> List<Lot> { clauses.filter_map(clause => clause.lot) }

// Returns how a lot that's left to the head's line is divided, or none if there's nobody to take
// it.
pub fn heirs(family: Family, head: Id, death: Death) -> Shares? {
  require head < family.size()
  claim (result is none) == not family.has_surviving_line(head, death.date)
  claim if result is some(division) { is_division(family, head, death, division) }

  // What's left to someone who's living is all theirs, and none of it is their children's.
  claim if family.is_living(head, death.date) {
    result is some(division) and division.part(head) == division.whole.value()
  }

  if not family.line_survives(head, death.date) { return none }

  division = match death.method {
    :by_branch => by_branch.divide(family, head, death.date)
    :by_generation => by_generation.divide(family, head, death.date)
  }

  proof living_head_takes_all(family, division, head, death.date)
  division
}

// The rest goes to one person's line. That's the deceased's own, unless it was left to someone.
pub fn line_head(deceased: Id, death: Death) -> Id {
  claim if death.left_to is none { result == deceased } else { death.left_to == result }

  death.left_to else deceased
}

pub spec fn is_settlement(family: Family, settled: Settlement) -> Bool {
  Estate { deceased, death, .. } = settled.estate
  (rest, total) = (settled.rest, settled.total)
  settled.clauses.size == death.bequests.size
    and (every i, clause in settled.clauses {
      clause.bequest == death.bequests[i] and is_clause(family, settled.estate, clause)
    })
    and rest.head == line_head(deceased, death)
    and rest.head < family.size()
    and (if family.has_surviving_line(rest.head, death.date) {
      is_division(family, rest.head, death, rest.takers)
    } else {
      rest.takers.part(deceased) == rest.takers.whole.value()
    })
    and is_apportioned(total, lots_in(settled.clauses), rest.portion, rest.takers)
    and leaves_only_an_heirless_rest(family, settled)
}

// It has a lot just when its bequest is taken, and that's the bequest's portion for its line.
spec fn is_clause(family: Family, estate: Estate, clause: Clause) -> Bool {
  (bequest, death) = (clause.bequest, estate.death)
  (clause.lot is not none) == bequests.is_taken(family, death, estate.held, bequest)
    and if clause.lot is some(lot) {
      lot.head == bequest.to
        and bequests.is_portion_of_estate(lot.portion, bequest, estate.held)
        and is_division(family, lot.head, death, lot.takers)
    }
}

// Nobody but the living takes anything. The deceased keeps exactly the rest if that has no heir,
// and otherwise nothing.
spec fn leaves_only_an_heirless_rest(family: Family, settled: Settlement) -> Bool {
  Estate { deceased, death, .. } = settled.estate
  (rest, total) = (settled.rest, settled.total)
  rest.head < family.size()
    and total.parts.size == family.size()
    and (every id in 0..family.size() {
      if id != deceased and total.part(id) > 0 { family.is_living(id, death.date) }
    })
    and if family.has_surviving_line(rest.head, death.date) {
      total.part(deceased) == 0
    } else {
      rest.portion.is_lowest_form_of(total.part(deceased), total.whole.value())
    }
}

pub spec fn is_division(family: Family, head: Id, death: Death, division: Shares) -> Bool {
  division.parts.size == family.size()
    and family.goes_to_living_line(division, head, death.date)
    and family.goes_to_heirs(division, head, death.date)
    and match death.method {
      :by_branch => by_branch.has_equal_branches(family, division, head, death.date)
      :by_generation => by_generation.has_equal_generations(family, division)
        and by_generation.gives_one_portion_each(family, division, head, death.date)
    }
}

// This is worded from the outline alone. What goes to the line of someone's only spouse, who has
// died, gives the same by branch to each of that spouse's living children, whichever of the two
// they're listed under. By either method it passes over none of them.
pub proof fn no_child_of_a_couple_is_passed_over(
  family: Family,
  partner: Id,
  spouse: Id,
  death: Death,
  child: Id,
  sibling: Id,
) {
  require spouse < family.size() and family.people[spouse].has_died_by(death.date)
  require every id, person in family.people {
    (person.tie == :spouse_of(partner)) == (id == spouse)
  }

  require is_living_child_of_either(family, partner, spouse, child, death.date)
  require is_living_child_of_either(family, partner, spouse, sibling, death.date)
  claim if heirs(family, spouse, death) returns takers {
    takers is some(division)
      and division.part(child) > 0
      and if death.method == :by_branch {
        by_branch.line_total(family, division, child)
          == by_branch.line_total(family, division, sibling)
      }
  }

  prove family.is_counted_child(child, spouse) and family.is_counted_child(sibling, spouse)
  prove family.has_surviving_line(child, death.date)
    and family.has_surviving_line(sibling, death.date)
}

// One who's listed under the partner has to have been born after the spouse was, and within 300
// days of the spouse's death, as far as the dates are given.
spec fn is_living_child_of_either(
  family: Family,
  partner: Id,
  spouse: Id,
  child: Id,
  day: Date,
) -> Bool {
  person = family.people.get(child) else return false
  parent = family.people.get(spouse) else return false
  family.is_living(child, day)
    and (person.tie == :child_of(spouse)
      or (person.tie == :child_of(partner)
        and if person.born is some(born) {
          (if parent.born is some(own) { own < born })
            and if parent.death is some(death) {
              born.day_number() <= death.date.day_number() + 300
            }
        }))
}

// All that the deceased held is divided.
pub fn distribute(before: Shares, deceased: Id, division: Shares) -> Shares {
  require deceased < before.parts.size and division.parts.size == before.parts.size
  claim is_handover(before, result, deceased, before.part(deceased), division)

  before.handed_on(deceased, before.parts[deceased], division)
    else panic("it's just what they held")
}

// What the heirs gain and what's left unresolved come to exactly what the deceased held. Each side
// is counted in parts of the later whole.
pub proof fn all_that_was_held_is_accounted_for(
  before: Shares,
  after: Shares,
  deceased: Id,
  division: Shares,
) {
  require deceased < before.parts.size and division.parts.size == before.parts.size
  require is_handover(before, after, deceased, before.part(deceased), division)

  spec finer = division.whole.value()
  claim range_list(0, before.parts.size).sum(id => if id == deceased {
    after.part(id)
  } else {
    after.part(id) - before.part(id) * finer
  }) == before.part(deceased) * finer

  prove range_list(0, before.parts.size).sum(id => division.part(id)) == finer
  sum_scaled(
    range_list(0, before.parts.size),
    before.part(deceased),
    id => division.part(id),
    id => if id == deceased { after.part(id) } else { after.part(id) - before.part(id) * finer },
  )
}

// A bequest that doesn't lapse gives its line exactly its portion, of the estate or of the ranch,
// whatever the others are. So the line never ends up with less than that.
pub proof fn a_bequest_gives_its_line_its_portion(
  family: Family,
  settled: Settlement,
  bequest: Bequest,
) {
  spec death = settled.estate.death
  spec held = settled.estate.held

  require is_settlement(family, settled)
  require death.bequests.has(bequest) and bequests.is_taken(family, death, held, bequest)

  spec whole = settled.total.whole.value()
  spec due = bequests.numerator(bequest, held) * whole
  spec pieces = bequests.denominator(bequest, held)
  spec lots = lots_in(settled.clauses)
  claim any lot in lots {
    lot.head == bequest.to and line_takes(family, lot, whole) * pieces == due
  }

  claim by_branch.line_total(family, settled.total, bequest.to) * pieces >= due

  if death.bequests.find(bequest) is some(place)
      and settled.clauses[place].lot is some(lot)
      and lots.find(lot) is some(at) {
    lot_is_its_portion(family, lot, whole, death.date)
    prove lot.portion.equals(bequests.numerator(bequest, held), pieces)
    prove line_takes(family, lot, whole) * pieces == due
    prove every id in 0..family.size() { lot.part_in(whole, id) <= settled.total.part(id) } by {
      total_includes_lot(settled.total, lots, settled.rest.portion, settled.rest.takers, at, id)
    }

    sum_le(
      range_list(0, family.size()),
      id => if family.is_in_line(id, lot.head) { lot.part_in(whole, id) } else { 0 },
      id => if family.is_in_line(id, lot.head) { settled.total.part(id) } else { 0 },
    )
    prove line_takes(family, lot, whole) <= by_branch.line_total(family, settled.total, bequest.to)
  }
}

// Two wills that differ only in the order of their bequests give everyone the same share.
pub proof fn order_changes_no_figure(family: Family, one: Settlement, other: Settlement) {
  spec (first, second) = (one.estate.death, other.estate.death)

  require are_rival_wills(family, one, other)
  require is_permutation(first.bequests, second.bequests)

  spec held = one.estate.held
  spec whole = one.total.whole.value() * other.total.whole.value()
  claim every id in 0..family.size() {
    one.total.part(id) * other.total.whole.value() == other.total.part(id) * one.total.whole.value()
  } by {
    // The same bequests are taken, so as much is handed out, and each person has as much of that.
    bequests.order_does_not_change_the_fit(first.bequests, second.bequests, held)
    permutation_sum(first.bequests, second.bequests, it => given(family, first, held, whole, it))
    permutation_sum(
      first.bequests,
      second.bequests,
      it => received(family, first, held, whole, id, it),
    )
    totals_agree(family, one, other, id)
  }
}

// So do two whose bequests come to the same shares, whichever are written as portions of the ranch.
pub proof fn basis_changes_no_figure(family: Family, one: Settlement, other: Settlement) {
  spec (first, second) = (one.estate.death, other.estate.death)

  require are_rival_wills(family, one, other)
  require first.bequests.size == second.bequests.size
  require every i, it in first.bequests {
    bequests.are_alike(it, second.bequests[i], one.estate.held)
  }

  spec held = one.estate.held
  spec whole = one.total.whole.value() * other.total.whole.value()
  claim every id in 0..family.size() {
    one.total.part(id) * other.total.whole.value() == other.total.part(id) * one.total.whole.value()
  } by {
    bequests.wording_does_not_change_the_fit(first.bequests, second.bequests, held)
    alike_wills_give_alike(family, first, second.bequests, held, whole, id)
    prove first.bequests.sum(it => given(family, first, held, whole, it))
      == second.bequests.sum(it => given(family, first, held, whole, it))
    prove first.bequests.sum(it => received(family, first, held, whole, id, it))
      == second.bequests.sum(it => received(family, first, held, whole, id, it))
    totals_agree(family, one, other, id)
  }
}

// This is what `settle` claims of two wills for one estate, that differ only in their bequests.
spec fn are_rival_wills(family: Family, one: Settlement, other: Settlement) -> Bool {
  differ_only_in_bequests(one.estate.death, other.estate.death)
    and one.estate.deceased == other.estate.deceased
    and one.estate.held == other.estate.held
    and one.estate.held.numerator.value() > 0
    and is_settlement(family, one)
    and has_usual_takers(family, one)
    and is_settlement(family, other)
    and has_usual_takers(family, other)
}

spec fn differ_only_in_bequests(first: Death, second: Death) -> Bool {
  first.date == second.date and first.method == second.method and first.left_to == second.left_to
}

// This is what the head and all their descendants have from the lot, in parts of the whole estate.
spec fn line_takes(family: Family, lot: Lot, whole: Int) -> Int {
  range_list(0, family.size())
    .sum(id => if family.is_in_line(id, lot.head) { lot.part_in(whole, id) } else { 0 })
}
