// What a will's bequests come to, and which of them lapse. `held` is always the share of the ranch
// that the deceased held, which is their estate.
import ./counting
import ./family { Bequest, BequestBasis, Death, Family }
import ./fraction { Fraction, nat }

part bequests_proofs

// Returns those that are taken, and then those that lapse.
pub fn sort_out(family: Family, death: Death, held: Fraction) -> (List<Bequest>, List<Bequest>) {
  require every bequest in death.bequests { bequest.to < family.size() }
  claim result.0 == death.bequests.filter(bequest => is_taken(family, death, held, bequest))
  claim result.1 == death.bequests.filter(bequest => not is_taken(family, death, held, bequest))

  // No form allows this, but a later edit can leave the deceased with less.
  if are_too_much(death.bequests, held) { return ([], death.bequests) }

  var taken = List<Bequest>(), lapsed = List<Bequest>()
  for bequest in death.bequests {
    has_taker = if bequest.only_if_survives {
      family.is_living(bequest.to, death.date)
    } else {
      family.line_survives(bequest.to, death.date)
    }

    if has_taker { taken.push(bequest) } else { lapsed.push(bequest) }
  }

  (taken, lapsed)
}

// The person is living, or it may pass through them and has a descendant to go to.
pub spec fn is_taken(family: Family, death: Death, held: Fraction, bequest: Bequest) -> Bool {
  fit_in(death.bequests, held)
    and bequest.to < family.size()
    and (family.is_living(bequest.to, death.date)
      or (not bequest.only_if_survives and family.has_surviving_line(bequest.to, death.date)))
}

pub fn portion_of_estate(bequest: Bequest, held: Fraction) -> Fraction {
  require not held.is_zero()
  claim is_portion_of_estate(result, bequest, held)

  match bequest.basis {
    :estate => bequest.portion
    :ranch => bequest.portion.divided_by(held)
  }
}

// That portion of what they held is just what the bequest says.
pub spec fn is_portion_of_estate(portion: Fraction, bequest: Bequest, held: Fraction) -> Bool {
  match bequest.basis {
    :estate => portion == bequest.portion
    :ranch => portion.is_lowest_form_of(numerator(bequest, held), denominator(bequest, held))
  }
}

// These two give a bequest as a fraction of the estate. One of the ranch is divided by what was
// held.
pub spec fn numerator(bequest: Bequest, held: Fraction) -> Int {
  bequest.portion.numerator.value()
    * if bequest.basis == :ranch { held.denominator.value() } else { 1 }
}

pub spec fn denominator(bequest: Bequest, held: Fraction) -> Int {
  bequest.portion.denominator.value()
    * if bequest.basis == :ranch { held.numerator.value() } else { 1 }
}

// They're to one person, on the same terms, and come to the same share, however each is written.
pub spec fn are_alike(first: Bequest, second: Bequest, held: Fraction) -> Bool {
  first.to == second.to
    and first.only_if_survives == second.only_if_survives
    and numerator(first, held) * denominator(second, held)
      == numerator(second, held) * denominator(first, held)
}

pub fn are_too_much(bequests: [Bequest], held: Fraction) -> Bool {
  claim result == not fit_in(bequests, held)

  share_of_ranch(bequests, held).compare(held) > 0
}

// They're only too much because the deceased held so little, which takes a bequest of the ranch.
// Unlike a will that nobody could afford, a later edit can leave one of these in any ranch.
pub fn are_overdrawn(bequests: [Bequest], held: Fraction) -> Bool {
  bequests.any(it => it.basis == :ranch)
    and are_too_much(bequests, held)
    and not are_too_much(bequests, Fraction(1, 1))
}

// Returns how much of the ranch they come to, which may be more than was held.
pub fn share_of_ranch(bequests: [Bequest], held: Fraction) -> Fraction {
  claim result.equals(ranch_numerator(bequests, held), ranch_denominator(bequests, held))

  (of_ranch, of_estate) = (total_of(bequests, :ranch), total_of(bequests, :estate))
  scaled = of_estate.times(held)
  share = of_ranch.plus(scaled)
  spec ranch_bequests = bequests.filter(it => it.basis == :ranch)
  spec estate_bequests = bequests.filter(it => it.basis == :estate)
  proof product_is_exact(
    of_estate,
    total_numerator(estate_bequests),
    total_denominator(estate_bequests),
    held,
    scaled,
  )
  proof sum_is_exact(
    of_ranch,
    total_numerator(ranch_bequests),
    total_denominator(ranch_bequests),
    scaled,
    total_numerator(estate_bequests) * held.numerator.value(),
    total_denominator(estate_bequests) * held.denominator.value(),
    share,
  )
  share
}

// They come to no more of the ranch than was held.
pub spec fn fit_in(bequests: [Bequest], held: Fraction) -> Bool {
  ranch_numerator(bequests, held) * held.denominator.value()
    <= held.numerator.value() * ranch_denominator(bequests, held)
}

// These two give the total of those of the ranch, plus what was held times the others' total.
spec fn ranch_numerator(bequests: [Bequest], held: Fraction) -> Int {
  of_ranch = bequests.filter(it => it.basis == :ranch)
  of_estate = bequests.filter(it => it.basis == :estate)
  total_numerator(of_ranch) * (total_denominator(of_estate) * held.denominator.value())
    + (total_numerator(of_estate) * held.numerator.value()) * total_denominator(of_ranch)
}

spec fn ranch_denominator(bequests: [Bequest], held: Fraction) -> Int {
  claim result > 0

  total_denominator(bequests.filter(it => it.basis == :ranch))
    * (total_denominator(bequests.filter(it => it.basis == :estate)) * held.denominator.value())
}

pub fn total_of(bequests: [Bequest], basis: BequestBasis) -> Fraction {
  total(bequests.filter(it => it.basis == basis))
}

fn total(bequests: [Bequest]) -> Fraction {
  claim result.is_lowest_form_of(total_numerator(bequests), total_denominator(bequests))

  var top = nat(0), bottom = nat(1)
  for bequest in bequests {
    top = top.mul(bequest.portion.denominator).add(bequest.portion.numerator.mul(bottom))
    bottom = bottom.mul(bequest.portion.denominator)
  }

  Fraction.reduced(top, bottom)
}

// These two add up the portions as a/b + c/d = (ad + cb)/bd.
spec fn total_numerator(bequests: [Bequest]) -> Int {
  last = bequests.last() else return 0
  earlier = bequests[..bequests.size - 1]
  total_numerator(earlier) * last.portion.denominator.value()
    + last.portion.numerator.value() * total_denominator(earlier)
}

spec fn total_denominator(bequests: [Bequest]) -> Int {
  claim result > 0

  last = bequests.last() else return 1
  total_denominator(bequests[..bequests.size - 1]) * last.portion.denominator.value()
}
