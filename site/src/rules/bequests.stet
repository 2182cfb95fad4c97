// What a will's bequests come to, and whether they fit in the estate. `held` is always the share of
// the ranch that the deceased held, which is their estate.
import ./counting
import ./family { Bequest, BequestBasis, Death, Family }
import ./fraction { Fraction, nat }

part bequests_proofs

// Unless the bequests fit, they all lapse. No form saves a will that doesn't, but a later edit can
// leave one `more_than_held` in any ranch. One that's `more_than_any_estate` would be too much even
// for someone who held the whole ranch, so it's a mistake, and Open refuses it.
pub type Fit = fits | more_than_held | more_than_any_estate

pub fn fit_of(bequests: [Bequest], held: Fraction) -> Fit {
  claim (result == :fits) == fit_in(bequests, held)
  claim if result != :fits {
    (result == :more_than_held) == fit_in(bequests, Fraction(1, 1))
  }

  if bequests.is_empty() or not come_to_more_than(bequests, held) { return :fits }
  if come_to_more_than(bequests, Fraction(1, 1)) { :more_than_any_estate } else { :more_than_held }
}

// The person is living, or it may pass through them and has a descendant to go to.
pub spec fn is_taken(family: Family, death: Death, held: Fraction, bequest: Bequest) -> Bool {
  fit_in(death.bequests, held)
    and bequest.to < family.size()
    and (family.is_living(bequest.to, death.date)
      or (not bequest.only_if_survives and family.has_surviving_line(bequest.to, death.date)))
}

pub fn portion_of_estate(bequest: Bequest, held: Fraction) -> Fraction {
  require not held.is_zero()
  claim is_portion_of_estate(result, bequest, held)

  match bequest.basis {
    :estate => bequest.portion
    :ranch => bequest.portion.divided_by(held)
  }
}

// That portion of what they held is just what the bequest says.
pub spec fn is_portion_of_estate(portion: Fraction, bequest: Bequest, held: Fraction) -> Bool {
  match bequest.basis {
    :estate => portion == bequest.portion
    :ranch => portion.is_lowest_form_of(numerator(bequest, held), denominator(bequest, held))
  }
}

// These two give a bequest as a fraction of the estate. One of the ranch is divided by what was
// held.
pub spec fn numerator(bequest: Bequest, held: Fraction) -> Int {
  bequest.portion.numerator.value()
    * if bequest.basis == :ranch { held.denominator.value() } else { 1 }
}

pub spec fn denominator(bequest: Bequest, held: Fraction) -> Int {
  bequest.portion.denominator.value()
    * if bequest.basis == :ranch { held.numerator.value() } else { 1 }
}

// They're to one person, on the same terms, and come to the same share, however each is written.
pub spec fn are_alike(first: Bequest, second: Bequest, held: Fraction) -> Bool {
  first.to == second.to
    and first.only_if_survives == second.only_if_survives
    and numerator(first, held) * denominator(second, held)
      == numerator(second, held) * denominator(first, held)
}

fn come_to_more_than(bequests: [Bequest], held: Fraction) -> Bool {
  claim result == not fit_in(bequests, held)

  share_of_ranch(bequests, held).compare(held) > 0
}

// Returns how much of the ranch they come to, which may be more than was held.
pub fn share_of_ranch(bequests: [Bequest], held: Fraction) -> Fraction {
  claim result.equals(ranch_numerator(bequests, held), ranch_denominator(bequests, held))

  (of_ranch, of_estate) = (total_of(bequests, :ranch), total_of(bequests, :estate))
  scaled = of_estate.times(held)
  share = of_ranch.plus(scaled)
  spec ranch_bequests = bequests.filter(it => it.basis == :ranch)
  spec estate_bequests = bequests.filter(it => it.basis == :estate)
  proof product_is_exact(
    of_estate,
    total_numerator(estate_bequests),
    total_denominator(estate_bequests),
    held,
    scaled,
  )
  proof sum_is_exact(
    of_ranch,
    total_numerator(ranch_bequests),
    total_denominator(ranch_bequests),
    scaled,
    total_numerator(estate_bequests) * held.numerator.value(),
    total_denominator(estate_bequests) * held.denominator.value(),
    share,
  )
  share
}

// They come to no more of the ranch than was held.
pub spec fn fit_in(bequests: [Bequest], held: Fraction) -> Bool {
  ranch_numerator(bequests, held) * held.denominator.value()
    <= held.numerator.value() * ranch_denominator(bequests, held)
}

// These two give the total of those of the ranch, plus what was held times the others' total.
spec fn ranch_numerator(bequests: [Bequest], held: Fraction) -> Int {
  of_ranch = bequests.filter(it => it.basis == :ranch)
  of_estate = bequests.filter(it => it.basis == :estate)
  total_numerator(of_ranch) * (total_denominator(of_estate) * held.denominator.value())
    + (total_numerator(of_estate) * held.numerator.value()) * total_denominator(of_ranch)
}

spec fn ranch_denominator(bequests: [Bequest], held: Fraction) -> Int {
  claim result > 0

  total_denominator(bequests.filter(it => it.basis == :ranch))
    * (total_denominator(bequests.filter(it => it.basis == :estate)) * held.denominator.value())
}

pub fn total_of(bequests: [Bequest], basis: BequestBasis) -> Fraction {
  total(bequests.filter(it => it.basis == basis))
}

fn total(bequests: [Bequest]) -> Fraction {
  claim result.is_lowest_form_of(total_numerator(bequests), total_denominator(bequests))

  var top = nat(0), bottom = nat(1)
  for bequest in bequests {
    top = top.mul(bequest.portion.denominator).add(bequest.portion.numerator.mul(bottom))
    bottom = bottom.mul(bequest.portion.denominator)
  }

  Fraction.reduced(top, bottom)
}

// These two add up the portions as a/b + c/d = (ad + cb)/bd.
spec fn total_numerator(bequests: [Bequest]) -> Int {
  last = bequests.last() else return 0
  earlier = bequests[..bequests.size - 1]
  total_numerator(earlier) * last.portion.denominator.value()
    + last.portion.numerator.value() * total_denominator(earlier)
}

spec fn total_denominator(bequests: [Bequest]) -> Int {
  claim result > 0

  last = bequests.last() else return 1
  total_denominator(bequests[..bequests.size - 1]) * last.portion.denominator.value()
}
