// What a will's bequests come to, and which of them lapse.
import ./family { Bequest, Death, Family }
import ./fraction { Fraction, nat }

// Returns those that are taken, and then those that lapse.
pub fn sort_out(family: Family, death: Death) -> (List<Bequest>, List<Bequest>) {
  require every bequest in death.bequests { bequest.to < family.size() }
  claim result.0 == death.bequests.filter(bequest => is_taken(family, death, bequest))
  claim result.1 == death.bequests.filter(bequest => not is_taken(family, death, bequest))

  // No form allows this, but a saved ranch loads even with a mistake.
  if are_too_much(death.bequests) { return ([], death.bequests) }

  var taken = List<Bequest>(), lapsed = List<Bequest>()
  for bequest in death.bequests {
    has_taker = if bequest.only_if_survives {
      family.is_living(bequest.to, death.date)
    } else {
      family.line_survives(bequest.to, death.date)
    }

    if has_taker { taken.push(bequest) } else { lapsed.push(bequest) }
  }

  (taken, lapsed)
}

// The person is living, or it may pass through them and has a descendant to go to.
pub spec fn is_taken(family: Family, death: Death, bequest: Bequest) -> Bool {
  total_numerator(death.bequests) <= total_denominator(death.bequests)
    and bequest.to < family.size()
    and (family.is_living(bequest.to, death.date)
      or (not bequest.only_if_survives and family.has_surviving_line(bequest.to, death.date)))
}

// Returns how much of the estate they come to, which may be more than all of it.
pub fn total(bequests: [Bequest]) -> Fraction {
  claim result.is_lowest_form_of(total_numerator(bequests), total_denominator(bequests))

  var top = nat(0), bottom = nat(1)
  for bequest in bequests {
    top = top.mul(bequest.portion.denominator).add(bequest.portion.numerator.mul(bottom))
    bottom = bottom.mul(bequest.portion.denominator)
  }

  Fraction.reduced(top, bottom)
}

pub fn are_too_much(bequests: [Bequest]) -> Bool {
  claim result == (total_numerator(bequests) > total_denominator(bequests))

  total(bequests).compare(Fraction(1, 1)) > 0
}

// These two add up the portions as a/b + c/d = (ad + cb)/bd.
pub spec fn total_numerator(bequests: [Bequest]) -> Int {
  last = bequests.last() else return 0
  earlier = bequests[..bequests.size - 1]
  total_numerator(earlier) * last.portion.denominator.value()
    + last.portion.numerator.value() * total_denominator(earlier)
}

pub spec fn total_denominator(bequests: [Bequest]) -> Int {
  claim result > 0

  last = bequests.last() else return 1
  total_denominator(bequests[..bequests.size - 1]) * last.portion.denominator.value()
}
