// What a will's bequests come to.
import ./family { Bequest }
import ./fraction { Fraction, nat }

// Returns how much of the estate they come to, which may be more than all of it.
pub fn total(bequests: [Bequest]) -> Fraction {
  claim result.is_lowest_form_of(total_numerator(bequests), total_denominator(bequests))

  var top = nat(0), bottom = nat(1)
  for bequest in bequests {
    top = top.mul(bequest.portion.denominator).add(bequest.portion.numerator.mul(bottom))
    bottom = bottom.mul(bequest.portion.denominator)
  }

  Fraction.reduced(top, bottom)
}

pub fn are_too_much(bequests: [Bequest]) -> Bool {
  claim result == (total_numerator(bequests) > total_denominator(bequests))

  total(bequests).compare(Fraction(1, 1)) > 0
}

// These two add up the portions as a/b + c/d = (ad + cb)/bd.
pub spec fn total_numerator(bequests: [Bequest]) -> Int {
  last = bequests.last() else return 0
  earlier = bequests[..bequests.size - 1]
  total_numerator(earlier) * last.portion.denominator.value()
    + last.portion.numerator.value() * total_denominator(earlier)
}

pub spec fn total_denominator(bequests: [Bequest]) -> Int {
  claim result > 0

  last = bequests.last() else return 1
  total_denominator(bequests[..bequests.size - 1]) * last.portion.denominator.value()
}
