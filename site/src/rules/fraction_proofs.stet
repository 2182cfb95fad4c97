// The lemmas which show that Euclid's method puts a fraction in its lowest terms.
part of fraction

// A factor may be too large for an Int.
spec data Factor { size: Int }

spec fn have_same_divisors(a: Int, b: Int, c: Int, d: Int) -> Bool {
  every it: Factor {
    (divides(it.size, a) and divides(it.size, b)) == (divides(it.size, c) and divides(it.size, d))
  }
}

spec fn is_greatest_common_divisor(common: Int, a: Int, b: Int) -> Bool {
  divides(common, a) and divides(common, b) and every it: Factor {
    if divides(it.size, a) and divides(it.size, b) { it.size <= common }
  }
}

proof fn multiple_is_divided(factor: Int, times: Int) {
  require factor > 0 and times >= 0
  claim divides(factor, factor * times)
}

proof fn remainder_keeps_divisor(factor: Int, a: Int, b: Int) {
  require a >= 0 and b > 0
  claim if divides(factor, b) { divides(factor, a) == divides(factor, a % b) }

  if divides(factor, b) {
    prove a == factor * ((b / factor) * (a / b)) + a % b
    if divides(factor, a) {
      prove a % b == factor * (a / factor - (b / factor) * (a / b))
      multiple_is_divided(factor, a / factor - (b / factor) * (a / b))
    } else if divides(factor, a % b) {
      prove a == factor * ((b / factor) * (a / b) + (a % b) / factor)
      multiple_is_divided(factor, (b / factor) * (a / b) + (a % b) / factor)
    }
  }
}

proof fn remainder_keeps_divisors(a: Int, b: Int, c: Int, d: Int) {
  require a >= 0 and b > 0 and have_same_divisors(a, b, c, d)
  claim have_same_divisors(b, a % b, c, d)

  prove every it: Factor {
    if divides(it.size, b) { divides(it.size, a) == divides(it.size, a % b) }
  } by {
    remainder_keeps_divisor(it.size, a, b)
  }
}

proof fn dividing_reduces(top: Int, bottom: Int, common: Int, lowest: Fraction) {
  require top >= 0 and bottom > 0 and is_greatest_common_divisor(common, top, bottom)
  require lowest.numerator.value() == top / common and lowest.denominator.value() == bottom / common
  claim lowest.is_lowest_form_of(top, bottom)

  prove every factor in 2..=lowest.denominator.value() {
    not (divides(factor, lowest.numerator.value()) and divides(factor, lowest.denominator.value()))
  } by {
    no_factor_is_left(lowest.numerator.value(), lowest.denominator.value(), common, factor)
  }
}

proof fn no_factor_is_left(a: Int, b: Int, common: Int, factor: Int) {
  require a >= 0
    and b >= 0
    and factor > 1
    and is_greatest_common_divisor(common, a * common, b * common)
  claim not (divides(factor, a) and divides(factor, b))

  if divides(factor, a) and divides(factor, b) {
    spec greater = Factor { size: factor * common }
    prove a * common == greater.size * (a / factor) and b * common == greater.size * (b / factor)
  }
}
