// The lemmas about what a will's bequests come to.
part of bequests

proof fn product_is_exact(
  first: Fraction,
  top: Int,
  bottom: Int,
  second: Fraction,
  product: Fraction,
) {
  require first.equals(top, bottom)
  require product.equals(
    first.numerator.value() * second.numerator.value(),
    first.denominator.value() * second.denominator.value(),
  )
  claim product.equals(top * second.numerator.value(), bottom * second.denominator.value())
}

proof fn sum_is_exact(
  first: Fraction,
  a: Int,
  b: Int,
  second: Fraction,
  c: Int,
  d: Int,
  sum: Fraction,
) {
  require first.equals(a, b) and second.equals(c, d)
  require sum.equals(
    first.numerator.value() * second.denominator.value()
      + second.numerator.value() * first.denominator.value(),
    first.denominator.value() * second.denominator.value(),
  )
  claim sum.equals(a * d + c * b, b * d)
}

proof fn compares_alike(share: Fraction, top: Int, bottom: Int, held: Fraction) {
  require share.equals(top, bottom) and bottom > 0
  claim (share.excess(held) > 0)
    == (top * held.denominator.value() > held.numerator.value() * bottom)

  prove share.excess(held) * bottom
    == (top * held.denominator.value() - held.numerator.value() * bottom)
      * share.denominator.value()
}
