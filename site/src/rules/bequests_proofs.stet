// The lemmas about what a will's bequests come to.
part of bequests

proof fn product_is_exact(
  first: Fraction,
  top: Int,
  bottom: Int,
  second: Fraction,
  product: Fraction,
) {
  require first.equals(top, bottom)
  require product.equals(
    first.numerator.value() * second.numerator.value(),
    first.denominator.value() * second.denominator.value(),
  )
  claim product.equals(top * second.numerator.value(), bottom * second.denominator.value())
}

proof fn sum_is_exact(
  first: Fraction,
  a: Int,
  b: Int,
  second: Fraction,
  c: Int,
  d: Int,
  sum: Fraction,
) {
  require first.equals(a, b) and second.equals(c, d)
  require sum.equals(
    first.numerator.value() * second.denominator.value()
      + second.numerator.value() * first.denominator.value(),
    first.denominator.value() * second.denominator.value(),
  )
  claim sum.equals(a * d + c * b, b * d)
}

// This counts a bequest's parts, if the estate is cut into `whole` of them.
pub spec fn size_in(bequest: Bequest, held: Fraction, whole: Int) -> Int {
  claim if whole > 0 { result >= 0 }

  if denominator(bequest, held) == 0 { return 0 }
  whole * numerator(bequest, held) / denominator(bequest, held)
}

spec fn is_exact(bequest: Bequest, held: Fraction, whole: Int) -> Bool {
  size_in(bequest, held, whole) * denominator(bequest, held) == whole * numerator(bequest, held)
}

pub proof fn order_does_not_change_the_fit(first: [Bequest], second: [Bequest], held: Fraction) {
  require held.numerator.value() > 0 and is_permutation(first, second)
  claim fit_in(first, held) == fit_in(second, held)

  spec whole = total_denominator(first) * held.numerator.value()
  prove every it in first { is_exact(it, held, whole) } by { is_cut_finely(first, it, held) }
  fit_by_size(first, held, whole)
  fit_by_size(second, held, whole)
  permutation_sum(first, second, it => size_in(it, held, whole))
}

pub proof fn wording_does_not_change_the_fit(first: [Bequest], second: [Bequest], held: Fraction) {
  require held.numerator.value() > 0 and first.size == second.size
  require every i, it in first { are_alike(it, second[i], held) }
  claim fit_in(first, held) == fit_in(second, held)

  spec whole = total_denominator(first) * held.numerator.value()
  prove every it in first { is_exact(it, held, whole) } by { is_cut_finely(first, it, held) }
  prove every i, it in second {
    is_exact(it, held, whole) and size_in(it, held, whole) == size_in(first[i], held, whole)
  } by {
    alike_have_one_size(first[i], second[i], held, whole)
  }

  fit_by_size(first, held, whole)
  fit_by_size(second, held, whole)
}

pub proof fn alike_have_one_size(first: Bequest, second: Bequest, held: Fraction, whole: Int) {
  require held.numerator.value() > 0 and whole > 0 and are_alike(first, second, held)
  claim size_in(first, held, whole) == size_in(second, held, whole)
  claim if is_exact(first, held, whole) { is_exact(second, held, whole) }

  counting.equal_ratios(
    whole * numerator(first, held),
    denominator(first, held),
    whole * numerator(second, held),
    denominator(second, held),
  )
}

proof fn is_cut_finely(will: [Bequest], bequest: Bequest, held: Fraction) {
  require held.numerator.value() > 0 and will.has(bequest)
  claim is_exact(bequest, held, total_denominator(will) * held.numerator.value())

  denominator_divides(will, bequest)
  spec others = total_denominator(will) / bequest.portion.denominator.value()
  spec times = others * if bequest.basis == :ranch { 1 } else { held.numerator.value() }
  index_splits(times * numerator(bequest, held), 0, denominator(bequest, held))
}

proof fn denominator_divides(will: [Bequest], bequest: Bequest) {
  require will.has(bequest)
  claim total_denominator(will) % bequest.portion.denominator.value() == 0
  decreases will.size

  spec earlier = will[..will.size - 1]
  if earlier.has(bequest) { denominator_divides(earlier, bequest) }
}

// Counted in parts, the bequests simply add up.
proof fn fit_by_size(will: [Bequest], held: Fraction, whole: Int) {
  require held.numerator.value() > 0 and whole > 0
  require every it in will { is_exact(it, held, whole) }
  claim fit_in(will, held) == (will.sum(it => size_in(it, held, whole)) <= whole)

  spec of_ranch = will.filter(it => it.basis == :ranch)
  spec of_estate = will.filter(it => it.basis == :estate)
  spec ranch_parts = of_ranch.sum(it => size_in(it, held, whole))
  spec estate_parts = of_estate.sum(it => size_in(it, held, whole))
  spec top = held.numerator.value()
  spec bottom = held.denominator.value()
  sizes_add_up(of_ranch, it => size_in(it, held, whole), top, whole * bottom)
  sizes_add_up(of_estate, it => size_in(it, held, whole), 1, whole)
  prove will.sum(it => size_in(it, held, whole)) == ranch_parts + estate_parts
  signs_agree(
    ranch_numerator(will, held) * bottom - top * ranch_denominator(will, held),
    whole,
    ranch_parts + estate_parts - whole,
    top * ranch_denominator(will, held),
  )
}

proof fn signs_agree(a: Int, b: Int, c: Int, d: Int) {
  require a * b == c * d and b > 0 and d > 0
  claim (a <= 0) == (c <= 0)
}

// If each one's size is its portion of top/bottom, then so is their total.
proof fn sizes_add_up(will: [Bequest], size: fn(Bequest) -> Int, bottom: Int, top: Int) {
  require every it in will {
    size(it) * it.portion.denominator.value() * bottom == it.portion.numerator.value() * top
  }

  claim will.sum(size) * total_denominator(will) * bottom == total_numerator(will) * top
  decreases will.size

  if will.size > 0 { sizes_add_up(will[..will.size - 1], size, bottom, top) }
}
