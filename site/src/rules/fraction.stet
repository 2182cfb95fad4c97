// Exact fractions. Their numbers have no limit, since each generation multiplies the denominator.
import big { Nat, max_decimal_digits }
import json { Json }

part fraction_proofs

pub data Fraction { numerator: Nat, denominator: Nat } where not denominator.is_zero()
pub Fraction is Json

pub fn nat(count: Size) -> Nat {
  claim result.value() == count

  Nat.from_u64(u64(count))
}

pub fn Fraction.new(numerator: Size, denominator: Size) -> Fraction {
  require denominator > 0
  claim result.is_lowest_form_of(numerator, denominator)

  Fraction.reduced(nat(numerator), nat(denominator))
}

pub fn Fraction.reduced(numerator: Nat, denominator: Nat) -> Fraction {
  require not denominator.is_zero()
  claim result.is_lowest_form_of(numerator.value(), denominator.value())

  common = greatest_common_divisor(numerator, denominator)
  lowest = Fraction {
    numerator: divide(numerator, common),
    denominator: divide(denominator, common),
  }

  proof dividing_reduces(numerator.value(), denominator.value(), common.value(), lowest)
  lowest
}

pub spec fn Fraction.equals(self, top: Int, bottom: Int) -> Bool {
  @numerator.value() * bottom == top * @denominator.value()
}

// It's exactly top/bottom, and its own two numbers have no factor in common.
pub spec fn Fraction.is_lowest_form_of(self, top: Int, bottom: Int) -> Bool {
  @numerator.value() * bottom == top * @denominator.value()
    and every factor in 2..=@denominator.value() {
      not (divides(factor, @numerator.value()) and divides(factor, @denominator.value()))
    }
}

spec fn divides(factor: Int, number: Int) -> Bool { factor > 0 and number % factor == 0 }

// This is Euclid's method. `Nat.gcd` has no claims, and every figure on the page depends on this.
fn greatest_common_divisor(first: Nat, second: Nat) -> Nat {
  require not second.is_zero()
  claim is_greatest_common_divisor(result.value(), first.value(), second.value())

  var larger = copy second, smaller = copy first
  while larger.div_rem(smaller) is some(division) {
    // Taking a remainder never changes which numbers divide both.
    invariant have_same_divisors(larger.value(), smaller.value(), first.value(), second.value())

    proof remainder_keeps_divisors(larger.value(), smaller.value(), first.value(), second.value())
    larger = replace(edit smaller, division.remainder)
  }

  larger
}

pub fn divide(number: Nat, divisor: Nat) -> Nat {
  (number.div_rem(divisor) else panic("a denominator is never zero")).quotient
}

pub fn Fraction.is_zero(self) -> Bool { @numerator.is_zero() }
pub fn Fraction.is_one(self) -> Bool { @numerator == @denominator }

// Returns -1, 0 or 1, as this is less than, equal to or more than the other.
pub fn Fraction.compare(self, other: Fraction) -> Int {
  claim result == max(-1, min(@excess(other), 1))

  @numerator.mul(other.denominator).compare(other.numerator.mul(@denominator))
}

pub fn Fraction.times(self, other: Fraction) -> Fraction {
  claim result.is_lowest_form_of(
    @numerator.value() * other.numerator.value(),
    @denominator.value() * other.denominator.value(),
  )

  Fraction.reduced(@numerator.mul(other.numerator), @denominator.mul(other.denominator))
}

pub fn Fraction.divided_by(self, other: Fraction) -> Fraction {
  require not other.is_zero()
  claim result.is_lowest_form_of(
    @numerator.value() * other.denominator.value(),
    @denominator.value() * other.numerator.value(),
  )

  Fraction.reduced(@numerator.mul(other.denominator), @denominator.mul(other.numerator))
}

pub fn Fraction.plus(self, other: Fraction) -> Fraction {
  claim result.is_lowest_form_of(
    @numerator.value() * other.denominator.value() + other.numerator.value() * @denominator.value(),
    @denominator.value() * other.denominator.value(),
  )

  top = @numerator.mul(other.denominator).add(other.numerator.mul(@denominator))
  Fraction.reduced(top, @denominator.mul(other.denominator))
}

// Returns how far apart the two are, whichever is larger.
pub fn Fraction.distance(self, other: Fraction) -> Fraction {
  claim result.is_lowest_form_of(
    max(@excess(other), other.excess(self)),
    @denominator.value() * other.denominator.value(),
  )

  (mine, theirs) = (@numerator.mul(other.denominator), other.numerator.mul(@denominator))
  gap = mine.checked_sub(theirs) else theirs.checked_sub(mine) else panic("one is the larger")
  Fraction.reduced(gap, @denominator.mul(other.denominator))
}

// This is the numerator of self minus other, over the product of their denominators.
pub spec fn Fraction.excess(self, other: Fraction) -> Int {
  @numerator.value() * other.denominator.value() - other.numerator.value() * @denominator.value()
}

// This is only for drawing.
pub fn Fraction.to_float(self) -> F64 {
  @numerator.to_integer().divide_to_float(@denominator.to_integer())
    else panic("a share is at most one")
}

pub fn Fraction.text(self) -> Text {
  claim result
    == decimal(@numerator.value())
      + if @denominator.value() == 1 { "" } else { "/" + decimal(@denominator.value()) }

  if @denominator == nat(1) { "{@numerator}" } else { "{@numerator}/{@denominator}" }
}

// Rounds to one decimal place. A share that's only close to nothing, a half or the whole is never
// shown as exactly that, since those are the differences that matter.
pub fn Fraction.percent(self) -> Text {
  doubled = divide(@numerator.mul(nat(2000)), @denominator)
  tenths = divide(doubled.add(nat(1)), nat(2))
  rounded = "{divide(tenths, nat(10))}"
  digit = (tenths.div_rem(nat(10)) else panic("ten isn't zero")).remainder
  if not digit.is_zero() { return "{rounded}.{digit}%" }
  if rounded is not "0" | "50" | "100" { return "{rounded}%" }

  match @compare(Fraction.reduced(tenths, nat(1000))) {
    0 => "{rounded}%"
    1 => "just over {rounded}%"
    else => "just under {rounded}%"
  }
}

// Writes a portion as people would, and as `parse_portion` reads it.
pub fn portion_text(portion: Fraction) -> Text {
  if portion.is_one() { "all" } else { portion.text() }
}

// Reads a portion as people write it, such as 1/8, 12.5%, 33 1/3%, 0.125, "half" or "all". It has
// to be more than nothing, and no more than the whole.
pub fn parse_portion(text: Str) -> Fraction? {
  claim if result is some(it) { 0 < it.numerator.value() <= it.denominator.value() }

  portion = try parse_number(text.trim().lower_ascii())
  if portion.is_zero() or portion.compare(Fraction(1, 1)) > 0 { return none }

  // A longer number could be saved, but then the whole ranch couldn't be read back.
  if portion.denominator.decimal().size > max_decimal_digits { return none }
  portion
}

fn parse_number(text: Str) -> Fraction? {
  if text == "all" { return Fraction(1, 1) }
  if text == "half" { return Fraction(1, 2) }
  if text.strip_suffix("%") is some(percent) {
    return (try parse_percentage(percent.trim())).times(Fraction(1, 100))
  }

  if text.has('/') { parse_ratio(text) } else { parse_decimal(text) }
}

// A mixed one is a whole number, a space and a fraction that's less than one.
fn parse_percentage(text: Str) -> Fraction? {
  (units, some(after_space)) = text.cut(' ') else return parse_decimal(text)
  extra = try parse_ratio(after_space)
  if extra.compare(Fraction(1, 1)) >= 0 { return none }
  Fraction.reduced(try Nat.parse_decimal(units), nat(1)).plus(extra)
}

fn parse_ratio(text: Str) -> Fraction? {
  (top, some(bottom)) = text.cut('/') else return none
  denominator = try Nat.parse_decimal(bottom.trim())
  if denominator.is_zero() { return none }
  Fraction.reduced(try Nat.parse_decimal(top.trim()), denominator)
}

fn parse_decimal(text: Str) -> Fraction? {
  (units, after_point) = text.cut('.')
  places = after_point else ""
  Fraction.reduced(try Nat.parse_decimal("{units}{places}"), nat(10).pow(places.size))
}
