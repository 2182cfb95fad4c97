// One whole, such as the ranch or an estate, divided among the people in a family.
import big { Nat }
import ./counting { lists_once }
import ./fraction { Fraction, divide, nat }

// The whole is cut into `whole` equal parts, and person i has `parts[i]` of them. Nothing is ever
// rounded: to divide more finely, every part is cut again.
pub type Shares { pub readonly parts: List<Nat>, pub readonly whole: Nat }
  // The shares total exactly one whole.
  claim @parts.sum(part => part.value()) == @whole.value()
  claim @whole.value() > 0

pub spec fn Shares.part(self, person: Int) -> Int {
  claim result >= 0

  if 0 <= person < @parts.size { @parts[person].value() } else { 0 }
}

// One of `count` people has it all.
pub fn Shares.sole(count: Size, owner: Size) -> Shares {
  require owner < count
  claim result.parts.size == count and result.whole.value() == 1
  claim every person in 0..count {
    result.part(person) == if person == owner { 1 } else { 0 }
  }

  var parts = List.filled(count, nat(0))
  parts[owner] = nat(1)
  Shares { parts, whole: nat(1) }
}

// Each of these people has one part.
pub fn Shares.equal(count: Size, people: [Size]) -> Shares {
  require not people.is_empty() and people[0] < count
  claim result.parts.size == count
  claim every person in 0..count {
    result.part(person) == if people.has(person) { 1 } else { 0 }
  }

  claim if lists_once(people, count) { result.whole.value() == people.size } by {
    counting.size_is_member_count(people, count)
  }

  var parts = List<Nat>(), whole = nat(0)
  for person in 0..count {
    invariant whole.value() == range_list(0, person).count(other => people.has(other))
    invariant person <= people[0] or whole.value() > 0

    part = nat(if people.has(person) { 1 } else { 0 })
    whole = whole.add(part)
    parts.push(part)
  }

  Shares { parts, whole }
}

// Returns the same shares, with each part cut into `pieces`.
pub fn Shares.refined(self, pieces: Nat) -> Shares {
  require not pieces.is_zero()
  claim result.parts.size == @parts.size and result.whole.value() == @whole.value() * pieces.value()
  claim every person in 0..@parts.size { result.part(person) == @part(person) * pieces.value() }

  Shares { parts: combine(@parts, pieces, @parts, nat(0)), whole: @whole.mul(pieces) }
}

// Puts two wholes together as one, in which the other makes up `size` of this one's parts.
pub fn Shares.joined(self, other: Shares, size: Nat) -> Shares {
  require other.parts.size == @parts.size
  claim result.parts.size == @parts.size
  claim every person in 0..@parts.size {
    result.part(person) == @part(person) * other.whole.value() + other.part(person) * size.value()
  }

  Shares {
    parts: combine(@parts, other.whole, other.parts, size),
    whole: @whole.add(size).mul(other.whole),
  }
}

// A portion of one whole that's left to the head's line, and how they divide it.
pub data Lot { head: Size, portion: Fraction, takers: Shares }

// Gives each lot to its takers, and whatever that leaves to the others. It also returns how much
// that is. The lots can't total more than one whole.
pub fn Shares.apportioned(lots: [Lot], others: Shares) -> (Shares, Fraction) {
  require every lot in lots { lot.takers.parts.size == others.parts.size }
  claim is_apportioned(result.0, lots, result.1, others)

  unit = common_multiple(lots.map(lot => lot.pieces()))
  whole = unit.mul(others.whole)
  var parts = List.filled(others.parts.size, nat(0)), left = copy unit
  for i, lot in lots {
    invariant parts.size == others.parts.size
    invariant total(parts) + left.value() * others.whole.value() == whole.value()
    invariant total(parts) == lots[..i].sum(done => done.size_in(whole.value()))
    invariant every done in lots[..i] { whole.value() % done.piece_count() == 0 }
    invariant every person in 0..parts.size {
      parts[person].value() == lots[..i].sum(done => done.part_in(whole.value(), person))
    }

    proof quotient_scales(unit.value(), lot.piece_count(), others.whole.value())
    times = divide(unit, lot.pieces()).mul(lot.portion.numerator)
    parts = combine(parts, nat(1), lot.takers.parts, times.mul(others.whole))
    left = left.checked_sub(times.mul(lot.takers.whole)) else panic("the lots are too much")
  }

  rest = Fraction.reduced(left.mul(others.whole), whole)
  (Shares { parts: combine(parts, nat(1), others.parts, left), whole }, rest)
}

// Each person has exactly their share of each lot's portion, and their share of the rest.
pub spec fn is_apportioned(total: Shares, lots: [Lot], rest: Fraction, others: Shares) -> Bool {
  whole = total.whole.value()
  total.parts.size == others.parts.size
    and (every lot in lots { whole % lot.piece_count() == 0 })
    and rest.is_lowest_form_of(whole - lots.sum(lot => lot.size_in(whole)), whole)
    and every person in 0..total.parts.size {
      (total.part(person) - lots.sum(lot => lot.part_in(whole, person))) * others.whole.value()
        == (whole - lots.sum(lot => lot.size_in(whole))) * others.part(person)
    }
}

// A whole has to be cut into a multiple of this, for each taker to have a whole number of parts.
fn Lot.pieces(self) -> Nat {
  claim result.value() == @piece_count()

  @portion.denominator.mul(@takers.whole)
}

pub spec fn Lot.piece_count(self) -> Int {
  claim result > 0

  @portion.denominator.value() * @takers.whole.value()
}

// These count the parts that one person has from the lot, and that it has in all.
pub spec fn Lot.part_in(self, whole: Int, person: Int) -> Int {
  whole / @piece_count() * @portion.numerator.value() * @takers.part(person)
}

pub spec fn Lot.size_in(self, whole: Int) -> Int {
  whole / @piece_count() * @portion.numerator.value() * @takers.whole.value()
}

// This needn't be the least one, but equal portions don't make it any larger.
fn common_multiple(numbers: [Nat]) -> Nat {
  require every number in numbers { not number.is_zero() }
  claim result.value() > 0 and every number in numbers { result.value() % number.value() == 0 }

  var multiple = nat(1)
  for number in numbers {
    division = multiple.div_rem(number) else panic("it isn't zero")
    if not division.remainder.is_zero() { multiple = multiple.mul(number) }
  }

  multiple
}

proof fn quotient_scales(number: Int, divisor: Int, times: Int) {
  require number >= 0 and divisor > 0 and times >= 0 and number % divisor == 0
  claim (number * times) % divisor == 0 and (number * times) / divisor == (number / divisor) * times
}

// Takes `amount` parts from the giver, and divides them as `takers` says. This is the only way that
// a share changes hands. It returns none if the giver doesn't have that many.
pub fn Shares.handed_on(self, giver: Size, amount: Nat, takers: Shares) -> Shares? {
  require giver < @parts.size and takers.parts.size == @parts.size
  claim (result is none) == (amount.value() > @part(giver))
  claim if result is some(next) { is_handover(self, next, giver, amount.value(), takers) }

  var kept = copy @parts
  kept[giver] = try @parts[giver].checked_sub(amount)
  Shares {
    parts: combine(kept, takers.whole, takers.parts, amount),
    whole: @whole.mul(takers.whole),
  }
}

// The giver loses the amount, each taker gains their share of it, and nothing else changes.
pub spec fn is_handover(was: Shares, now: Shares, giver: Int, amount: Int, takers: Shares) -> Bool {
  now.parts.size == was.parts.size
    and now.whole.value() == was.whole.value() * takers.whole.value()
    and every person in 0..was.parts.size {
      now.part(person)
        == (was.part(person) - if person == giver { amount } else { 0 }) * takers.whole.value()
          + takers.part(person) * amount
    }
}

fn combine(first: [Nat], first_times: Nat, second: [Nat], second_times: Nat) -> List<Nat> {
  require first.size == second.size
  claim result.size == first.size
  claim every i in 0..first.size {
    result[i].value()
      == first[i].value() * first_times.value() + second[i].value() * second_times.value()
  }

  claim total(result) == total(first) * first_times.value() + total(second) * second_times.value()

  var sums = List<Nat>()
  for i, part in first {
    invariant total(sums)
      == total(first[..i]) * first_times.value() + total(second[..i]) * second_times.value()

    sums.push(part.mul(first_times).add(second[i].mul(second_times)))
  }

  sums
}

spec fn total(parts: [Nat]) -> Int { parts.sum(part => part.value()) }

pub fn Shares.has_any(self, person: Size) -> Bool { not @parts[person].is_zero() }

pub fn Shares.holders(self) -> List<Size> {
  List.filled_by(@parts.size, person => Size(person)).filter(person => @has_any(person))
}

pub fn Shares.of(self, person: Size) -> Fraction {
  claim result.is_lowest_form_of(@part(person), @whole.value())

  Fraction.reduced(@parts[person], @whole)
}

// Returns -1, 0 or 1, as the person has less, the same or more here. It's quicker than reducing
// both.
pub fn Shares.compare(self, other: Shares, person: Size) -> Int {
  spec excess = @part(person) * other.whole.value() - other.part(person) * @whole.value()
  claim result == max(-1, min(excess, 1))

  @parts[person].mul(other.whole).compare(other.parts[person].mul(@whole))
}

pub fn Shares.parts_of(self, people: [Size]) -> Nat {
  claim result.value() == people.sum(person => @part(person))

  var sum = nat(0)
  for person in people { sum = sum.add(@parts[person]) }

  sum
}

pub fn Shares.together(self, people: [Size]) -> Fraction {
  claim result.is_lowest_form_of(people.sum(person => @part(person)), @whole.value())

  Fraction.reduced(@parts_of(people), @whole)
}
