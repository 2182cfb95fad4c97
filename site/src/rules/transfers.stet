// What a gift or a sale does to the shares.
import time { Date }
import ./family { Family, Id }
import ./fraction { Fraction }
import ./ranch { Transfer }
import ./shares { Shares }

pub type Refusal = giver_not_alive | receiver_not_alive | not_held

// `held` is what the giver held at the time.
pub data Refused { transfer: Transfer, why: Refusal, held: Fraction }

pub fn carry_out(family: Family, before: Shares, transfer: Transfer) -> Shares fails Refusal {
  require before.parts.size == family.size()
  require transfer.from < family.size() and transfer.to < family.size()
  claim succeeds == is_allowed(family, before, transfer)
  claim if succeeds { is_carried_out(before, result, transfer) }

  if not can_sign(family, transfer.from, transfer.date) { fail :giver_not_alive }
  if not can_sign(family, transfer.to, transfer.date) { fail :receiver_not_alive }
  if not before.has_any(transfer.from) { fail :not_held }

  base = if transfer.basis == :ranch { before.whole } else { before.parts[transfer.from] }
  finer = before.refined(transfer.portion.denominator)
  receiver = Shares.sole(family.size(), transfer.to)
  finer.handed_on(transfer.from, base.mul(transfer.portion.numerator), receiver) else fail :not_held
}

// A day's gifts and sales come before its deaths, so someone can still sign on their last day.
pub fn can_sign(family: Family, id: Id, day: Date) -> Bool {
  require id < family.size()
  claim result == (family.is_born_by(id, day) and day <= (family.people[id].death?.date else day))

  family.is_born_by(id, day) and (family.people[id].death is not some(death) or day <= death.date)
}

// Both people are alive, and the giver holds at least the amount.
pub spec fn is_allowed(family: Family, before: Shares, transfer: Transfer) -> Bool {
  require transfer.from < family.size() and transfer.to < family.size()

  can_sign(family, transfer.from, transfer.date)
    and can_sign(family, transfer.to, transfer.date)
    and before.part(transfer.from) > 0
    and amount(before, transfer) <= before.part(transfer.from) * pieces(transfer)
}

// Just that amount goes from the giver to the receiver, and everyone else keeps their share.
pub spec fn is_carried_out(before: Shares, after: Shares, transfer: Transfer) -> Bool {
  after.parts.size == before.parts.size
    and after.whole.value() == before.whole.value() * pieces(transfer)
    and every person in 0..before.parts.size {
      after.part(person) - before.part(person) * pieces(transfer)
        == if person == transfer.from {
          -amount(before, transfer)
        } else if person == transfer.to {
          amount(before, transfer)
        } else {
          0
        }
    }
}

// Each part is cut into this many, so that the amount is a whole number of parts.
pub spec fn pieces(transfer: Transfer) -> Int { transfer.portion.denominator.value() }

pub spec fn amount(before: Shares, transfer: Transfer) -> Int {
  match transfer.basis {
    :ranch => transfer.portion.numerator.value() * before.whole.value()
    :holding => transfer.portion.numerator.value() * before.part(transfer.from)
  }
}
