// Everything that the family has entered. All that the page shows is worked out from this.
import json { Json }
import time { Date }
import ./family { Family, Id }
import ./fraction { Fraction }

pub table Kind | label: Str | verb: Str {
  gift         | "Gift"     | "gave"
  sale         | "Sale"     | "sold"
}

// What a transfer's portion is a portion of.
pub type TransferBasis = ranch | holding

pub data Transfer {
  date: Date,
  kind: Kind = :gift,
  from: Id,
  to: Id,
  portion: Fraction,
  basis: TransferBasis = :ranch,
  note: Text = "",
} where from != to and not portion.is_zero() and portion.numerator.compare(portion.denominator) <= 0

pub data Ranch { name: Text, family: Family, transfers: List<Transfer> = [] }
  where every transfer in transfers {
    transfer.from < family.size() and transfer.to < family.size()
  }

pub Ranch is Json
