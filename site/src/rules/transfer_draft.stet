// A gift or a sale as it stands in its form, where it may be only half filled in.
import time { Date }
import unicode
import ./family { Id }
import ./fraction { parse_portion }
import ./ranch { Basis, Kind, Transfer }

pub data TransferDraft {
  kind: Kind = :gift,
  date: Date? = none,
  from: Id? = none,
  to: Id? = none,
  amount: Text = "",
  basis: Basis = :ranch,
  note: Text = "",
}

pub type Reading = complete(Transfer) | incomplete(why: Text)

pub fn TransferDraft.of(saved: Transfer) -> TransferDraft {
  TransferDraft {
    kind: saved.kind,
    date: saved.date,
    from: saved.from,
    to: saved.to,
    amount: if saved.portion.is_one() { "all" } else { saved.portion.text() },
    basis: saved.basis,
    note: saved.note,
  }
}

pub fn TransferDraft.reading(self) -> Reading {
  date = @date else return :incomplete("Give the date.")
  from = @from else return :incomplete("Choose who it’s from.")
  to = @to else return :incomplete("Choose who it’s to.")
  if from == to { return :incomplete("Choose two different people.") }

  portion = parse_portion(@amount) else return :incomplete(
    "Write the amount as a portion of one whole, such as 1/8, 12.5% or all."
  )
  :complete(Transfer {
    date,
    kind: @kind,
    from,
    to,
    portion,
    basis: @basis,
    note: unicode.trim(@note),
  })
}
