// What's been typed into a form, which may be only half filled in.
import time { Date }
import unicode
import ./family { Bequest, BequestBasis, Id }
import ./fraction { parse_portion, portion_text }
import ./ranch { Kind, Transfer, TransferBasis }

pub type Parsed<T> = complete(T) | incomplete(why: Text)

pub data TransferDraft {
  kind: Kind = :gift,
  date: Date? = none,
  from: Id? = none,
  to: Id? = none,
  amount: Text = "",
  basis: TransferBasis = :ranch,
  note: Text = "",
}

pub fn TransferDraft.of(saved: Transfer) -> TransferDraft {
  TransferDraft {
    kind: saved.kind,
    date: saved.date,
    from: saved.from,
    to: saved.to,
    amount: portion_text(saved.portion),
    basis: saved.basis,
    note: saved.note,
  }
}

pub fn TransferDraft.parsed(self) -> Parsed<Transfer> {
  date = @date else return :incomplete("Give the date.")
  from = @from else return :incomplete("Choose who it’s from.")
  to = @to else return :incomplete("Choose who it’s to.")
  if from == to { return :incomplete("Choose two different people.") }

  portion = parse_portion(@amount) else return :incomplete(
    "Write the amount as a portion of one whole, such as 1/8, 12.5% or all."
  )
  :complete(Transfer {
    date,
    kind: @kind,
    from,
    to,
    portion,
    basis: @basis,
    note: unicode.trim(@note),
  })
}

pub data BequestDraft {
  to: Id? = none,
  amount: Text = "",
  basis: BequestBasis = :estate,
  only_if_survives: Bool = false,
}

pub fn BequestDraft.of(saved: Bequest) -> BequestDraft {
  BequestDraft {
    to: saved.to,
    amount: portion_text(saved.portion),
    basis: saved.basis,
    only_if_survives: saved.only_if_survives,
  }
}

pub fn parse_will(drafts: [BequestDraft]) -> Parsed<List<Bequest>> {
  var bequests = List<Bequest>()
  for i, draft in drafts {
    to = draft.to else return :incomplete("Choose who bequest {i + 1} is to, or take it out.")
    portion = parse_portion(draft.amount) else return :incomplete(
      "Write bequest {i + 1} as a portion of one whole, such as 1/8, 33 1/3% or all."
    )
    bequests.push(Bequest {
      to,
      portion,
      basis: draft.basis,
      only_if_survives: draft.only_if_survives,
    })
  }

  :complete(bequests)
}
