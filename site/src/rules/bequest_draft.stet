// A will's bequests as they stand in the form, where they may be only half filled in.
import ./family { Bequest, BequestBasis, Id }
import ./fraction { parse_portion }

pub data BequestDraft {
  to: Id? = none,
  amount: Text = "",
  basis: BequestBasis = :estate,
  only_if_survives: Bool = false,
}

pub type Reading = complete(List<Bequest>) | incomplete(why: Text)

pub fn BequestDraft.of(saved: Bequest) -> BequestDraft {
  BequestDraft {
    to: saved.to,
    amount: if saved.portion.is_one() { "all" } else { saved.portion.text() },
    basis: saved.basis,
    only_if_survives: saved.only_if_survives,
  }
}

pub fn reading(drafts: [BequestDraft]) -> Reading {
  var bequests = List<Bequest>()
  for i, draft in drafts {
    to = draft.to else return :incomplete("Choose who bequest {i + 1} is to, or take it out.")
    portion = parse_portion(draft.amount) else return :incomplete(
      "Write bequest {i + 1} as a portion of one whole, such as 1/8, 33 1/3% or all."
    )
    bequests.push(Bequest {
      to,
      portion,
      basis: draft.basis,
      only_if_survives: draft.only_if_survives,
    })
  }

  :complete(bequests)
}
