// One person's account: every event that touched their share, and what they held after it.
import time { Date }
import ./estates
import ./family { Death, Family, Id }
import ./fraction { Fraction }
import ./history { Step }
import ./ranch { Ranch, Transfer }
import ./routes { Factor }
import ./shares { Shares }
import ./wording

// `factors` multiply to the size of the change, and are empty if that needs no working out.
pub data Entry {
  date: Date,
  title: Text,
  detail: Text = "",
  factors: List<Factor> = [],
  before: Fraction,
  after: Fraction,
}

pub fn Entry.change(self) -> Fraction { @after.distance(@before) }
pub fn Entry.is_gain(self) -> Bool { @after.compare(@before) > 0 }

pub fn entries(ranch: Ranch, steps: [Step], person: Id) -> List<Entry> {
  steps.filter_map(step => match step.event {
    :transfer(index) => transfer_entry(ranch.family, step, ranch.transfers[index], person)
    :death(deceased) => estate_entry(ranch.family, step, deceased, person)
  })
}

fn entry(step: Step, person: Id, title: Str, detail: Str = "", factors: [Factor] = []) -> Entry {
  Entry {
    date: step.date,
    title,
    detail,
    factors,
    before: step.before.of(person),
    after: step.after.of(person),
  }
}

fn transfer_entry(family: Family, step: Step, transfer: Transfer, person: Id) -> Entry? {
  if person != transfer.from and person != transfer.to { return none }

  (giver, receiver) = (family.name(transfer.from), family.name(transfer.to))
  title = match (transfer.kind, person == transfer.from) {
    (:gift, true) => "Gift to {receiver}"
    (:gift, false) => "Gift from {giver}"
    (:sale, true) => "Sale to {receiver}"
    (:sale, false) => "Purchase from {giver}"
  }

  if step.outcome is :refused(why) {
    return entry(
      step,
      person,
      "{title}, not counted",
      detail: wording.refusal(family, step.before, transfer, why),
    )
  }

  if transfer.basis == :ranch { return entry(step, person, title, detail: transfer.note) }

  entry(step, person, title, detail: transfer.note, factors: [
    holding(family, step, transfer.from),
    Factor { fraction: transfer.portion, reason: "{giver} {transfer.kind.verb} this much of it." },
  ])
}

fn holding(family: Family, step: Step, holder: Id) -> Factor {
  Factor { fraction: step.before.of(holder), reason: "{family.name(holder)} held this much." }
}

fn estate_entry(family: Family, step: Step, deceased: Id, person: Id) -> Entry? {
  if person == deceased { return own_death_entry(family, step, person) }

  :divided(settled) = step.outcome else return none
  if step.leaves_unresolved() { return none }

  division = settled.total
  death = family.people[deceased].death else panic("only a death has a step")
  if not division.has_any(person) {
    return passed_through_entry(family, step, deceased, death, division, person)
  }

  factors =
    [holding(family, step, deceased)].list() + routes.factors(family, deceased, death, person)
  entry(
    step,
    person,
    "Inheritance from {family.name(deceased)}",
    detail: how(death, division),
    factors: factors,
  )
}

fn own_death_entry(family: Family, step: Step, person: Id) -> Entry? {
  death = family.people[person].death else panic("only a death has a step")
  match step.outcome {
    :divided(_) if step.leaves_unresolved() =>
      entry(step, person, "Died with no heir", detail: wording.no_heir(family, person, death))
    :divided(settled) => entry(
      step,
      person,
      "Estate passed to {wording.names(family, settled.total.holders())}",
      detail: how(death, settled.total),
    )
    else => none
  }
}

// Someone who died earlier inherits nothing, but their descendants may take through them.
fn passed_through_entry(
  family: Family,
  step: Step,
  deceased: Id,
  death: Death,
  division: Shares,
  person: Id,
) -> Entry? {
  if routes.descent(family, estates.line_head(deceased, death), person) is none { return none }

  heirs = division.holders().filter(heir => routes.descent(family, person, heir) is not none)
  if heirs.is_empty() { return none }

  amount = step.before.of(deceased).times(division.together(heirs))
  detail =
    "{family.name(person)} had already died, so {wording.part_of_ranch(amount)} went straight to "
      + "{wording.names(family, heirs)}."
  entry(step, person, "Passed through, from {family.name(deceased)}", detail: detail)
}

// The method isn't worth a mention if there's only one heir.
fn how(death: Death, division: Shares) -> Text {
  if division.holders().size == 1 { "" } else { "Divided {death.method.label.lower_ascii()}." }
}
