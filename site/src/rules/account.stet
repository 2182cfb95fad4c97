// One person's account: every event that touched their share, and what they held after it.
import time { Date }
import ./chronicle
import ./estates { Settlement }
import ./family { Bequest, Death, Family, Id }
import ./fraction { Fraction }
import ./history { Step }
import ./ranch { Ranch, Transfer }
import ./routes { Factor }
import ./shares { Lot, Shares }
import ./wording

// `factors` multiply to the size of the change, and are empty if that needs no working out.
pub data Entry {
  date: Date,
  title: Text,
  detail: Text = "",
  factors: List<Factor> = [],
  before: Fraction,
  after: Fraction,
}

pub fn Entry.change(self) -> Fraction { @after.distance(@before) }
pub fn Entry.is_gain(self) -> Bool { @after.compare(@before) > 0 }

pub fn entries(ranch: Ranch, steps: [Step], person: Id) -> List<Entry> {
  steps.flat_map(step => match step.event {
    :transfer(index) =>
      [transfer_entry(ranch.family, step, ranch.transfers[index], person)].filter_map(it => it)
    :death(deceased) => estate_entries(ranch.family, step, deceased, person)
  })
}

fn entry(step: Step, person: Id, title: Str, detail: Str = "", factors: [Factor] = []) -> Entry {
  Entry {
    date: step.date,
    title,
    detail,
    factors,
    before: step.before.of(person),
    after: step.after.of(person),
  }
}

fn transfer_entry(family: Family, step: Step, transfer: Transfer, person: Id) -> Entry? {
  if person != transfer.from and person != transfer.to { return none }

  (giver, receiver) = (family.name(transfer.from), family.name(transfer.to))
  title = match (transfer.kind, person == transfer.from) {
    (:gift, true) => "Gift to {receiver}"
    (:gift, false) => "Gift from {giver}"
    (:sale, true) => "Sale to {receiver}"
    (:sale, false) => "Purchase from {giver}"
  }

  if step.outcome is :refused(why) {
    return entry(
      step,
      person,
      "{title}, not counted",
      detail: wording.refusal(family, step.before, transfer, why),
    )
  }

  if transfer.basis == :ranch { return entry(step, person, title, detail: transfer.note) }

  entry(step, person, title, detail: transfer.note, factors: [
    holding(family, step, transfer.from),
    Factor { fraction: transfer.portion, reason: "{giver} {transfer.kind.verb} this much of it." },
  ])
}

fn holding(family: Family, step: Step, holder: Id) -> Factor {
  Factor { fraction: step.before.of(holder), reason: "{family.name(holder)} held this much." }
}

// There's one for each bequest that reached them, and one for the rest.
fn estate_entries(family: Family, step: Step, deceased: Id, person: Id) -> List<Entry> {
  :divided(settled) = step.outcome else return []
  death = family.people[deceased].death else panic("only a death has a step")
  if person == deceased {
    return [own_death_entry(family, step, death, settled, person)]
  }

  var found = List<Entry>()
  for i, lot in settled.bequeathed {
    if bequest_entry(family, step, deceased, death, settled.taken[i], lot, person) is some(it) {
      found.push(it)
    }
  }

  if rest_entry(family, step, deceased, death, settled.rest, person) is some(rest) {
    found.push(rest)
  }

  // Each was worked out by itself, so it has to carry on from the one above.
  for i in 1..found.size {
    before = copy found[i - 1].after
    found[i].after = before.plus(found[i].change())
    found[i].before = before
  }

  found
}

fn bequest_entry(
  family: Family,
  step: Step,
  deceased: Id,
  death: Death,
  bequest: Bequest,
  lot: Lot,
  person: Id,
) -> Entry? {
  (giver, named) = (family.name(deceased), family.name(lot.head))
  if not lot.takers.has_any(person) {
    title = "Bequest passed through, from {giver}"
    return passed_through_entry(family, step, deceased, lot, person, title)
  }

  var factors: List<Factor> = match bequest.basis {
    :estate => [
      holding(family, step, deceased),
      Factor { fraction: bequest.portion, reason: "{giver} left this much of it to {named}." },
    ]
    :ranch => [
      Factor {
        fraction: bequest.portion,
        reason: "{giver} left this much of the ranch to {named}.",
      },
    ]
  }

  var title = "Bequest from {giver}"
  if person != lot.head {
    title += ", through {named}"
    factors += routes.factors(family, deceased, death, lot.head, person)
  }

  gain_entry(step, deceased, death, lot, person, title, factors)
}

fn rest_entry(
  family: Family,
  step: Step,
  deceased: Id,
  death: Death,
  rest: Lot,
  person: Id,
) -> Entry? {
  if rest.portion.is_zero() or step.leaves_unresolved() { return none }

  giver = family.name(deceased)
  if not rest.takers.has_any(person) {
    title = "Passed through, from {giver}"
    return passed_through_entry(family, step, deceased, rest, person, title)
  }

  var title = "Inheritance from {giver}", factors: List<Factor> = [holding(family, step, deceased)]
  if not death.bequests.is_empty() {
    title = "From the rest of {giver}’s estate"
    factors.push(Factor {
      fraction: rest.portion,
      reason: "This much of it remained after the bequests.",
    })
  }

  factors += routes.factors(family, deceased, death, rest.head, person)
  gain_entry(step, deceased, death, rest, person, title, factors)
}

// This counts just what they took of that lot.
fn gain_entry(
  step: Step,
  deceased: Id,
  death: Death,
  lot: Lot,
  person: Id,
  title: Str,
  factors: [Factor],
) -> Entry {
  before = step.before.of(person)
  gain = step.before.of(deceased).times(lot.portion).times(lot.takers.of(person))
  Entry {
    date: step.date,
    title,
    detail: how(death, lot.takers),
    factors,
    before,
    after: before.plus(gain),
  }
}

fn own_death_entry(
  family: Family,
  step: Step,
  death: Death,
  settled: Settlement,
  person: Id,
) -> Entry {
  heirs = settled.total.holders().filter(id => id != person)
  detail = if not death.bequests.is_empty() {
    chronicle.will(family, step).join(" ")
  } else if heirs.is_empty() {
    wording.no_heir(family, person, death)
  } else {
    how(death, settled.total)
  }

  if heirs.is_empty() {
    is_certain = wording.uncertain_line(family, settled.rest.head, death.date) is none
    title = if is_certain { "Died with no heir" } else { "Died with no known heir" }
    return entry(step, person, title, detail: detail)
  }

  what = if step.leaves_unresolved() { "Part of the estate" } else { "Estate" }
  entry(step, person, "{what} passed to {wording.names(family, heirs)}", detail: detail)
}

// Someone who died earlier inherits nothing, but their descendants may take through them.
fn passed_through_entry(
  family: Family,
  step: Step,
  deceased: Id,
  lot: Lot,
  person: Id,
  title: Str,
) -> Entry? {
  if routes.descent(family, person, ancestor: lot.head) is none { return none }

  heirs =
    lot.takers.holders().filter(heir => routes.descent(family, heir, ancestor: person) is not none)
  if heirs.is_empty() { return none }

  amount = step.before.of(deceased).times(lot.portion).times(lot.takers.together(heirs))
  detail =
    "{family.name(person)} had already died, so {wording.part_of_ranch(amount)} went straight to "
      + "{wording.names(family, heirs)}."
  entry(step, person, title, detail: detail)
}

// The method isn't worth a mention if there's only one heir.
fn how(death: Death, division: Shares) -> Text {
  if division.holders().size == 1 { "" } else { "Divided {death.method.label.lower_ascii()}." }
}
