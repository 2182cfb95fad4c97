// One person's account: every event that touched their share, and what they held after it.
import time { Date }
import ./chronicle
import ./estates { Clause, Estate, Settlement }
import ./family { Death, Family, Id }
import ./fraction { Fraction }
import ./history { Step }
import ./ranch { Transfer }
import ./routes { Factor }
import ./shares { Lot, Shares }
import ./wording

// `factors` multiply to the size of the change, and are empty if that needs no working out.
pub data Entry {
  date: Date,
  title: Text,
  detail: Text = "",
  factors: List<Factor> = [],
  before: Fraction,
  after: Fraction,
}

pub fn Entry.change(self) -> Fraction { @after.distance(@before) }
pub fn Entry.is_gain(self) -> Bool { @after.compare(@before) > 0 }

pub fn entries(family: Family, steps: [Step], person: Id) -> List<Entry> {
  steps.flat_map(step => match step.outcome {
    :carried_out(transfer) | :refused(transfer, _) =>
      [transfer_entry(family, step, transfer, person)].filter_map(it => it)
    :divided(settled) => estate_entries(family, step, settled, person)
    :nothing_held(_) => []
  })
}

fn entry(step: Step, person: Id, title: Str, detail: Str = "", factors: [Factor] = []) -> Entry {
  Entry {
    date: step.date,
    title,
    detail,
    factors,
    before: step.before.of(person),
    after: step.after.of(person),
  }
}

fn transfer_entry(family: Family, step: Step, transfer: Transfer, person: Id) -> Entry? {
  if person != transfer.from and person != transfer.to { return none }

  (giver, receiver) = (family.name(transfer.from), family.name(transfer.to))
  title = match (transfer.kind, person == transfer.from) {
    (:gift, true) => "Gift to {receiver}"
    (:gift, false) => "Gift from {giver}"
    (:sale, true) => "Sale to {receiver}"
    (:sale, false) => "Purchase from {giver}"
  }

  if step.uncounted() is some(:transfer(refused)) {
    return entry(step, person, "{title}, not counted", detail: wording.refusal(family, refused))
  }

  if transfer.basis == :ranch { return entry(step, person, title, detail: transfer.note) }

  entry(step, person, title, detail: transfer.note, factors: [
    holding(family, transfer.from, step.before.of(transfer.from)),
    Factor { fraction: transfer.portion, reason: "{giver} {transfer.kind.verb} this much of it." },
  ])
}

fn holding(family: Family, holder: Id, held: Fraction) -> Factor {
  Factor { fraction: held, reason: "{family.name(holder)} held this much." }
}

// What one lot of an estate did for a person. `gain` is a share of the ranch.
data Receipt { title: Text, detail: Text, factors: List<Factor> = [], gain: Fraction }

// There's one for each bequest that reached them, and one for the rest.
fn estate_entries(family: Family, step: Step, settled: Settlement, person: Id) -> List<Entry> {
  if person == settled.estate.deceased { return [own_death_entry(family, step, settled)] }

  receipts = settled.clauses.map(clause => from_bequest(family, settled.estate, clause, person))
    + [from_rest(family, settled, person)]
  var found = List<Entry>()
  for receipt in receipts.filter_map(it => it) {
    Receipt { title, detail, factors, gain } = receipt
    before = copy (found.last()?.after else step.before.of(person))
    found.push(Entry { date: step.date, title, detail, factors, before, after: before.plus(gain) })
  }

  found
}

fn from_bequest(family: Family, estate: Estate, clause: Clause, person: Id) -> Receipt? {
  Clause { bequest, lot: some(lot) } = clause else return none
  (giver, named) = (family.name(estate.deceased), family.name(lot.head))
  if not lot.takers.has_any(person) {
    return passed_through(family, estate, lot, person, "Bequest passed through, from {giver}")
  }

  var factors: List<Factor> = match bequest.basis {
    :estate => [
      holding(family, estate.deceased, estate.held),
      Factor { fraction: bequest.portion, reason: "{giver} left this much of it to {named}." },
    ]
    :ranch => [
      Factor {
        fraction: bequest.portion,
        reason: "{giver} left this much of the ranch to {named}.",
      },
    ]
  }

  var title = "Bequest from {giver}"
  if person != lot.head {
    title += ", through {named}"
    factors += routes.factors(family, estate, person, head: lot.head)
  }

  gain = share_of(estate, lot, [person])
  Receipt { title, detail: how(estate.death, lot.takers), factors, gain }
}

fn from_rest(family: Family, settled: Settlement, person: Id) -> Receipt? {
  Settlement { estate, rest, .. } = settled
  if rest.portion.is_zero() or settled.leaves_unresolved() { return none }

  giver = family.name(estate.deceased)
  if not rest.takers.has_any(person) {
    return passed_through(family, estate, rest, person, "Passed through, from {giver}")
  }

  var title = "Inheritance from {giver}"
  var factors: List<Factor> = [holding(family, estate.deceased, estate.held)]
  if not estate.death.bequests.is_empty() {
    title = "From the rest of {giver}’s estate"
    factors.push(Factor {
      fraction: rest.portion,
      reason: "This much of it remained after the bequests.",
    })
  }

  factors += routes.factors(family, estate, person, head: rest.head)
  gain = share_of(estate, rest, [person])
  Receipt { title, detail: how(estate.death, rest.takers), factors, gain }
}

// Someone who died earlier inherits nothing, but their descendants may take through them.
fn passed_through(family: Family, estate: Estate, lot: Lot, person: Id, title: Str) -> Receipt? {
  if routes.descent(family, person, ancestor: lot.head) is none { return none }

  heirs =
    lot.takers.holders().filter(heir => routes.descent(family, heir, ancestor: person) is not none)
  if heirs.is_empty() { return none }

  amount = wording.part_of_ranch(share_of(estate, lot, heirs))
  detail = "{family.name(person)} had already died, so {amount} went straight to "
    + "{wording.names(family, heirs)}."
  Receipt { title, detail, gain: Fraction(0, 1) }
}

// Returns how much of the ranch these people took from that lot.
fn share_of(estate: Estate, lot: Lot, people: [Id]) -> Fraction {
  estate.held.times(lot.portion).times(lot.takers.together(people))
}

fn own_death_entry(family: Family, step: Step, settled: Settlement) -> Entry {
  Estate { deceased, death, .. } = settled.estate
  heirs = settled.total.holders().filter(id => id != deceased)
  detail = if not death.bequests.is_empty() {
    chronicle.will_lines(family, settled).join(" ")
  } else if heirs.is_empty() {
    wording.no_heir(family, settled.estate)
  } else {
    how(death, settled.total)
  }

  if heirs.is_empty() {
    is_certain = wording.uncertain_line(family, settled.rest.head, death.date) is none
    title = if is_certain { "Died with no heir" } else { "Died with no known heir" }
    return entry(step, deceased, title, detail: detail)
  }

  what = if settled.leaves_unresolved() { "Part of the estate" } else { "Estate" }
  entry(step, deceased, "{what} passed to {wording.names(family, heirs)}", detail: detail)
}

// The method isn't worth a mention if there's only one heir.
fn how(death: Death, division: Shares) -> Text {
  if division.holders().size == 1 { "" } else { "Divided {death.method.label.lower_ascii()}." }
}
