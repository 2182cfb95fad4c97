// Tells what each event did, for the history and for a form's preview.
import time { Date }
import ./estates { Clause, Estate, Settlement }
import ./family { Bequest, Death, Family, Id }
import ./fraction { Fraction }
import ./history { Event, Outcome, Step, Uncounted }
import ./outline
import ./ranch { Ranch }
import ./shares { Lot }
import ./wording

pub type Status = settled | unresolved | partly_unresolved

// This is a fraction of the whole ranch.
pub data Gain { person: Id, share: Fraction }

// If a death has bequests, `will` has a line for each of them and one for the rest.
pub data Report {
  date: Date,
  event: Event,
  headline: Text,
  detail: Text,
  will: List<Text>,
  status: Status,
  uncounted: Uncounted?,
  gains: List<Gain>,
}

pub fn report(family: Family, step: Step) -> Report {
  uncounted = step.uncounted()
  Report {
    date: step.date,
    event: step.event,
    headline: headline(family, step.outcome),
    detail: if uncounted is some(:transfer(refused)) {
      wording.refusal(family, refused)
    } else {
      detail(family, step.outcome)
    },
    will: will(family, step.outcome),
    status: status(step.outcome),
    uncounted,
    gains: gains(family, step),
  }
}

fn headline(family: Family, outcome: Outcome) -> Text {
  match outcome {
    :carried_out(transfer) | :refused(transfer, _) => wording.deed(family, transfer)
    :divided(Settlement { estate, .. }) | :nothing_held(estate) => death_headline(family, estate)
  }
}

fn detail(family: Family, outcome: Outcome) -> Text {
  match outcome {
    :carried_out(transfer) => transfer.note
    :divided(settled) if settled.clauses.is_empty() => fate_of_rest(family, settled)
    else => ""
  }
}

fn will(family: Family, outcome: Outcome) -> List<Text> {
  match outcome {
    :divided(settled) => will_lines(family, settled)
    :nothing_held(estate) =>
      estate.death.bequests.map(it => "{terms(family, it)}. There was nothing to take.")
    else => []
  }
}

fn status(outcome: Outcome) -> Status {
  :divided(settled) = outcome else return :settled
  if not settled.leaves_unresolved() { return :settled }
  if settled.has_taken_bequest() { :partly_unresolved } else { :unresolved }
}

// Says what isn't counted, and why.
pub fn omission(family: Family, uncounted: Uncounted) -> Text {
  match uncounted {
    :transfer(refused) =>
      "{wording.deed(family, refused.transfer)}. {wording.refusal(family, refused)}"
    :will(estate) => wording.overdraft(family, estate)
  }
}

fn death_headline(family: Family, estate: Estate) -> Text {
  (name, held) = (family.name(estate.deceased), estate.held)
  if held.is_zero() { return "{name} died, holding no share" }

  "{name} died, holding {if held.is_one() { "the whole ranch" } else { held.text() }}"
}

fn fate_of_rest(family: Family, settled: Settlement) -> Text {
  if settled.leaves_unresolved() { return wording.no_heir(family, settled.estate) }

  Estate { deceased, death, .. } = settled.estate
  method = death.method.label.lower_ascii()
  heir = death.left_to else return "To {family.name(deceased)}’s descendants, {method}."
  if family.is_living(heir, death.date) { return "Left to {family.name(heir)}." }

  "To the descendants of {family.name(heir)}, who had already died, {method}."
}

// Returns a line for each bequest and one for the rest, or nothing if there are no bequests.
pub fn will_lines(family: Family, settled: Settlement) -> List<Text> {
  if settled.clauses.is_empty() { return [] }

  lines = settled.clauses.map(clause => clause_line(family, settled.estate, clause))
  if settled.rest.portion.is_zero() { return lines + ["The rest: nothing."] }

  unresolved = if settled.leaves_unresolved() { ", unresolved" } else { "" }
  size = "{wording.part_of_estate(settled.rest.portion)}{unresolved}"
  lines + ["The rest: {size}. {fate_of_rest(family, settled)}"]
}

fn terms(family: Family, bequest: Bequest) -> Text {
  condition = if bequest.only_if_survives { ", only if they survive" } else { "" }
  "Bequest to {family.name(bequest.to)}{condition}: {wording.part_bequeathed(bequest)}"
}

fn clause_line(family: Family, estate: Estate, clause: Clause) -> Text {
  (bequest, written) = (clause.bequest, terms(family, clause.bequest))
  lot = clause.lot else return "{written}. It lapsed. {wording.lapse(family, estate, bequest)}"
  "{written}{came_to(estate, bequest)}. {who_took(family, estate.death, lot)}"
}

// The gains below these lines are fractions of the ranch, so this ties the two together.
fn came_to(estate: Estate, bequest: Bequest) -> Text {
  if bequest.basis == :ranch or estate.held.is_one() { return "" }
  ", which came to {wording.part_of_ranch(bequest.portion.times(estate.held))}"
}

fn who_took(family: Family, death: Death, lot: Lot) -> Text {
  name = family.name(lot.head)
  if family.is_living(lot.head, death.date) { return "{name} took it." }

  takers = outline.in_order(family).filter(id => lot.takers.has_any(id))
  "{name} had already died, so it went to {wording.names(family, takers)}, "
    + "{death.method.label.lower_ascii()}."
}

fn gains(family: Family, step: Step) -> List<Gain> {
  outline.in_order(family).filter_map(person => {
    if not step.after.has_any(person) or step.after.compare(step.before, person) <= 0 {
      return none
    }

    Gain { person, share: step.after.of(person).distance(step.before.of(person)) }
  })
}

// Replays the ranch, and returns what that event did.
pub fn step_of(ranch: Ranch, event: Event) -> Step {
  history.replay(ranch).first_where(step => step.event == event)
    else panic("every event has a step")
}
