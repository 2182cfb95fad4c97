// Tells what each event did, for the history and for a form's preview.
import time { Date }
import ./estates { Settlement }
import ./family { Bequest, Death, Family, Id }
import ./fraction { Fraction }
import ./history { Event, Step }
import ./outline
import ./ranch { Ranch, Transfer }
import ./wording

pub type Status = settled | unresolved | partly_unresolved | not_counted

// This is a fraction of the whole ranch.
pub data Gain { person: Id, share: Fraction }

// If a death has bequests, `will` has a line for each of them and one for the rest.
pub data Report {
  date: Date,
  event: Event,
  headline: Text,
  detail: Text,
  will: List<Text>,
  status: Status,
  is_overdrawn: Bool,
  gains: List<Gain>,
}

pub fn report(ranch: Ranch, step: Step) -> Report {
  (headline, detail) = match step.event {
    :transfer(index) => describe_transfer(ranch.family, step, ranch.transfers[index])
    :death(deceased) => describe_death(ranch.family, step, deceased)
  }

  status: Status = match step.outcome {
    :refused(_) => :not_counted
    :divided(settled) if step.leaves_unresolved() => if settled.bequeathed.is_empty() {
      :unresolved
    } else {
      :partly_unresolved
    }
    else => :settled
  }

  Report {
    date: step.date,
    event: step.event,
    headline,
    detail,
    will: will(ranch.family, step),
    status,
    is_overdrawn: step.is_overdrawn(ranch.family),
    gains: gains(ranch.family, step),
  }
}

// Says what isn't counted of a refused gift or sale, or of an overdrawn will, and why.
pub fn omission(ranch: Ranch, step: Step) -> Text {
  match step.event {
    :transfer(index) => {
      (headline, why) = describe_transfer(ranch.family, step, ranch.transfers[index])
      "{headline}. {why}"
    }
    :death(deceased) => {
      death = ranch.family.people[deceased].death else panic("only a death has a step")
      wording.overdraft(ranch.family.name(deceased), death.bequests, step.before.of(deceased))
    }
  }
}

fn describe_transfer(family: Family, step: Step, transfer: Transfer) -> (Text, Text) {
  (giver, receiver) = (family.name(transfer.from), family.name(transfer.to))
  portion = if transfer.portion.is_one() { "all" } else { transfer.portion.text() }
  of = if transfer.basis == :ranch { "the ranch" } else { "their share" }
  headline = "{giver} {transfer.kind.verb} {portion} of {of} to {receiver}"
  :refused(why) = step.outcome else return (headline, transfer.note)
  (headline, wording.refusal(family, step.before, transfer, why))
}

fn describe_death(family: Family, step: Step, deceased: Id) -> (Text, Text) {
  name = family.name(deceased)
  death = family.people[deceased].death else panic("only a death has a step")
  if step.outcome is :nothing_held { return ("{name} died, holding no share", "") }

  held = step.before.of(deceased)
  headline = "{name} died, holding {if held.is_one() { "the whole ranch" } else { held.text() }}"
  (
    headline,
    if death.bequests.is_empty() { fate_of_rest(family, step, deceased, death) } else { "" },
  )
}

fn fate_of_rest(family: Family, step: Step, deceased: Id, death: Death) -> Text {
  if step.leaves_unresolved() { return wording.no_heir(family, deceased, death) }

  method = death.method.label.lower_ascii()
  heir = death.left_to else return "To {family.name(deceased)}’s descendants, {method}."
  if family.is_living(heir, death.date) { return "Left to {family.name(heir)}." }

  "To the descendants of {family.name(heir)}, who had already died, {method}."
}

pub fn will(family: Family, step: Step) -> List<Text> {
  :death(deceased) = step.event else return []
  death = family.people[deceased].death else panic("only a death has a step")
  if death.bequests.is_empty() { return [] }

  :divided(settled) = step.outcome
    else return death.bequests.map(it => "{terms(family, it)}. There was nothing to take.")
  lines = death.bequests.map(
    it => "{terms(family, it)}{came_to(settled, it)}. {fate_of_bequest(family, deceased, death, settled, it)}"
  )
  if settled.rest.portion.is_zero() { return lines + ["The rest: nothing."] }

  unresolved = if step.leaves_unresolved() { ", unresolved" } else { "" }
  size = "{wording.part_of_estate(settled.rest.portion)}{unresolved}"
  lines + ["The rest: {size}. {fate_of_rest(family, step, deceased, death)}"]
}

fn terms(family: Family, bequest: Bequest) -> Text {
  condition = if bequest.only_if_survives { ", only if they survive" } else { "" }
  "Bequest to {family.name(bequest.to)}{condition}: {wording.part_bequeathed(bequest)}"
}

// The gains below these lines are fractions of the ranch, so this ties the two together.
fn came_to(settled: Settlement, bequest: Bequest) -> Text {
  if bequest.basis == :ranch or settled.held.is_one() or settled.lapsed.has(bequest) { return "" }
  ", which came to {wording.part_of_ranch(bequest.portion.times(settled.held))}"
}

fn fate_of_bequest(
  family: Family,
  deceased: Id,
  death: Death,
  settled: Settlement,
  bequest: Bequest,
) -> Text {
  if settled.lapsed.has(bequest) {
    return "It lapsed. {wording.lapse(family, deceased, death, settled.held, bequest)}"
  }

  name = family.name(bequest.to)
  if family.is_living(bequest.to, death.date) { return "{name} took it." }

  lot = settled.bequeathed.first_where(it => it.head == bequest.to) else panic("it didn't lapse")
  takers = outline.in_order(family).filter(id => lot.takers.has_any(id))
  "{name} had already died, so it went to {wording.names(family, takers)}, "
    + "{death.method.label.lower_ascii()}."
}

fn gains(family: Family, step: Step) -> List<Gain> {
  outline.in_order(family).filter_map(person => {
    if not step.after.has_any(person) or step.after.compare(step.before, person) <= 0 {
      return none
    }

    Gain { person, share: step.after.of(person).distance(step.before.of(person)) }
  })
}

// Replays the ranch, and returns what that event did.
pub fn step_of(ranch: Ranch, event: Event) -> Step {
  history.replay(ranch).first_where(step => step.event == event)
    else panic("every event has a step")
}
