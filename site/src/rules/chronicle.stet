// Tells what each event did, for the history and for a form's preview.
import time { Date }
import ./family { Family, Id }
import ./fraction { Fraction }
import ./history { Event, Step }
import ./outline
import ./ranch { Ranch, Transfer }
import ./wording

pub type Status = settled | unresolved | not_counted

// This is a fraction of the whole ranch.
pub data Gain { person: Id, share: Fraction }

pub data Report {
  date: Date,
  event: Event,
  headline: Text,
  detail: Text,
  status: Status,
  gains: List<Gain>,
}

pub fn report(ranch: Ranch, step: Step) -> Report {
  (headline, detail) = match step.event {
    :transfer(index) => describe_transfer(ranch.family, step, ranch.transfers[index])
    :death(deceased) => describe_death(ranch.family, step, deceased)
  }

  status: Status = match step.outcome {
    :refused(_) => :not_counted
    :divided(_) if step.leaves_unresolved() => :unresolved
    else => :settled
  }

  Report {
    date: step.date,
    event: step.event,
    headline,
    detail,
    status,
    gains: gains(ranch.family, step),
  }
}

fn describe_transfer(family: Family, step: Step, transfer: Transfer) -> (Text, Text) {
  (giver, receiver) = (family.name(transfer.from), family.name(transfer.to))
  portion = if transfer.portion.is_one() { "all" } else { transfer.portion.text() }
  of = if transfer.basis == :ranch { "the ranch" } else { "their share" }
  headline = "{giver} {transfer.kind.verb} {portion} of {of} to {receiver}"
  :refused(why) = step.outcome else return (headline, transfer.note)
  (headline, wording.refusal(family, step.before, transfer, why))
}

fn describe_death(family: Family, step: Step, deceased: Id) -> (Text, Text) {
  name = family.name(deceased)
  death = family.people[deceased].death else panic("only a death has a step")
  if step.outcome is :nothing_held { return ("{name} died, holding no share", "") }

  held = step.before.of(deceased)
  headline = "{name} died, holding {if held.is_one() { "the whole ranch" } else { held.text() }}"
  if step.leaves_unresolved() { return (headline, wording.no_heir(family, deceased, death)) }

  method = death.method.label.lower_ascii()
  heir = death.left_to else return (headline, "To {name}’s descendants, {method}.")
  if family.is_living(heir, death.date) { return (headline, "Left to {family.name(heir)}.") }

  (headline, "To the descendants of {family.name(heir)}, who had already died, {method}.")
}

fn gains(family: Family, step: Step) -> List<Gain> {
  outline.in_order(family).filter_map(person => {
    if not step.after.has_any(person) or step.after.compare(step.before, person) <= 0 {
      return none
    }

    Gain { person, share: step.after.of(person).distance(step.before.of(person)) }
  })
}

// Replays the ranch, and returns what that event did.
pub fn step_of(ranch: Ranch, event: Event) -> Step {
  history.replay(ranch).first_where(step => step.event == event)
    else panic("every event has a step")
}
