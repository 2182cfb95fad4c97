// Follows the shares from the first owner through every gift, sale and death, in order.
import time { Date }
import ./estates { Estate, Settlement }
import ./family { Death, Family, Id, first_owner }
import ./ranch { Ranch, Transfer }
import ./shares { Shares, is_handover }
import ./transfers { Refusal, Refused }

part history_proofs

// A transfer is known by its position in the ranch's list.
pub type Event = transfer(Size) | death(Id)

pub data Dated { date: Date, event: Event }

pub type Outcome =
  | carried_out(Transfer)
  | refused(Transfer, Refusal)
  | divided(Settlement)
  | nothing_held(Estate)

pub data Step { date: Date, event: Event, outcome: Outcome, before: Shares, after: Shares }

pub fn Step.leaves_unresolved(self) -> Bool {
  @outcome is :divided(settled) and settled.leaves_unresolved()
}

// What was entered but can't have happened, so is kept and not counted. That's a gift or a sale,
// or the bequests of someone who held too little for them.
pub type Uncounted = transfer(Refused) | will(Estate)

pub fn Step.uncounted(self) -> Uncounted? {
  claim (result is some(:transfer(_))) == (@outcome is :refused(_, _))
  claim (result is some(:will(_)))
    == (@outcome is :divided(Settlement { estate, .. }) | :nothing_held(estate)
      and estate.fit == :more_than_held)

  match @outcome {
    :refused(transfer, why) => :transfer(Refused { transfer, why, held: @before.of(transfer.from) })
    :divided(settled) if settled.estate.fit == :more_than_held => :will(settled.estate)
    :nothing_held(estate) if estate.fit == :more_than_held => :will(estate)
    else => none
  }
}

pub fn opening_shares(ranch: Ranch) -> Shares { Shares.sole(ranch.family.size(), first_owner) }

pub fn replay(ranch: Ranch) -> List<Step> {
  // Each step keeps the rules, and starts where the last one ended.
  claim every step in result { keeps_rules(ranch, step) and does_no_harm(ranch, step) }
  claim every i in 1..result.size { result[i].before == result[i - 1].after }
  claim if result.first() is some(first) {
    first.before.part(first_owner) == first.before.whole.value()
  }

  // There's one step for each event, in order of date.
  claim result.map(step => Dated { date: step.date, event: step.event }) == schedule(ranch)
  claim every i in 1..result.size { result[i - 1].date <= result[i].date }
  claim is_history(ranch, result)

  var steps = List<Step>(), shares = opening_shares(ranch)
  for dated in schedule(ranch) {
    invariant (steps.first()?.before else shares).part(first_owner)
      == (steps.first()?.before else shares).whole.value()

    step = take_step(ranch, dated, shares)
    shares = copy step.after
    steps.push(step)
  }

  steps
}

// This is what the rest of the rules rely on, when they're given the steps.
pub spec fn is_history(ranch: Ranch, steps: [Step]) -> Bool {
  is_in_order(steps.map(step => Dated { date: step.date, event: step.event }))
    and (every step in steps {
      is_entered(ranch, step.date, step.event)
        and step.before.parts.size == ranch.family.size()
        and step.after.parts.size == ranch.family.size()
        and keeps_rules(ranch, step)
        and does_no_harm(ranch, step)
    })
    and (every i in 1..steps.size { steps[i].before == steps[i - 1].after })
    and (if steps.first() is some(first) { is_first_owners(first.before) })
    and (every index, _ in ranch.transfers {
      any step in steps { step.event == :transfer(index) }
    })
    and every id, person in ranch.family.people {
      if person.death is not none {
        any step in steps { step.event == :death(id) }
      }
    }
}

spec fn is_first_owners(shares: Shares) -> Bool { shares.part(first_owner) == shares.whole.value() }

// Returns the shares at the end of that day.
pub fn shares_on(ranch: Ranch, steps: [Step], day: Date) -> Shares {
  claim if is_history(ranch, steps) { is_end_of_day(ranch, steps, day, result) }

  steps.last_where(step => step.date <= day)?.after else opening_shares(ranch)
}

// These shares count every event up to the end of that day, and no later one.
pub spec fn is_end_of_day(ranch: Ranch, steps: [Step], day: Date, shares: Shares) -> Bool {
  shares.parts.size == ranch.family.size() and any done in 0..=steps.size {
    (every i, step in steps { (step.date <= day) == (i < done) })
      and if done == 0 { is_first_owners(shares) } else { shares == steps[done - 1].after }
  }
}

// On any day, someone who has died holds a share only if the rest of their estate had no heir. Then
// they hold just what their death left them, which `estates.is_settlement` says is that rest.
pub proof fn the_dead_hold_what_had_no_heir(
  ranch: Ranch,
  steps: [Step],
  day: Date,
  shares: Shares,
) {
  require is_history(ranch, steps) and is_end_of_day(ranch, steps, day, shares)
  claim every step in steps {
    if step.date <= day and step.event is :death(id) {
      if step.leaves_unresolved() {
        is_same_share(step.after, shares, id) and shares.part(id) > 0
      } else {
        shares.part(id) == 0
      }
    }
  }

  claim every id, person in ranch.family.people {
    if person.death is some(death) and death.date <= day and shares.part(id) > 0 {
      not ranch.family.has_surviving_line(estates.line_head(id, death), death.date)
    }
  }

  prove every at, step in steps {
    if step.date <= day and step.event is :death(id) { is_as_left(step, shares, id) }
  } by {
    if steps[at].event is :death(id) {
      prove every last in at..steps.size { is_as_left(steps[at], steps[last].after, id) } by {
        stays_as_left(ranch, steps, at, last, id)
      }
    }
  }
}

pub spec fn is_same_share(was: Shares, now: Shares, person: Int) -> Bool {
  was.part(person) * now.whole.value() == now.part(person) * was.whole.value()
}

fn schedule(ranch: Ranch) -> List<Dated> {
  claim every dated in result { is_entered(ranch, dated.date, dated.event) }
  claim every index, transfer in ranch.transfers {
    result.count_of(Dated { date: transfer.date, event: :transfer(index) }) == 1
  }

  claim every id, person in ranch.family.people {
    if person.death is some(death) {
      result.count_of(Dated { date: death.date, event: :death(id) }) == 1
    }
  }

  claim every i in 1..result.size { result[i - 1].date <= result[i].date }
  claim is_in_order(result)

  var events = List<Dated>()
  for index, transfer in ranch.transfers {
    invariant every dated in events { dated.event is :transfer(listed) and listed < index }

    events.push(Dated { date: transfer.date, event: :transfer(index) })
  }

  for id, person in ranch.family.people {
    invariant is_in_order_of_entry(events)

    if person.death is some(death) { events.push(Dated { date: death.date, event: :death(id) }) }
  }

  events.sort_by(dated => dated.date)
  events
}

pub spec fn is_in_order(events: [Dated]) -> Bool {
  every later in 0..events.size {
    every earlier in 0..later {
      (first, second) = (events[earlier], events[later])
      first.date < second.date
        or (first.date == second.date and goes_first(first.event, second.event))
    }
  }
}

// Within a day, the gifts and sales come first, in the order that they were entered.
spec fn goes_first(first: Event, second: Event) -> Bool {
  match (first, second) {
    (:transfer(a), :transfer(b)) => a < b
    (:transfer(_), :death(_)) => true
    (:death(_), :transfer(_)) => false
    (:death(a), :death(b)) => a < b
  }
}

spec fn is_in_order_of_entry(events: [Dated]) -> Bool {
  every later in 0..events.size {
    every earlier in 0..later { goes_first(events[earlier].event, events[later].event) }
  }
}

fn take_step(ranch: Ranch, dated: Dated, before: Shares) -> Step {
  require before.parts.size == ranch.family.size()
  proved require is_entered(ranch, dated.date, dated.event)
  claim result.date == dated.date and result.event == dated.event and result.before == before
  claim result.after.parts.size == before.parts.size
  claim keeps_rules(ranch, result) and does_no_harm(ranch, result)

  (outcome, after) = match dated.event {
    :transfer(index) => settle_transfer(ranch, index, before)
    :death(deceased) => settle_estate(ranch, deceased, before)
  }

  step = Step { date: dated.date, event: dated.event, outcome, before, after }
  proof death_does_no_harm(ranch, step)
  step
}

// Returns what a step's event would have done to other shares. An estate of the same size divides
// as it did, which saves most of the work.
pub fn retake(ranch: Ranch, step: Step, before: Shares) -> (Outcome, Shares) {
  require before.parts.size == ranch.family.size()
  claim if keeps_rules(ranch, step) {
    keeps_rules(ranch, Step { ..step, before, outcome: result.0, after: result.1 })
  }

  match (step.event, step.outcome) {
    (:transfer(index), _) => settle_transfer(ranch, index, before)
    (:death(deceased), :divided(settled)) if settled.estate.held == before.of(deceased) =>
      (step.outcome, estates.distribute(before, deceased, settled.total))
    (:death(deceased), _) => settle_estate(ranch, deceased, before)
  }
}

fn settle_transfer(ranch: Ranch, index: Size, before: Shares) -> (Outcome, Shares) {
  transfer = ranch.transfers[index]
  after = transfers.carry_out(ranch.family, before, transfer) catch refusal {
    return (:refused(transfer, refusal), copy before)
  }

  (:carried_out(transfer), after)
}

fn settle_estate(ranch: Ranch, deceased: Id, before: Shares) -> (Outcome, Shares) {
  death = ranch.family.people[deceased].death else panic("only a death is scheduled")
  estate = Estate(deceased, death, before.of(deceased))
  if not before.has_any(deceased) { return (:nothing_held(estate), copy before) }

  settled = estates.settle(ranch.family, estate)
  (:divided(settled), estates.distribute(before, deceased, settled.total))
}

spec fn is_entered(ranch: Ranch, date: Date, event: Event) -> Bool {
  match event {
    :transfer(index) => ranch.transfers.get(index) is some(transfer) and transfer.date == date
    :death(id) => ranch.family.people.get(id)?.death is some(death) and death.date == date
  }
}

// A transfer is carried out just when it's allowed, and an estate is divided just when there's
// something in it. Otherwise nothing changes.
pub spec fn keeps_rules(ranch: Ranch, step: Step) -> Bool {
  (before, after, people) = (step.before, step.after, ranch.family)
  match step.event {
    :transfer(index) => {
      transfer = ranch.transfers.get(index) else return false
      if transfers.is_allowed(people, before, transfer) {
        step.outcome == :carried_out(transfer) and transfers.is_carried_out(before, after, transfer)
      } else {
        step.outcome is :refused(refused, _) and refused == transfer and after == before
      }
    }
    :death(id) => {
      death = people.people.get(id)?.death else return false
      if before.part(id) == 0 {
        return step.outcome is :nothing_held(estate)
          and is_estate_of(estate, id, death, before)
          and after == before
      }

      step.outcome is :divided(settled)
        and is_estate_of(settled.estate, id, death, before)
        and estates.is_settlement(people, settled)
        and is_handover(before, after, id, before.part(id), settled.total)
    }
  }
}

spec fn is_estate_of(estate: Estate, deceased: Id, death: Death, before: Shares) -> Bool {
  estate.deceased == deceased
    and estate.death == death
    and estate.held.is_lowest_form_of(before.part(deceased), before.whole.value())
}

// This is worded from each person's side. Nobody's share grows before they were born or after the
// day that they died, and nobody inherits on that day. It only shrinks by their own death, or by
// their own gift or sale before that. Someone with no date of birth gives, receives and inherits
// nothing until after all of their ancestors were born.
pub spec fn does_no_harm(ranch: Ranch, step: Step) -> Bool {
  every id, person in ranch.family.people {
    was = step.before.part(id) * step.after.whole.value()
    now = step.after.part(id) * step.before.whole.value()
    takes_part = now > was or (now < was and step.event is :transfer(_))
    (if now > was and person.born is some(born) { born <= step.date })
      and (if takes_part and person.born is none {
        ranch.family.has_ancestors_born_before(id, step.date)
      })
      and (if now > was and person.death is some(death) {
        if step.event is :death(_) { step.date < death.date } else { step.date <= death.date }
      })
      and if now < was {
        match step.event {
          :transfer(index) => ranch.transfers.get(index)?.from == id
            and if person.death is some(death) { step.date <= death.date }
          :death(deceased) => deceased == id
        }
      }
  }
}
