// The lemmas which show that a death harms nobody, and that nothing changes a person's share after
// their own.
part of history

proof fn death_does_no_harm(ranch: Ranch, step: Step) {
  require step.before.parts.size == ranch.family.size() and is_entered(ranch, step.date, step.event)
  claim if step.event is :death(_) and keeps_rules(ranch, step) { does_no_harm(ranch, step) }

  if step.event is :death(deceased)
      and keeps_rules(ranch, step)
      and step.outcome is :divided(settled) {
    prove every id in 0..ranch.family.size() {
      was = step.before.part(id) * step.after.whole.value()
      now = step.after.part(id) * step.before.whole.value()
      (if now > was { ranch.family.is_living(id, step.date) }) and if now < was { id == deceased }
    } by {
      only_takers_gain(step.before, step.after, deceased, settled.total, id)
    }
  }
}

proof fn only_takers_gain(before: Shares, after: Shares, giver: Int, takers: Shares, id: Int) {
  require is_handover(before, after, giver, before.part(giver), takers)
  require 0 <= id < before.parts.size and takers.parts.size == before.parts.size

  spec gain = after.part(id) * before.whole.value() - before.part(id) * after.whole.value()
  claim if id == giver {
    gain <= 0
  } else {
    gain >= 0 and if gain > 0 { takers.part(id) > 0 }
  }

  prove gain
    == before.whole.value() * before.part(giver)
      * (takers.part(id) - if id == giver { takers.whole.value() } else { 0 })
}

spec fn is_as_left(death: Step, shares: Shares, deceased: Id) -> Bool {
  if death.leaves_unresolved() {
    is_same_share(death.after, shares, deceased) and shares.part(deceased) > 0
  } else {
    shares.part(deceased) == 0
  }
}

proof fn stays_as_left(ranch: Ranch, steps: [Step], at: Int, last: Int, deceased: Id) {
  require is_history(ranch, steps) and 0 <= at <= last < steps.size
  require steps[at].event == :death(deceased)
  claim is_as_left(steps[at], steps[last].after, deceased)
  decreases last

  if last == at {
    death_leaves_nothing_that_has_an_heir(ranch, steps[at], deceased)
  } else {
    stays_as_left(ranch, steps, at, last - 1, deceased)
    later_step_leaves_the_dead_alone(ranch, steps[last], deceased, steps[at].date)
    same_share_carries_on(steps[at], steps[last].before, steps[last].after, deceased)
  }
}

proof fn death_leaves_nothing_that_has_an_heir(ranch: Ranch, step: Step, deceased: Id) {
  require step.event == :death(deceased) and keeps_rules(ranch, step)
  require step.before.parts.size == ranch.family.size()
  claim is_as_left(step, step.after, deceased)
}

proof fn later_step_leaves_the_dead_alone(ranch: Ranch, step: Step, deceased: Id, died: Date) {
  require is_entered(ranch, died, :death(deceased)) and is_entered(ranch, step.date, step.event)
  require does_no_harm(ranch, step)
  require died < step.date or (died == step.date and goes_first(:death(deceased), step.event))
  claim is_same_share(step.before, step.after, deceased)
}

proof fn same_share_carries_on(death: Step, was: Shares, now: Shares, deceased: Id) {
  require is_as_left(death, was, deceased) and is_same_share(was, now, deceased)
  claim is_as_left(death, now, deceased)
}
