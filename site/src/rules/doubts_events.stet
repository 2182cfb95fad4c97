// The doubts that one gift, sale or death raises.
part of doubts

fn in_step(ranch: Ranch, step: Step) -> List<Doubt> {
  claim every id, person in ranch.family.people {
    if history.keeps_rules(ranch, step) and is_left_out_by_birth(ranch.family, step, id) {
      result.size > 0 or is_late_birth(ranch.family, person)
    }
  }

  if step.uncounted() is some(:transfer(refused)) { return [:refused_transfer(refused)] }
  if step.outcome is :nothing_held(estate) { return in_empty_estate(estate) }

  :divided(settled) = step.outcome else return []
  in_settlement(ranch.family, settled)
}

// A portion of the ranch says that they meant to leave something, which one of the estate doesn't.
fn in_empty_estate(estate: Estate) -> List<Doubt> {
  estate.death.bequests
    .filter(bequest => bequest.basis == :ranch)
    .map(bequest => Doubt.nothing_to_bequeath(estate, bequest))
}

pub fn in_settlement(family: Family, settled: Settlement) -> List<Doubt> {
  // If a bequest's line or the rest's has nobody living, that's a doubt in itself.
  claim if estates.is_settlement(family, settled) and result.is_empty() {
    (every bequest in settled.estate.death.bequests {
      family.has_surviving_line(bequest.to, settled.estate.death.date)
    })
      and (settled.rest.portion.is_zero()
        or family.has_surviving_line(settled.rest.head, settled.estate.death.date))
  }

  claim if result.is_empty() { who_was_born_soon_after(family, settled).is_empty() }

  deceased = settled.estate.deceased
  var found = settled.clauses
    .filter(clause => clause.lot is none)
    .map(clause => Doubt.lapsed_bequest(settled.estate, clause.bequest))
  if settled.leaves_unresolved() { found.push(:no_heir(settled)) }

  spouses = spouses_who_took_nothing(family, settled)
  if not spouses.is_empty() { found.push(:spouses_took_nothing(deceased, spouses)) }

  others = who_died_same_day(family, settled)
  if not others.is_empty() { found.push(:died_same_day(deceased, others)) }

  children = who_was_born_soon_after(family, settled)
  if not children.is_empty() { found.push(:born_soon_after(deceased, children)) }

  found
}

fn spouses_who_took_nothing(family: Family, settled: Settlement) -> List<Id> {
  Estate { deceased, death, .. } = settled.estate
  family.everyone().filter(
    id => (family.people[id].tie == :spouse_of(deceased)
        or family.people[deceased].tie == :spouse_of(id))
      and family.is_living(id, death.date)
      and not settled.total.has_any(id)
  )
}

fn who_died_same_day(family: Family, settled: Settlement) -> List<Id> {
  day = settled.estate.death.date
  possible_heirs(family, settled).filter(id => family.people[id].death?.date == day)
}

fn who_was_born_soon_after(family: Family, settled: Settlement) -> List<Id> {
  claim every id, person in family.people {
    if id != settled.estate.deceased
        and would_take_if_living(family, settled, id)
        and person.born is some(born)
        and 0 < born.day_number() - settled.estate.death.date.day_number() <= 300 {
      result.has(id)
    }
  }

  day = settled.estate.death.date
  possible_heirs(family, settled).filter(
    id => family.people[id].born is some(born)
      and 0 < born.day_number() - day.day_number() <= longest_pregnancy_days
  )
}

// Returns those who would take from a bequest or from the rest, if they were living.
fn possible_heirs(family: Family, settled: Settlement) -> List<Id> {
  claim every id in 0..family.size() {
    result.has(id) == (id != settled.estate.deceased and would_take_if_living(family, settled, id))
  }

  Estate { deceased, death, fit, .. } = settled.estate
  (head, day) = (estates.line_head(deceased, death), death.date)
  (has_rest, will_counts) = (not settled.rest.portion.is_zero(), fit == :fits)
  family.everyone().filter(id => {
    is_in_will = death.bequests.any(it => if it.only_if_survives {
      id == it.to
    } else {
      family.estate_reaches(id, head: it.to, day)
    })

    id != deceased
      and ((has_rest and family.estate_reaches(id, head, day)) or (will_counts and is_in_will))
  })
}

// The rest gets as far as them, if there is one, or a bequest does.
spec fn would_take_if_living(family: Family, settled: Settlement, id: Int) -> Bool {
  Estate { deceased, death, held, .. } = settled.estate
  (settled.rest.portion.numerator.value() > 0
      and family.is_reached(id, estates.line_head(deceased, death), death.date))
    or (bequests.fit_in(death.bequests, held) and any bequest in death.bequests {
      id == bequest.to
        or (not bequest.only_if_survives and family.is_reached(id, bequest.to, death.date))
    })
}

// There's a share to inherit, and only their own date of birth keeps them from being an heir.
spec fn is_left_out_by_birth(family: Family, step: Step, id: Int) -> Bool {
  :divided(settled) = step.outcome else return false
  person = family.people.get(id) else return false
  died = settled.estate.death.date
  would_take_if_living(family, settled, id)
    and not person.has_died_by(died)
    and person.born is some(born)
    and died < born
}
