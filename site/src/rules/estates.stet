// What a death does to the shares.
import time { Date }
import ./bequests
import ./by_branch
import ./by_generation
import ./family { Bequest, Death, Family, Id }
import ./shares { Lot, Shares, is_apportioned, is_handover }

// There's a lot for each bequest that's taken, and `total` is all that each person takes of the
// estate. If the rest has no heir, its taker is the deceased, and the page shows it as unresolved.
pub data Settlement { bequeathed: List<Lot>, lapsed: List<Bequest>, rest: Lot, total: Shares }

pub fn settle(family: Family, deceased: Id, death: Death) -> Settlement {
  require deceased < family.size() and family.people[deceased].has_died_by(death.date)
  require line_head(deceased, death) < family.size()
  require every bequest in death.bequests { bequest.to < family.size() }
  claim is_settlement(family, deceased, death, result)

  (taken, lapsed) = bequests.sort_out(family, death)
  bequeathed = taken.map(bequest => Lot {
    head: bequest.to,
    portion: bequest.portion,
    takers: heirs(family, bequest.to, death) else panic("it would have lapsed"),
  })

  head = line_head(deceased, death)
  takers = heirs(family, head, death) else Shares.sole(family.size(), deceased)
  (total, portion) = Shares.apportioned(bequeathed, takers)
  Settlement { bequeathed, lapsed, rest: Lot { head, portion, takers }, total }
}

// Returns how a lot that's left to the head's line is divided, or none if there's nobody to take
// it.
pub fn heirs(family: Family, head: Id, death: Death) -> Shares? {
  require head < family.size()
  claim (result is none) == not family.has_surviving_line(head, death.date)
  claim if result is some(division) { is_division(family, head, death, division) }

  // What's left to someone who's living is all theirs, and none of it is their children's.
  claim if family.is_living(head, death.date) {
    result is some(division) and division.part(head) == division.whole.value()
  }

  if not family.line_survives(head, death.date) { return none }

  division = match death.method {
    :by_branch => by_branch.divide(family, head, death.date)
    :by_generation => by_generation.divide(family, head, death.date)
  }

  proof living_head_takes_all(family, division, head, death.date)
  division
}

// The rest goes to one person's line. That's the deceased's own, unless it was left to someone.
pub fn line_head(deceased: Id, death: Death) -> Id {
  claim if death.left_to is none { result == deceased } else { death.left_to == result }

  death.left_to else deceased
}

pub spec fn is_settlement(family: Family, deceased: Id, death: Death, settled: Settlement) -> Bool {
  taken = death.bequests.filter(bequest => bequests.is_taken(family, death, bequest))
  (rest, total) = (settled.rest, settled.total)
  settled.lapsed == death.bequests.filter(bequest => not bequests.is_taken(family, death, bequest))
    and settled.bequeathed.size == taken.size
    and (every i, lot in settled.bequeathed {
      lot.head == taken[i].to
        and lot.portion == taken[i].portion
        and is_division(family, lot.head, death, lot.takers)
    })
    and rest.head == line_head(deceased, death)
    and (if family.has_surviving_line(rest.head, death.date) {
      is_division(family, rest.head, death, rest.takers)
    } else {
      rest.takers.part(deceased) == rest.takers.whole.value()
    })
    and is_apportioned(total, settled.bequeathed, rest.portion, rest.takers)
}

pub spec fn is_division(family: Family, head: Id, death: Death, division: Shares) -> Bool {
  division.parts.size == family.size()
    and family.goes_to_living_line(division, head, death.date)
    and family.goes_to_heirs(division, head, death.date)
    and match death.method {
      :by_branch => by_branch.has_equal_branches(family, division, head, death.date)
      :by_generation => by_generation.has_equal_generations(family, division)
        and by_generation.gives_one_portion_each(family, division, head, death.date)
    }
}

// All that the deceased held is divided.
pub fn distribute(before: Shares, deceased: Id, division: Shares) -> Shares {
  require deceased < before.parts.size and division.parts.size == before.parts.size
  claim is_handover(before, result, deceased, before.part(deceased), division)

  before.handed_on(deceased, before.parts[deceased], division)
    else panic("it's just what they held")
}

proof fn living_head_takes_all(family: Family, division: Shares, head: Id, day: Date) {
  require head < family.size() and division.parts.size == family.size()
  require family.goes_to_heirs(division, head, day)
  claim if family.is_living(head, day) { division.part(head) == division.whole.value() }

  if family.is_living(head, day) { family.living_head_is_only_heir(head, day) }
}
