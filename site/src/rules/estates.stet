// What a death does to the shares.
import time { Date }
import ./by_branch
import ./by_generation
import ./family { Death, Family, Id }
import ./shares { Shares, is_handover }

// Returns how the estate is divided, or none if there's nobody to take it.
pub fn heirs(family: Family, deceased: Id, death: Death) -> Shares? {
  require line_head(deceased, death) < family.size()
  claim (result is none) == not family.has_surviving_line(line_head(deceased, death), death.date)
  claim if result is some(division) { is_division(family, deceased, death, division) }

  // An estate that's left to someone who's living is all theirs, and none of it is their
  // children's.
  claim if death.left_to is some(heir) and family.is_living(heir, death.date) {
    result is some(division) and division.part(heir) == division.whole.value()
  }

  head = line_head(deceased, death)
  if not family.line_survives(head, death.date) { return none }

  division = match death.method {
    :by_branch => by_branch.divide(family, head, death.date)
    :by_generation => by_generation.divide(family, head, death.date)
  }

  proof living_head_takes_all(family, division, head, death.date)
  division
}

// An estate goes to one person's line. That's the deceased's own, unless it was left to someone.
pub fn line_head(deceased: Id, death: Death) -> Id {
  claim if death.left_to is none { result == deceased } else { death.left_to == result }

  death.left_to else deceased
}

// Returns those who would be heirs if they were living, since everyone above them has died.
pub fn within_reach(family: Family, deceased: Id, death: Death) -> List<Id> {
  head = line_head(deceased, death)
  family.everyone().filter(id => id != deceased and family.reaches(head, id, death.date))
}

pub spec fn is_division(family: Family, deceased: Id, death: Death, division: Shares) -> Bool {
  head = line_head(deceased, death)
  division.parts.size == family.size()
    and family.goes_to_living_line(division, head, death.date)
    and family.goes_to_heirs(division, head, death.date)
    and match death.method {
      :by_branch => by_branch.has_equal_branches(family, division, head, death.date)
      :by_generation => by_generation.has_equal_generations(family, division)
        and by_generation.gives_one_portion_each(family, division, head, death.date)
    }
}

// All that the deceased held goes to the heirs.
pub fn distribute(before: Shares, deceased: Id, division: Shares) -> Shares {
  require deceased < before.parts.size and division.parts.size == before.parts.size
  claim is_handover(before, result, deceased, before.part(deceased), division)

  before.handed_on(deceased, before.parts[deceased], division)
    else panic("it's just what they held")
}

proof fn living_head_takes_all(family: Family, division: Shares, head: Id, day: Date) {
  require head < family.size() and division.parts.size == family.size()
  require family.goes_to_heirs(division, head, day)
  claim if family.is_living(head, day) { division.part(head) == division.whole.value() }

  if family.is_living(head, day) { family.living_head_is_only_heir(head, day) }
}
