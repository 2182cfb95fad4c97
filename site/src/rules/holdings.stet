// Sorts the holders into living owners, and the dead whose shares had no heir. Only the living
// can be part of a majority.
import time { Date }
import ./counting { lists_once }
import ./family { Family, Id }
import ./estates
import ./history { Step }
import ./ranch { Ranch }
import ./majority { Bloc }
import ./outline
import ./shares { Shares }

pub fn owners(family: Family, shares: Shares, day: Date) -> List<Id> {
  require shares.parts.size == family.size()
  claim lists_holders(family, shares, day, result, have_died: false)

  outline.in_order(family)
    .filter(id => shares.has_any(id) and not family.people[id].has_died_by(day))
}

pub fn unresolved(family: Family, shares: Shares, day: Date) -> List<Id> {
  require shares.parts.size == family.size()
  claim lists_holders(family, shares, day, result, have_died: true)

  outline.in_order(family).filter(id => shares.has_any(id) and family.people[id].has_died_by(day))
}

spec fn lists_holders(
  family: Family,
  shares: Shares,
  day: Date,
  people: [Id],
  have_died: Bool,
) -> Bool {
  lists_once(people, family.size()) and every id, person in family.people {
    people.has(id)
      == (shares.part(id) > 0 and (person.death is some(death) and death.date <= day) == have_died)
  }
}

pub proof fn owners_and_unresolved_make_the_whole(family: Family, shares: Shares, day: Date) {
  require shares.parts.size == family.size()
  claim owners(family, shares, day).sum(id => shares.part(id))
      + unresolved(family, shares, day).sum(id => shares.part(id))
    == shares.whole.value()

  counting.sum_over_members(owners(family, shares, day), family.size(), id => shares.part(id))
  counting.sum_over_members(unresolved(family, shares, day), family.size(), id => shares.part(id))
}

// `history.replay` and `history.shares_on` claim what this requires, for any ranch and any day.
pub proof fn just_what_had_no_heir_is_unresolved(
  ranch: Ranch,
  steps: [Step],
  day: Date,
  shares: Shares,
) {
  require history.is_history(ranch, steps) and history.is_end_of_day(ranch, steps, day, shares)
  claim every id in 0..ranch.family.size() {
    unresolved(ranch.family, shares, day).has(id) == any step in steps {
      step.event == :death(id) and step.date <= day and step.leaves_unresolved()
    }
  }

  history.the_dead_hold_what_had_no_heir(ranch, steps, day, shares)
  prove every step in steps {
    if step.event is :death(id) { ranch.family.people.get(id)?.death?.date == step.date }
  }
}

pub fn owner_blocs(family: Family, shares: Shares, day: Date) -> List<Bloc> {
  require shares.parts.size == family.size()
  claim are_living_blocs(family, shares, day, result)

  owners(family, shares, day)
    .map(id => Bloc { label: family.name(id), people: [id], parts: shares.parts[id] })
}

// A bloc has all of its branch who are living, so that it can be weighed in another reading too.
pub fn branch_blocs(family: Family, shares: Shares, day: Date) -> List<Bloc> {
  require shares.parts.size == family.size()
  claim are_living_blocs(family, shares, day, result)

  groups = outline.groups(family)
  var blocs = List<Bloc>()
  for i, group in groups {
    invariant every bloc in blocs {
      every id in bloc.people {
        any done in 0..i { groups[done].members.has(id) }
      }
    }

    invariant every done in 0..i {
      every id in groups[done].members {
        if shares.part(id) > 0 and not family.people[id].has_died_by(day) {
          any bloc in blocs { bloc.people.has(id) }
        }
      }
    }

    people = group.members.filter(id => not family.people[id].has_died_by(day))
    parts = shares.parts_of(people)
    prove lists_once(people, family.size())

    if not parts.is_zero() { blocs.push(Bloc { label: group.label, people, parts }) }
  }

  blocs
}

// Every living owner is in a bloc.
pub spec fn are_living_blocs(family: Family, shares: Shares, day: Date, blocs: [Bloc]) -> Bool {
  are_separate_and_living(family, shares, day, blocs) and every id, person in family.people {
    if shares.part(id) > 0 and not person.has_died_by(day) {
      any bloc in blocs { bloc.people.has(id) }
    }
  }
}

// Each bloc weighs what its people hold. Nobody is counted twice, or at all once they've died.
spec fn are_separate_and_living(family: Family, shares: Shares, day: Date, blocs: [Bloc]) -> Bool {
  (every bloc in blocs {
    bloc.parts.value() == bloc.people.sum(id => shares.part(id))
      and lists_once(bloc.people, family.size())
      and every id in bloc.people { not family.people[id].has_died_by(day) }
  })
    and every later in 0..blocs.size {
      every earlier in 0..later {
        every id in blocs[earlier].people { not blocs[later].people.has(id) }
      }
    }
}
