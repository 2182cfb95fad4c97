// The places where the page's arithmetic may not settle things, as questions to ask a lawyer.
import time { Date }
import ./bequests
import ./chronicle
import ./compare { Fork }
import ./couples
import ./estates { Estate, Settlement }
import ./family { Bequest, Family, Id, Person, longest_pregnancy_days }
import ./history { Step }
import ./holdings
import ./late_births
import ./ranch { Ranch }
import ./shares { Shares }
import ./wording

// Hardly anyone lives this long, so their death has probably been left out.
const doubtful_age = 110

pub data Question { ask: Text, because: Text }

pub fn questions(ranch: Ranch, steps: [Step], day: Date) -> List<Question> {
  claim if history.is_history(ranch, steps) {
    every step in steps {
      every id in 0..ranch.family.size() {
        if step.date <= day and is_left_out_by_birth(ranch.family, step, id) { result.size > 0 }
      }
    }
  }

  claim every spouse in 0..ranch.family.size() {
    every child in 0..ranch.family.size() {
      if couples.is_passed_over(
        ranch.family,
        steps.filter(step => step.date <= day),
        spouse,
        child,
      ) {
        result.size > 0
      }
    }
  }

  spec held = history.shares_on(ranch, steps, day)
  claim every id, person in ranch.family.people {
    if held.part(id) > 0
        and not person.has_died_by(day)
        and person.born is some(born)
        and has_turned_110(born, day) {
      result.size > 0
    }
  }

  late = about_late_births(ranch.family)
  shown = steps.filter(step => step.date <= day)
  asked = shown.flat_map(step => about_step(ranch, step))
  prove if history.is_history(ranch, steps) {
    every step in shown {
      every id in 0..ranch.family.size() {
        if is_left_out_by_birth(ranch.family, step, id) { asked.size > 0 or late.size > 0 }
      }
    }
  }

  late
    + about_missing_deaths(ranch.family, history.shares_on(ranch, steps, day), day)
    + about_couples(ranch.family, shown)
    + asked
    + compare.forks(ranch.family, steps, day).map(fork => about_method(ranch.family, fork))
}

spec fn has_turned_110(born: Date, day: Date) -> Bool {
  birthday = (born.year + 110) * 10000 + born.month * 100 + born.day
  birthday <= day.year * 10000 + day.month * 100 + day.day
}

// There's a share to inherit, and only their own date of birth keeps them from being an heir.
spec fn is_left_out_by_birth(family: Family, step: Step, id: Int) -> Bool {
  :divided(settled) = step.outcome else return false
  person = family.people.get(id) else return false
  would_take_if_living(family, settled, id)
    and not person.has_died_by(step.date)
    and person.born is some(born)
    and step.date < born
}

// The rest gets as far as them, if there is one, or a bequest does.
spec fn would_take_if_living(family: Family, settled: Settlement, id: Int) -> Bool {
  Estate { deceased, death, held, .. } = settled.estate
  (settled.rest.portion.numerator.value() > 0
      and family.is_reached(id, estates.line_head(deceased, death), death.date))
    or (bequests.fit_in(death.bequests, held) and any bequest in death.bequests {
      id == bequest.to
        or (not bequest.only_if_survives and family.is_reached(id, bequest.to, death.date))
    })
}

// A mistyped year is a mistake on every day, so these don't depend on the one that's shown.
fn about_late_births(family: Family) -> List<Question> {
  claim result.size == family.people.count(person => late_births.is_doubtful(family, person))

  family.people
    .filter_map(person => late_births.of(family, person))
    .map(late => Question { ask: late.ask(), because: late.because() })
}

fn about_missing_deaths(family: Family, held: Shares, day: Date) -> List<Question> {
  require held.parts.size == family.size()
  claim result.size == holdings.owners(family, held, day)
    .count(id => family.people[id].born is some(born) and has_turned_110(born, day))

  holdings.owners(family, held, day).filter_map(id => about_age(family.people[id], day))
}

fn about_age(owner: Person, day: Date) -> Question? {
  claim (result is not none) == (owner.born is some(born) and has_turned_110(born, day))

  born = try owner.born
  age = Int(day.year)
    - born.year
    - if (day.month, day.day) < (born.month, born.day) { 1 } else { 0 }
  if age < doubtful_age { return none }

  later = owner.death.map(it => " The death that’s entered is later, on {wording.date(it.date)}.")
  Question {
    ask: "Is {owner.name}’s death missing{if later is none { "" } else { ", or its date wrong" }}?",
    because: "{owner.name} was born on {wording.date(born)}, and is counted as a living owner at {age}.{later else ""}",
  }
}

fn about_couples(family: Family, steps: [Step]) -> List<Question> {
  couples.doubts(family, steps)
    .map(it => Question { ask: couples.ask(family, it), because: couples.because(family, it) })
}

fn about_step(ranch: Ranch, step: Step) -> List<Question> {
  claim every id, person in ranch.family.people {
    if history.keeps_rules(ranch, step) and is_left_out_by_birth(ranch.family, step, id) {
      result.size > 0 or late_births.is_doubtful(ranch.family, person)
    }
  }

  if step.outcome is :refused(_, _) {
    report = chronicle.report(ranch.family, step)
    ask = "What really changed hands in {step.date.year}?"
    return [
      Question {
        ask,
        because: "It’s recorded that {report.headline}, but that isn’t counted. {report.detail}",
      },
    ]
  }

  if step.outcome is :nothing_held(estate) { return about_nothing_held(ranch.family, estate) }

  :divided(settled) = step.outcome else return []
  Estate { deceased, death, .. } = settled.estate
  lapsed = settled.clauses.filter(clause => clause.lot is none)
  prove if history.keeps_rules(ranch, step) {
    every bequest in death.bequests {
      lapsed.size > 0 or ranch.family.has_surviving_line(bequest.to, death.date)
    }
  }

  prove if history.keeps_rules(ranch, step) and not settled.rest.portion.is_zero() {
    step.leaves_unresolved()
      or ranch.family.has_surviving_line(estates.line_head(deceased, death), death.date)
  }

  lapsed.map(clause => about_lapse(ranch.family, settled.estate, clause.bequest))
    + [
      about_no_heir(ranch.family, settled),
      about_spouse(ranch.family, settled),
      about_same_day(ranch.family, settled),
      about_unborn(ranch.family, settled),
    ].filter_map(question => question)
}

// A portion of the ranch says that they meant to leave something, which one of the estate doesn't.
fn about_nothing_held(family: Family, estate: Estate) -> List<Question> {
  name = family.name(estate.deceased)
  estate.death.bequests.filter(bequest => bequest.basis == :ranch).map(bequest => Question {
    ask: "What becomes of {name}’s bequest to {family.name(bequest.to)}?",
    because: "It was {wording.part_bequeathed(bequest)}, but {name} held nothing on that date.",
  })
}

fn about_lapse(family: Family, estate: Estate, bequest: Bequest) -> Question {
  condition = if bequest.only_if_survives { ", only if they survived" } else { "" }
  Question {
    ask: "What becomes of {family.name(estate.deceased)}’s bequest to {family.name(bequest.to)}?",
    because: "It was {wording.part_bequeathed(bequest)}{condition}. "
      + "{wording.lapse(family, estate, bequest)} So here it lapses, and joins the rest.",
  }
}

fn about_no_heir(family: Family, settled: Settlement) -> Question? {
  if not settled.leaves_unresolved() { return none }

  Estate { deceased, death, held, .. } = settled.estate
  rest = if not settled.has_taken_bequest() {
    ""
  } else {
    "The bequests leave {wording.part_of_estate(settled.rest.portion)}. "
  }

  Question {
    ask: "Who takes {family.name(deceased)}’s share?",
    because: "{rest}{wording.no_heir(family, settled.estate)} So {wording.part_of_ranch(held.times(settled.rest.portion))} has been unresolved since {death.date.year}.",
  }
}

fn about_spouse(family: Family, settled: Settlement) -> Question? {
  Estate { deceased, death, .. } = settled.estate
  passed_over = family.everyone().filter(
    id => (family.people[id].tie == :spouse_of(deceased)
        or family.people[deceased].tie == :spouse_of(id))
      and family.is_living(id, death.date)
      and not settled.total.has_any(id)
  )
  if passed_over.is_empty() { return none }

  Question {
    ask: "Did {wording.names(family, passed_over)} have a claim on {family.name(deceased)}’s estate?",
    because: "A surviving spouse often does, but takes nothing from it here.",
  }
}

// Returns those who would take from a bequest or from the rest, if they were living.
fn possible_heirs(family: Family, settled: Settlement) -> List<Id> {
  claim every id in 0..family.size() {
    result.has(id) == (id != settled.estate.deceased and would_take_if_living(family, settled, id))
  }

  Estate { deceased, death, fit, .. } = settled.estate
  (head, day) = (estates.line_head(deceased, death), death.date)
  (has_rest, will_counts) = (not settled.rest.portion.is_zero(), fit == :fits)
  family.everyone().filter(id => {
    is_in_will = death.bequests.any(it => if it.only_if_survives {
      id == it.to
    } else {
      family.estate_reaches(id, head: it.to, day)
    })

    id != deceased
      and ((has_rest and family.estate_reaches(id, head, day)) or (will_counts and is_in_will))
  })
}

fn about_same_day(family: Family, settled: Settlement) -> Question? {
  Estate { deceased, death, .. } = settled.estate
  others = possible_heirs(family, settled).filter(id => family.people[id].death?.date == death.date)
  if others.is_empty() { return none }

  Question {
    ask: "Did {wording.names(family, others)} survive {family.name(deceased)}?",
    because: "They died on the same day, which isn’t counted as surviving here.",
  }
}

fn about_unborn(family: Family, settled: Settlement) -> Question? {
  claim every id, person in family.people {
    if id != settled.estate.deceased
        and would_take_if_living(family, settled, id)
        and person.born is some(born)
        and 0 < born.day_number() - settled.estate.death.date.day_number() <= 300 {
      result is not none
    }
  }

  Estate { deceased, death, .. } = settled.estate
  children = possible_heirs(family, settled).filter(
    id => family.people[id].born is some(born)
      and 0 < born.day_number() - death.date.day_number() <= longest_pregnancy_days
  )
  if children.is_empty() { return none }

  Question {
    ask: "Should {wording.names(family, children)} share in {family.name(deceased)}’s estate?",
    because: "A child born within {longest_pregnancy_days} days of a death may inherit, but doesn’t here.",
  }
}

fn about_method(family: Family, fork: Fork) -> Question {
  Question {
    ask: "Does {family.name(fork.estate.deceased)}’s estate divide by branch, or equally within a generation?",
    because: "It’s entered as {fork.estate.death.method.label.lower_ascii()}. The answer changes what went to "
      + "{wording.names(family, fork.stakes.map(stake => stake.heir))}.",
  }
}
