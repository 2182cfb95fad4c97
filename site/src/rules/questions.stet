// The places where the page's arithmetic may not settle things, as questions to ask a lawyer.
import time { Date }
import ./chronicle
import ./compare { Fork }
import ./estates
import ./family { Death, Family, Id }
import ./history { Step }
import ./late_births { longest_pregnancy_days }
import ./ranch { Ranch }
import ./wording

pub data Question { ask: Text, because: Text }

pub fn questions(ranch: Ranch, steps: [Step], day: Date) -> List<Question> {
  claim if history.is_history(ranch, steps) {
    every step in steps {
      every id in 0..ranch.family.size() {
        if step.date <= day and is_left_out_by_birth(ranch.family, step, id) { result.size > 0 }
      }
    }
  }

  about_late_births(ranch.family)
    + steps.filter(step => step.date <= day).flat_map(step => about_step(ranch, step))
    + compare.forks(ranch.family, steps, day).map(fork => about_method(ranch.family, fork))
}

// There's a share to inherit, and only their own date of birth keeps them from being an heir.
spec fn is_left_out_by_birth(family: Family, step: Step, id: Int) -> Bool {
  :death(deceased) = step.event else return false
  death = family.people.get(deceased)?.death else return false
  person = family.people.get(id) else return false
  step.before.part(deceased) > 0
    and family.is_reached(id, estates.line_head(deceased, death), death.date)
    and not person.has_died_by(death.date)
    and person.born is some(born)
    and death.date < born
}

// A mistyped year is a mistake on every day, so these don't depend on the one that's shown.
fn about_late_births(family: Family) -> List<Question> {
  claim result.size == family.people.count(person => late_births.is_doubtful(family, person))

  family.people
    .filter_map(person => late_births.of(family, person))
    .map(late => Question { ask: late.ask(), because: late.because() })
}

fn about_step(ranch: Ranch, step: Step) -> List<Question> {
  claim every id, person in ranch.family.people {
    if history.keeps_rules(ranch, step) and is_left_out_by_birth(ranch.family, step, id) {
      result.size > 0 or late_births.is_doubtful(ranch.family, person)
    }
  }

  if step.outcome is :refused(_) {
    report = chronicle.report(ranch, step)
    ask = "What really changed hands in {step.date.year}?"
    return [
      Question {
        ask,
        because: "It’s recorded that {report.headline}, but that isn’t counted. {report.detail}",
      },
    ]
  }

  :death(deceased) = step.event else return []
  if step.outcome is :nothing_held { return [] }

  death = ranch.family.people[deceased].death else panic("only a death has a step")
  [
    about_no_heir(ranch.family, step, deceased, death),
    about_spouse(ranch.family, step, deceased),
    about_same_day(ranch.family, deceased, death),
    about_unborn(ranch.family, deceased, death),
  ].filter_map(question => question)
}

fn about_no_heir(family: Family, step: Step, deceased: Id, death: Death) -> Question? {
  if not step.leaves_unresolved() { return none }

  Question {
    ask: "Who takes {family.name(deceased)}’s share?",
    because: "{wording.no_heir(family, deceased, death)} So {wording.part_of_ranch(step.after.of(deceased))} has been unresolved since {step.date.year}.",
  }
}

fn about_spouse(family: Family, step: Step, deceased: Id) -> Question? {
  passed_over = family.everyone().filter(
    id => (family.people[id].tie == :spouse_of(deceased)
        or family.people[deceased].tie == :spouse_of(id))
      and family.is_living(id, step.date)
      and step.after.of(id) == step.before.of(id)
  )
  if passed_over.is_empty() { return none }

  Question {
    ask: "Did {wording.names(family, passed_over)} have a claim on {family.name(deceased)}’s estate?",
    because: "A surviving spouse often does, but takes nothing from it here.",
  }
}

fn about_same_day(family: Family, deceased: Id, death: Death) -> Question? {
  others = estates.within_reach(family, deceased, estates.line_head(deceased, death), death.date)
    .filter(id => family.people[id].death?.date == death.date)
  if others.is_empty() { return none }

  Question {
    ask: "Did {wording.names(family, others)} survive {family.name(deceased)}?",
    because: "They died on the same day, which isn’t counted as surviving here.",
  }
}

fn about_unborn(family: Family, deceased: Id, death: Death) -> Question? {
  claim every id, person in family.people {
    if id != deceased
        and family.is_reached(id, estates.line_head(deceased, death), death.date)
        and person.born is some(born)
        and 0 < born.day_number() - death.date.day_number() <= 300 {
      result is not none
    }
  }

  children = estates.within_reach(family, deceased, estates.line_head(deceased, death), death.date)
    .filter(
      id => family.people[id].born is some(born)
        and 0 < born.day_number() - death.date.day_number() <= longest_pregnancy_days
    )
  if children.is_empty() { return none }

  Question {
    ask: "Should {wording.names(family, children)} share in {family.name(deceased)}’s estate?",
    because: "A child born within {longest_pregnancy_days} days of a death may inherit, but doesn’t here.",
  }
}

fn about_method(family: Family, fork: Fork) -> Question {
  Question {
    ask: "Does {family.name(fork.deceased)}’s estate divide by branch, or equally within a generation?",
    because: "It’s entered as {fork.death.method.label.lower_ascii()}. The answer changes what went to "
      + "{wording.names(family, fork.stakes.map(stake => stake.heir))}.",
  }
}
