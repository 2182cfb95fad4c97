// What the shares would be if the estates divided another way.
import time { Date }
import ./estates
import ./family { Death, Family, Id, Method, Person }
import ./fraction { Fraction }
import ./history { Step }
import ./outline
import ./ranch { Ranch }
import ./shares { Shares }

pub table Reading   | label: Str {
  as_entered        | "As entered"
  all_by_branch     | "All by branch"
  all_by_generation | "All by generation"
}

// A gift that's possible in one reading may be more than its giver held in another. `uncounted` has
// the steps of those that were refused.
pub data Scenario { reading: Reading, shares: Shares, uncounted: List<Step> }

pub fn scenario(ranch: Ranch, reading: Reading, day: Date) -> Scenario {
  steps = history.replay(match reading {
    :as_entered => ranch
    :all_by_branch => with_method(ranch, :by_branch)
    :all_by_generation => with_method(ranch, :by_generation)
  })

  Scenario {
    reading,
    shares: history.shares_on(ranch, steps, day),
    uncounted: steps.filter(step => step.date <= day and step.outcome is :refused(_)),
  }
}

fn with_method(ranch: Ranch, method: Method) -> Ranch {
  people = ranch.family.people.map(person => Person {
    ..person,
    death: person.death.map(death => Death { ..death, method }),
  })

  Ranch { ..ranch, family: Family { people } }
}

// What one heir takes from an estate by each method, as fractions of the whole ranch.
pub data Stake { heir: Id, by_branch: Fraction, by_generation: Fraction }

pub fn Stake.under(self, method: Method) -> Fraction {
  if method == :by_branch { @by_branch } else { @by_generation }
}

// An estate that the two methods divide differently. `stakes` has the heirs that it matters to.
pub data Fork { deceased: Id, death: Death, held: Fraction, stakes: List<Stake> }

pub fn forks(family: Family, steps: [Step], day: Date) -> List<Fork> {
  steps.filter_map(step => if step.date <= day { fork_at(family, step) } else { none })
}

fn fork_at(family: Family, step: Step) -> Fork? {
  :death(deceased) = step.event else return none
  if step.outcome is not :divided(_) { return none }

  death = try family.people[deceased].death
  held = step.before.of(deceased)
  branches = try estates.heirs(family, deceased, Death { ..death, method: :by_branch })
  generations = try estates.heirs(family, deceased, Death { ..death, method: :by_generation })
  stakes = outline.in_order(family)
    .filter(heir => branches.of(heir) != generations.of(heir))
    .map(heir => Stake {
      heir,
      by_branch: held.times(branches.of(heir)),
      by_generation: held.times(generations.of(heir)),
    })

  if stakes.is_empty() { none } else { Fork { deceased, death, held, stakes } }
}
