// What the shares would be if the estates divided another way.
import time { Date }
import ./estates { Estate, Settlement }
import ./family { Death, Family, Id, Method, Person }
import ./fraction { Fraction }
import ./history { Step, Uncounted }
import ./majority
import ./outline
import ./ranch { Ranch }
import ./shares { Shares }

pub table Reading   | label: Str {
  as_entered        | "As entered"
  all_by_branch     | "All by branch"
  all_by_generation | "All by generation"
}

// A gift or a will that's possible in one reading may be more than its giver held in another.
pub data Scenario { reading: Reading, shares: Shares, uncounted: List<Uncounted> }

pub fn scenario(ranch: Ranch, reading: Reading, day: Date) -> Scenario {
  // Each reading is a whole history of its own, so it keeps every rule that the entered one does.
  spec all = history.replay(read_as(ranch, reading))
  claim result.reading == reading
  claim result.shares == history.shares_on(read_as(ranch, reading), all, day)
  claim result.uncounted
    == all.filter_map(step => if step.date <= day { step.uncounted() } else { none })

  reread = read_as(ranch, reading)
  steps = history.replay(reread)
  Scenario {
    reading,
    shares: history.shares_on(reread, steps, day),
    uncounted: steps.filter_map(step => if step.date <= day { step.uncounted() } else { none }),
  }
}

fn read_as(ranch: Ranch, reading: Reading) -> Ranch {
  claim if reading == :as_entered { result == ranch }
  claim if reading == :all_by_branch { differs_only_in_method(ranch, result, :by_branch) }
  claim if reading == :all_by_generation { differs_only_in_method(ranch, result, :by_generation) }

  match reading {
    :as_entered => ranch
    :all_by_branch => with_method(ranch, :by_branch)
    :all_by_generation => with_method(ranch, :by_generation)
  }
}

// Every estate divides by that method. The people, dates, named heirs, bequests, gifts and sales
// are the same.
spec fn differs_only_in_method(entered: Ranch, reread: Ranch, method: Method) -> Bool {
  reread.transfers == entered.transfers
    and reread.family.size() == entered.family.size()
    and every id, was in entered.family.people {
      now = reread.family.people[id]
      Person { ..now, death: was.death } == was and match (was.death, now.death) {
        (some(given), some(taken)) =>
          taken.method == method and Death { ..taken, method: given.method } == given
        (none, none) => true
        else => false
      }
    }
}

fn with_method(ranch: Ranch, method: Method) -> Ranch {
  people = ranch.family.people.map(person => Person {
    ..person,
    death: person.death.map(death => Death { ..death, method }),
  })

  Ranch { ..ranch, family: Family { people } }
}

// All that one heir takes from an estate by each method, as fractions of the whole ranch.
pub data Stake { heir: Id, by_branch: Fraction, by_generation: Fraction }

pub fn Stake.under(self, method: Method) -> Fraction {
  if method == :by_branch { @by_branch } else { @by_generation }
}

// An estate that the two methods divide differently. `stakes` has the heirs that it matters to.
pub data Fork { estate: Estate, stakes: List<Stake> }

pub fn forks(family: Family, steps: [Step], day: Date) -> List<Fork> {
  steps.filter_map(step => if step.date <= day { fork_at(family, step) } else { none })
}

fn fork_at(family: Family, step: Step) -> Fork? {
  :divided(Settlement { estate, .. }) = step.outcome else return none
  branches = estates.settle(family, estate.with_method(:by_branch)).total
  generations = estates.settle(family, estate.with_method(:by_generation)).total
  stakes = stakes_in(family, estate.held, branches, generations)
  if stakes.is_empty() { none } else { Fork { estate, stakes } }
}

fn stakes_in(family: Family, held: Fraction, branches: Shares, generations: Shares) -> List<Stake> {
  require branches.parts.size == family.size() and generations.parts.size == family.size()
  claim every heir in 0..family.size() {
    (any stake in result { stake.heir == heir })
      == not history.is_same_share(branches, generations, heir)
  }

  heirs = outline.in_order(family).filter(heir => branches.compare(generations, heir) != 0)
  var stakes = List<Stake>()
  for i, heir in heirs {
    invariant stakes.size == i and every done in 0..i { stakes[done].heir == heirs[done] }

    stakes.push(Stake {
      heir,
      by_branch: held.times(branches.of(heir)),
      by_generation: held.times(generations.of(heir)),
    })
  }

  stakes
}

// The shares as they'd be if just this person's estate divided by the other method.
pub data Variation { deceased: Id, shares: Shares }

// Only a fork's method can change a share. It may change more than its own stakes, since they're
// handed on, and a later gift or will can depend on them. So the later events are worked out again.
pub fn variation(ranch: Ranch, steps: [Step], fork: Fork, day: Date) -> Variation {
  Estate { deceased, death, .. } = fork.estate
  at = steps.find_where(step => step.event == :death(deceased)) else panic("a fork has a step")
  method: Method = if death.method == :by_branch { :by_generation } else { :by_branch }
  settled = estates.settle(ranch.family, fork.estate.with_method(method))

  var shares = estates.distribute(steps[at].before, deceased, settled.total)
  for step in steps[at + 1..] {
    if step.date <= day { shares = history.retake(ranch, step, shares).1 }
  }

  Variation { deceased, shares }
}

// Returns whose estates would each leave these people without a majority.
pub fn undoing(variations: [Variation], people: [Id]) -> List<Id> {
  claim result
    == variations
      .filter(it => 2 * people.sum(id => it.shares.part(id)) <= it.shares.whole.value())
      .map(it => it.deceased)

  variations.filter(it => majority.verdict(it.shares, people) != :majority).map(it => it.deceased)
}
