import random
import ./chronicle
import ./edits
import ./example
import ./helpers { day, gift }
import ./random_ranch { random_ranch }

const silveira = example.silveira_ranch()
const elena = 9

test "the example's forks are Amélia's estate and Joe's, once they've happened" {
  steps = history.replay(silveira)
  found = forks(silveira.family, steps, day(2030))
  expect found.map(fork => silveira.family.name(fork.estate.deceased)) == ["Amélia", "Joe"]
  expect found[0].stakes.map(it => "{it.by_branch.text()} {it.by_generation.text()}")
    == ["1/5 1/10", "1/15 1/10", "1/15 1/10", "1/15 1/10"]
  expect forks(silveira.family, steps, day(2014)).size == 1
}

test "a gift that only one method allows isn't counted under the other" {
  generous = Ranch { ..silveira, transfers: silveira.transfers + [gift(2000, elena, 6, "3/20")] }
  expect Reading.all.map(it => scenario(generous, it, day(2030)).uncounted.size) == [0, 0, 1]
  expect Reading.all.map(it => scenario(generous, it, day(2030)).shares.of(elena).text())
    == ["1/20", "1/20", "1/10"]
}

test "with no forks, every reading gives the same shares" (seed: u64) {
  entered = random_ranch(seed, has_wills: each(false, true))
  if not forks(entered.family, history.replay(entered), day(99)).is_empty() { return }

  held = Reading.all.map(it => helpers.listed(scenario(entered, it, day(99)).shares))
  expect held[0] == held[1] and held[1] == held[2]
}

test "a fork's stakes are what choosing each method would hand down" (seed: u64) {
  entered = random_ranch(seed, has_wills: each(false, true))
  for fork in forks(entered.family, history.replay(entered), day(99)) {
    Estate { deceased, death, held, .. } = fork.estate
    for method in Method.all {
      chosen = edits.set_death(entered, deceased, Death { ..death, method })
      step = chronicle.step_of(chosen, :death(deceased))
      expect step.before.of(deceased) == held
      for stake in fork.stakes {
        expect step.after.of(stake.heir).distance(step.before.of(stake.heir)) == stake.under(method)
      }
    }
  }
}

// Tries every death in turn, whether or not its method seems to matter, and returns those whose
// other method leaves these people half or less.
pub fn undoing_by_trial(entered: Ranch, people: [Id], date: Date) -> List<Id> {
  history.replay(entered).filter_map(step => {
    :death(id) = step.event else return none
    held = with_other_method(entered, id, date).together(people)
    if held.compare(Fraction(1, 2)) <= 0 { id } else { none }
  })
}

fn with_other_method(entered: Ranch, id: Id, date: Date) -> Shares {
  death = entered.family.people[id].death else panic("they have no estate")
  method = if death.method == :by_branch { Method.by_generation } else { Method.by_branch }
  changed = edits.set_death(entered, id, Death { ..death, method })
  history.shares_on(changed, history.replay(changed), date)
}

test "the forks have every estate whose method alone could undo a majority" (seed: u64) {
  entered = random_ranch(seed, has_wills: each(false, true))
  (steps, date) = (history.replay(entered), day(each(4, 99)))
  varied = forks(entered.family, steps, date).map(fork => variation(entered, steps, fork, date))
  for it in varied {
    expect helpers.listed(it.shares)
      == helpers.listed(with_other_method(entered, it.deceased, date))
  }

  // People join the group at random, until it's just a majority.
  var order = entered.family.everyone(), rng = random.new(seed)
  rng.shuffle(edit order)
  held = history.shares_on(entered, steps, date)
  var group = List<Id>()
  for id in order {
    if majority.verdict(held, group) != :majority { group.push(id) }
  }

  expect undoing(varied, group) == undoing_by_trial(entered, group, date)
}
