// A slow, plain version of the rules, which hands fractions down from person to person. It shares
// no code with the real ones but the fractions, so keep it that way.
import ./family { Bequest, Death, Id, Person }
import ./fraction { Fraction }
import ./helpers { day, listed }
import ./history
import ./random_ranch { random_ranch }
import ./ranch { Ranch, Transfer }

fn plus(a: Fraction, b: Fraction) -> Fraction {
  top = a.numerator.mul(b.denominator).add(b.numerator.mul(a.denominator))
  Fraction.reduced(top, a.denominator.mul(b.denominator))
}

// Someone with no date isn't born up to and including the latest date among their ancestors.
fn is_born(people: [Person], id: Id, year: Int) -> Bool {
  if people[id].born is some(born) { return born.year <= year }

  var at = id
  while people[at].tie is :child_of(parent) {
    if people[parent].born is some(born) and year <= born.year { return false }
    at = parent
  }

  true
}

fn is_dead(person: Person, year: Int) -> Bool { (person.death?.date.year else 9999) <= year }

fn survives(people: [Person], id: Id, year: Int) -> Bool {
  if is_dead(people[id], year) {
    lines(people, id, year).size > 0
  } else {
    is_born(people, id, year)
  }
}

// The dates here are whole years apart, so any later year is more than 300 days later.
fn parents(people: [Person], id: Id) -> List<Id> {
  :child_of(listed) = people[id].tie else return []
  [spouse] =
    everyone(people).filter(it => people[it].tie == :spouse_of(listed)) else return [listed]
  if people[id].born is some(born) {
    if people[spouse].born is some(own) and born.year <= own.year { return [listed] }
    if is_dead(people[spouse], born.year - 1) { return [listed] }
  }

  [listed, spouse]
}

fn everyone(people: [Person]) -> List<Id> { List.filled_by(people.size, id => id) }

fn lines(people: [Person], parent: Id, year: Int) -> List<Id> {
  everyone(people).filter(id => parents(people, id).has(parent) and survives(people, id, year))
}

fn hand_down(
  people: [Person],
  edit held: List<Fraction>,
  among: [Id],
  pot: Fraction,
  death: Death,
) {
  year = death.date.year
  portion = pot.times(Fraction(1, among.size))
  var pool = Fraction(0, 1), next = List<Id>()
  for id in among {
    if not is_dead(people[id], year) {
      held[id] = plus(held[id], portion)
    } else if death.method == :by_branch {
      hand_down(people, edit held, lines(people, id, year), portion, death)
    } else {
      pool = plus(pool, portion)
      next.append(lines(people, id, year))
    }
  }

  if not next.is_empty() { hand_down(people, edit held, next, pool, death) }
}

fn give(people: [Person], edit held: List<Fraction>, transfer: Transfer) {
  year = transfer.date.year
  for id in [transfer.from, transfer.to] {
    if not is_born(people, id, year) or is_dead(people[id], year - 1) { return }
  }

  base = if transfer.basis == :ranch { Fraction(1, 1) } else { copy held[transfer.from] }
  amount = transfer.portion.times(base)
  if amount.compare(held[transfer.from]) > 0 { return }
  held[transfer.from] = held[transfer.from].distance(amount)
  held[transfer.to] = plus(held[transfer.to], amount)
}

fn live_through(entered: Ranch, edit held: List<Fraction>, year: Int) {
  people = entered.family.people
  for transfer in entered.transfers {
    if transfer.date.year == year { give(people, edit held, transfer) }
  }

  // The real rules go the other way, so this also shows that the order doesn't matter.
  for id, person in reverse people {
    death = person.death else continue
    if death.date.year == year { carry_out_will(people, edit held, id, death) }
  }
}

fn amount_of(bequest: Bequest, estate: Fraction) -> Fraction {
  if bequest.basis == :ranch { bequest.portion } else { estate.times(bequest.portion) }
}

fn carry_out_will(people: [Person], edit held: List<Fraction>, id: Id, death: Death) {
  year = death.date.year
  estate = replace(edit held[id], Fraction(0, 1))
  var promised = Fraction(0, 1)
  for bequest in death.bequests { promised = plus(promised, amount_of(bequest, estate)) }

  var rest = copy estate
  for bequest in death.bequests {
    if promised.compare(estate) > 0 or not survives(people, bequest.to, year) { continue }
    if bequest.only_if_survives and is_dead(people[bequest.to], year) { continue }

    amount = amount_of(bequest, estate)
    hand_down(people, edit held, [bequest.to], amount, death)
    rest = rest.distance(amount)
  }

  head = death.left_to else id
  if survives(people, head, year) {
    hand_down(people, edit held, [head], rest, death)
  } else {
    held[id] = rest
  }
}

fn expect_agreement(entered: Ranch) {
  steps = history.replay(entered)
  var held = List.filled(entered.family.size(), Fraction(0, 1))
  held[0] = Fraction(1, 1)
  for year in 0..11 {
    live_through(entered, edit held, year)
    expect listed(history.shares_on(entered, steps, day(year))) == held.map(share => share.text())
  }
}

test "every year's holdings match the plain version" (seed: u64) {
  expect_agreement(random_ranch(seed, has_wills: each(false, true)))
}

test "the dead hold nothing, unless the rest of their estate had no heir" (seed: u64) {
  entered = random_ranch(seed, has_wills: each(false, true))
  steps = history.replay(entered)
  last = history.shares_on(entered, steps, day(9999))
  for step in steps {
    if step.event is :death(id) { expect last.has_any(id) == step.leaves_unresolved() }
  }
}
