import ./family { Death, Person }
import ./helpers { bequest, dated, day, gift, on, person, ranch_of }
import ./random_ranch { random_ranch }
import ./ranch { Transfer }
import ./fraction { Fraction }

fn asked(people: List<Person>, transfers: List<Transfer> = [], year: Int = 2030) -> List<Text> {
  entered = ranch_of(people, transfers)
  for_notes(entered, history.replay(entered), day(year)).map(question => question.ask)
}

test "a plain estate raises no questions, and nor does one that's still to come" {
  expect asked([person("Ana", died: 2000), person("Ben", parent: 0)]).is_empty()
  expect asked([person("Ana", died: 2000)]) == ["Who takes Ana’s share?"]
  expect asked([person("Ana", died: 2000)], year: 1999).is_empty()
}

test "a surviving spouse is asked about only if they took nothing" {
  spouse = person("Cy", spouse_of: 0)
  expect asked([person("Ana", died: 2000), person("Ben", parent: 0), spouse])
    == ["Did Cy have a claim on Ana’s estate?"]
  expect asked([person("Ana", died: 2000, left_to: 1), spouse]).is_empty()
}

test "a death on the same day, and a birth soon after, are asked about" {
  people = [
    person("Ana", died: 2000),
    person("Ben", parent: 0, died: 2000),
    person("Cy", parent: 0),
    Person { name: "Di", tie: :child_of(1), born: day(2000).plus_days(300) },
    Person { name: "Ed", tie: :child_of(2), born: day(2000).plus_days(301) },
    person("Stranger", died: 2000),
  ]

  expect asked(people) == ["Did Ben survive Ana?", "Should Di share in Ana’s estate?"]
}

test "a gift that isn't counted is asked about" {
  expect asked([person("Ana"), person("Ben")], [gift(1990, 1, 0, "1/2")])
    == ["What really changed hands in 1990?"]
}

test "nobody is asked about if a living person above them takes the portion anyway" {
  people = [
    person("Ana", died: 2000),
    person("Ben", parent: 0),
    person("Cy", parent: 1, died: 2000),
    Person { name: "Di", tie: :child_of(1), born: day(2000).plus_days(60) },
  ]

  expect asked(people).is_empty()
}

test "each child who's born long after their parent died is asked about once, and nobody else is" {
  people = [
    person("Ana", died: 2000),
    person("Ben", parent: 0, died: 2001),
    person("Cy", parent: 1, born: 2010),
    person("Di", parent: 1, born: 2011),
    person("Ed", parent: 1),
    person("Flo", parent: 4, born: 2020),
    person("Gus", spouse_of: 1, born: 2020),
  ]

  for year in [1990, 2030] {
    expect asked(people, year: year)
      == ["Are the dates right for Cy and Ben?", "Are the dates right for Di and Ben?"]
  }
}

test "a lapsed bequest is asked about, unless the deceased held nothing" {
  people = [
    person("Ana", died: 2000, bequests: [bequest(2, "1/4"), bequest(3, "1/4")]),
    person("Ben", parent: 0),
    person("Cy", died: 1990, bequests: [bequest(3, "1/2")]),
    person("Di", died: 1980),
  ]

  expect asked(people)
    == ["What becomes of Ana’s bequest to Cy?", "What becomes of Ana’s bequest to Di?"]
}

test "a spouse is asked about unless they took a bequest" {
  spouse = person("Cy", spouse_of: 0)
  leaving_to = each(1, 2)
  people = [
    person("Ana", died: 2000, bequests: [bequest(leaving_to, "1/9")]),
    person("Ben", parent: 0),
    spouse,
  ]
  expect asked(people).has("Did Cy have a claim on Ana’s estate?") == (leaving_to == 1)
}

test "a close date is asked about down a bequest's line, but not where there's nothing to take" {
  (portion, only_if_survives, expected) = each(
    ("all", false, "Did Ed survive Ana?"),
    ("1/2", false, "Did Ben and Ed survive Ana?"),
    ("all", true, "Did Ben survive Ana?"),
  )
  people = [
    person("Ana", died: 2000, bequests: [bequest(2, portion, only_if_survives: only_if_survives)]),
    person("Ben", parent: 0, died: 2000),
    person("Cy", died: 1990),
    person("Di", parent: 2),
    person("Ed", parent: 2, died: 2000),
  ]

  expect asked(people).last() == expected
}

test "a couple's child who's born after the spouse's death is asked about, however long after" {
  (days, ask) = each(
    (1, "Should Bo share in Walt’s estate?"),
    (300, "Should Bo share in Walt’s estate?"),
    (301, "Is Bo Walt’s child?"),
  )
  people = [
    person("Ida"),
    person("Walt", spouse_of: 0, died: 1995),
    person("Al", parent: 0),
    Person { name: "Bo", tie: :child_of(0), born: day(1995).plus_days(days) },
  ]

  given = [gift(1960, 0, 1, "1/2")]
  expect asked(people, given).sorted() == ["Did Ida have a claim on Walt’s estate?", ask]
  expect asked(people, given, year: 1994).is_empty()
  expect asked(people).is_empty()
}

fn with_life(people: Family, id: Id, born: Date?, died: Date?) -> Family {
  var changed = copy people.people
  changed[id].born = born
  changed[id].death = died.map(date => Death { date, method: :by_branch })
  Family { people: changed }
}

// A spouse who's born on that day moves back a day too, so as to stay their parent.
fn with_birth_moved_to(people: Family, id: Id, born: Date) -> Family {
  var changed = copy people.people
  changed[id].born = born
  for parent, person in people.people {
    if person.tie is :spouse_of(_) and person.born == born and people.counts_as_child(id, parent) {
      changed[parent].born = born.plus_days(-1)
    }
  }

  Family { people: changed }
}

// Returns true if the estate raises a question of that kind which names them.
fn mentions(people: Family, estate: Estate, name: Str, is_of_kind: fn(Doubt) -> Bool) -> Bool {
  doubts.in_settlement(people, estates.settle(people, estate)).any(
    doubt => is_of_kind(doubt) and about(people, doubt).ask.replace(",", "").contains(" {name} ")
  )
}

test "a close date is asked about just if that person would otherwise have inherited" (seed: u64) {
  people = random_ranch(seed, has_wills: each(false, true)).family
  held = Fraction(1, 1 + Int(seed % 3))
  for deceased, dead in people.people {
    death = dead.death else continue
    estate = Estate(deceased, death, held)
    for id, other in people.people {
      if id == deceased { continue }

      born_after = with_life(people, id, death.date.plus_days(1), none)
      born_in_time = with_birth_moved_to(born_after, id, death.date)
      expect mentions(born_after, estate, other.name, it => it is :born_soon_after(_, _))
        == estates.settle(born_in_time, estate).total.has_any(id)

      survived = with_life(people, id, day(0), none)
      died_too = with_life(people, id, day(0), death.date)
      expect mentions(died_too, estate, other.name, it => it is :died_same_day(_, _))
        == estates.settle(survived, estate).total.has_any(id)
    }
  }
}

test "an heir whose birth is moved to after the death is named in a question" (seed: u64) {
  entered = random_ranch(seed, has_wills: each(false, true))
  for step in history.replay(entered) {
    (:death(deceased), :divided(settled)) = (step.event, step.outcome) else continue
    for heir in settled.total.holders().filter(id => id != deceased) {
      for days_late in [1, 300, 301, 22000] {
        people = with_life(entered.family, heir, step.date.plus_days(days_late), none)
        slipped = Ranch { ..entered, family: people }
        steps = history.replay(slipped)

        // The deceased may have had their share from the heir, and then there's no estate now.
        if steps.any(it => it.event == :death(deceased) and it.outcome is :nothing_held(_)) {
          continue
        }

        name = " {people.name(heir)} "
        expect for_notes(slipped, steps, step.date)
          .any(it => "{it.ask} {it.because}".replace(",", "").contains(name))
      }
    }
  }
}

test "a missing death is asked about for just the living owners who are 110 or older" (seed: u64) {
  entered = random_ranch(seed, has_wills: each(false, true))
  steps = history.replay(entered)

  // Everyone was born on the first of June, in one of the first few years.
  for year in 109..116 {
    for (date, has_had_birthday) in [
      (day(year), true),
      (day(year).plus_days(-1) else day(0), false),
    ] {
      held = history.shares_on(entered, steps, date)
      asks = for_notes(entered, steps, date).map(it => it.ask)
      for id, one in entered.family.people {
        age = year - (one.born?.year else year) - if has_had_birthday { 0 } else { 1 }
        expect asks.has("Is {one.name}’s death missing?")
          == (held.has_any(id) and one.death is none and age >= 110)
      }
    }
  }
}

test "a leap day's 110th birthday is on March 1, and a later death doesn't stop the question" {
  (died, ask) = each(
    (none, "Is Ana’s death missing?"),
    (some("2090-01-01"), "Is Ana’s death missing, or its date wrong?"),
  )
  entered = ranch_of([dated("Ana", "1880-02-29", died: died)])
  steps = history.replay(entered)
  expect for_notes(entered, steps, on("1990-02-28")).is_empty()
  expect for_notes(entered, steps, on("1990-03-01")).map(it => it.ask) == [ask]
}
