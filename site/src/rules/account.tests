import ./example
import ./family { Person }
import ./helpers { bequest, bequest_of_ranch, gift, person, ranch_of }
import ./random_ranch { random_ranch }

fn account_of(name: Str) -> List<Entry> {
  silveira = example.silveira_ranch()
  id = silveira.family.find(name) else panic("no such name")
  entries(silveira.family, history.replay(silveira), id)
}

fn working(of: Entry) -> List<Text> {
  of.factors.map(factor => "{factor.fraction.text()} {factor.reason}")
}

test "a share by branch is followed through the parent who died earlier" {
  expect working(account_of("Mark")[0]) == [
    "4/5 Amélia held this much.",
    "1/4 It was left to Manuel’s line. Tony’s was one of 4 surviving lines among Manuel’s children.",
    "1/3 Tony had already died, so it passed through Tony. Mark’s was one of 3 surviving lines there.",
  ]
}

test "a share within a generation is followed through the pool" {
  expect working(account_of("Owen")[0]) == [
    "2/5 Joe held this much.",
    "2/3 There were 3 equal portions among Joe’s children. Richard and Steven had already died, so 2 went on to the next generation.",
    "1/3 There were 3 equal portions in that generation, and Owen took one.",
  ]
}

test "someone who died earlier has an entry for what passed through them" {
  expect account_of("Tony").map(it => it.detail)
    == ["Tony had already died, so 1/5 of the ranch went straight to Mark, Diane and Paul."]
}

test "a sale is a loss to the seller, and a gain to the buyer" {
  (sold, bought) = (account_of("Frank")[1], account_of("Valley Hullers")[0])
  expect sold.title == "Sale to Valley Hullers" and not sold.is_gain()
  expect bought.title == "Purchase from Frank" and bought.is_gain()
}

fn account_in(people: List<Person>, id: Id, transfers: List<Transfer> = []) -> List<Entry> {
  entered = ranch_of(people, transfers)
  entries(entered.family, history.replay(entered), id)
}

test "each bequest that reaches someone has its own line, apart from the rest" {
  people = [
    person("Ida", died: 2000, bequests: [bequest(2, "1/10"), bequest(1, "2/5")]),
    person("Bo", parent: 0, died: 1990),
    person("Cy", parent: 1),
    person("Dee", parent: 1),
    person("Al", parent: 0),
  ]

  found = account_in(people, 2)
  expect found.map(it => "{it.title}: {it.change().text()} makes {it.after.text()}") == [
    "Bequest from Ida: 1/10 makes 1/10",
    "Bequest from Ida, through Bo: 1/5 makes 3/10",
    "From the rest of Ida’s estate: 1/8 makes 17/40",
  ]
  expect working(found[1]) == [
    "1 Ida held this much.",
    "2/5 Ida left this much of it to Bo.",
    "1/2 It was left to Bo’s line. Cy’s was one of 2 surviving lines among Bo’s children.",
  ]
  expect working(found[2])[1] == "1/2 This much of it remained after the bequests."
  expect account_in(people, 1).map(it => "{it.title}: {it.detail}") == [
    "Bequest passed through, from Ida: Bo had already died, so 2/5 of the ranch went straight to Cy and Dee.",
    "Passed through, from Ida: Bo had already died, so 1/4 of the ranch went straight to Cy and Dee.",
  ]
}

test "the working for a bequest of the ranch starts from that portion, and not from what was held" {
  made = [bequest(4, "1/9"), bequest_of_ranch(1, "1/2"), bequest(2, "1/5")]
  people = [
    person("Ida", died: 2000, bequests: made),
    person("Bo", parent: 0, died: 1990),
    person("Cy", parent: 1),
    person("Dee", parent: 1),
    person("Jo", died: 1990),
  ]

  found = account_in(people, 2, transfers: [gift(1995, 0, 3, "1/4")])
  expect found.map(it => it.change().text()) == ["1/4", "3/20", "1/20"]
  expect working(found[0]) == [
    "1/2 Ida left this much of the ranch to Bo.",
    "1/2 It was left to Bo’s line. Cy’s was one of 2 surviving lines among Bo’s children.",
  ]
  expect working(found[1]) == ["3/4 Ida held this much.", "1/5 Ida left this much of it to Cy."]
}

test "with no rest there's no line for it, and an unresolved one passes through nobody" {
  all_to_jo = [
    person("Ida", died: 2000, bequests: [bequest(2, "all")]),
    person("Al", parent: 0),
    person("Jo"),
  ]
  expect account_in(all_to_jo, 1).is_empty()

  half_to_jo = [
    person("Ida", died: 1980),
    person("Al", parent: 0, died: 2000, left_to: 0, bequests: [bequest(2, "1/2")]),
    person("Jo"),
  ]
  expect account_in(half_to_jo, 0).map(it => it.title) == ["Estate passed to Al"]
  own = account_in(half_to_jo, 1)[1]
  expect own.title == "Part of the estate passed to Jo" and own.after.text() == "1/2"
}

test "every account adds up to the holding, and each working multiplies to its change" (seed: u64) {
  entered = random_ranch(seed, has_wills: each(false, true))
  steps = history.replay(entered)
  for id in entered.family.everyone() {
    var balance = Fraction(if id == 0 { 1 } else { 0 }, 1)
    for it in entries(entered.family, steps, id) {
      expect it.before == balance
      balance = copy it.after

      var product = Fraction(1, 1)
      for factor in it.factors { product = product.times(factor.fraction) }
      expect it.factors.is_empty() or product == it.change()
    }

    expect balance == steps[steps.size - 1].after.of(id)
  }
}
