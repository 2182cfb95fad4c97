import ./example
import ./random_ranch { random_ranch }

fn account_of(name: Str) -> List<Entry> {
  silveira = example.silveira_ranch()
  entries(silveira, history.replay(silveira), silveira.family.find(name) else panic("no such name"))
}

fn working(of: Entry) -> List<Text> {
  of.factors.map(factor => "{factor.fraction.text()} {factor.reason}")
}

test "a share by branch is followed through the parent who died earlier" {
  expect working(account_of("Mark")[0]) == [
    "4/5 Amélia held this much.",
    "1/4 It was left to Manuel’s line. Tony’s was one of 4 surviving lines among Manuel’s children.",
    "1/3 Tony had already died, so it passed through Tony. Mark’s was one of 3 surviving lines there.",
  ]
}

test "a share within a generation is followed through the pool" {
  expect working(account_of("Owen")[0]) == [
    "2/5 Joe held this much.",
    "2/3 There were 3 equal portions among Joe’s children. Richard and Steven had already died, so 2 went on to the next generation.",
    "1/3 There were 3 equal portions in that generation, and Owen took one.",
  ]
}

test "someone who died earlier has an entry for what passed through them" {
  expect account_of("Tony").map(it => it.detail)
    == ["Tony had already died, so 1/5 of the ranch went straight to Mark, Diane and Paul."]
}

test "a sale is a loss to the seller, and a gain to the buyer" {
  (sold, bought) = (account_of("Frank")[1], account_of("Valley Hullers")[0])
  expect sold.title == "Sale to Valley Hullers" and not sold.is_gain()
  expect bought.title == "Purchase from Frank" and bought.is_gain()
}

test "every account adds up to the holding, and each working multiplies to its change" (seed: u64) {
  entered = random_ranch(seed)
  steps = history.replay(entered)
  for person in entered.family.everyone() {
    var balance = Fraction(if person == 0 { 1 } else { 0 }, 1)
    for it in entries(entered, steps, person) {
      expect it.before == balance
      balance = copy it.after

      var product = Fraction(1, 1)
      for factor in it.factors { product = product.times(factor.fraction) }
      expect it.factors.is_empty() or product == it.change()
    }

    expect balance == steps[steps.size - 1].after.of(person)
  }
}
