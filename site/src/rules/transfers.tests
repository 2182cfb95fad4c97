import ./helpers { gift, listed, person }

const trio = Family {
  people: [person("Ana", died: 2000), person("Ben", born: 1960, died: 1990), person("Cy")],
}

fn halves() -> Shares { Shares.equal(3, [0, 1]) }

test "a portion is of the ranch, or of what the giver holds" {
  expect listed(carry_out(trio, halves(), gift(1980, 0, 2, "1/3"))) == ["1/6", "1/2", "1/3"]
  expect listed(carry_out(trio, halves(), gift(1980, 0, 2, "1/3", basis: :holding)))
    == ["1/3", "1/2", "1/6"]
}

test "nobody gives more than they hold" {
  expect listed(carry_out(trio, halves(), gift(1980, 0, 2, "1/2"))) == ["0", "1/2", "1/2"]
  expect carry_out(trio, halves(), gift(1980, 0, 2, "501/1000")) fails :not_held
  expect carry_out(trio, halves(), gift(1980, 2, 0, "all", basis: :holding)) fails :not_held
}

test "both people have to be alive, though it may be their last day" {
  expect carry_out(trio, halves(), gift(1959, 0, 1, "1/4")) fails :receiver_not_alive
  expect carry_out(trio, halves(), gift(1991, 0, 1, "1/4")) fails :receiver_not_alive
  expect carry_out(trio, halves(), gift(1991, 1, 0, "1/4")) fails :giver_not_alive
  expect listed(carry_out(trio, halves(), gift(1990, 1, 0, "1/4"))) == ["3/4", "1/4", "0"]
}
