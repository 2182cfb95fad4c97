import ./helpers { listed }

test "joining two wholes gives each the size that's asked for" {
  pair = Shares.sole(3, 0).joined(Shares.sole(3, 1), nat(1))
  expect listed(pair) == ["1/2", "1/2", "0"]
  expect listed(Shares.sole(3, 2).joined(pair, nat(2))) == ["1/3", "1/3", "1/3"]
}

test "what's handed on is divided among the takers" {
  thirds = Shares.sole(3, 0).refined(nat(3))
  takers = Shares.sole(3, 1).joined(Shares.sole(3, 2), nat(3))
  next = thirds.handed_on(0, nat(2), takers) else panic("it's held")
  expect listed(next) == ["1/3", "1/6", "1/2"]
  expect next.together([0, 2]).text() == "5/6"
}

test "all of a holding can be handed on, but no more" {
  thirds = Shares.sole(2, 0).refined(nat(3))
  expect thirds.handed_on(0, nat(3), Shares.sole(2, 1)) is not none
  expect thirds.handed_on(0, nat(4), Shares.sole(2, 1)) is none
  expect thirds.handed_on(1, nat(1), Shares.sole(2, 0)) is none
}
