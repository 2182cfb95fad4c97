import ./helpers { day, listed, uneven }

test "each surviving line takes the same, however many are in it" {
  expect listed(divide(uneven, 0, day(2000)))
    == ["0", "1/3", "0", "0", "0", "1/3", "0", "1/6", "0", "1/12", "1/12", "0"]
}

test "someone who's living takes it all, and their children take nothing" {
  expect divide(uneven, 1, day(2000)).of(1).text() == "1"
}
