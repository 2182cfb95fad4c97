import json

fn parsed(text: Str) -> Text { parse_portion(text)?.text() else "refused" }

test "a portion can be written in several ways" {
  for text in ["1/8", " 2 / 16 ", "12.5%", "12.5 %", "0.125", ".125"] {
    expect parsed(text) == "1/8"
  }

  expect parsed("All") == "1" and parsed("100%") == "1" and parsed("half") == "1/2"
}

test "a portion is more than nothing, and no more than the whole" {
  for text in [
    "", "0", "0/3", "1/0", "9/8", "25", "101%", "-1/2", "1/2/3", "1 1/2", ".", "%", "x",
  ] {
    expect parsed(text) == "refused"
  }
}

test "a mixed percentage is read exactly" {
  for text in ["33 1/3%", " 33  1 / 3 % ", "33 2/6%"] { expect parsed(text) == "1/3" }

  expect parsed("66 2/3%") == "2/3" and parsed("12 1/2%") == "1/8" and parsed("0 1/2%") == "1/200"
  for text in [
    "331/3%", "1/3%", "33 1/3", "33 1%", "33 4/3%", "33 3/3%", "33 1/0%", "33.5 1/3%", "33 -1/3%",
    "3 3 1/3%", "100 1/3%", "0 0/3%",
  ] {
    expect parsed(text) == "refused"
  }
}

test "a portion reads back as it's written" (top: u16, extra: u16) {
  portion = Fraction(Int(top) + 1, Int(top) + 1 + extra)
  expect parse_portion(portion.text()) == portion
  expect parse_portion(portion_text(portion)) == portion
}

test "an amount is refused if it's too long to read back once it's saved" {
  longest = parse_portion(".{"0".repeat(4998)}1") else panic("it has 5,000 digits")
  expect json.try_decode<Fraction>(json.encode(longest)) == longest
  expect parse_portion(".{"0".repeat(4999)}1") is none
  expect parse_portion(".{"0".repeat(4998)}1%") is none
}

test "the common divisor is the library's" (a: Nat, b: Nat, shared: Nat) {
  (first, second) = (a.mul(shared), b.mul(shared))
  if second.is_zero() { return }
  expect greatest_common_divisor(first, second) == first.gcd(second)
}

test "fractions stay exact far beyond 64 bits" {
  var share = Fraction(1, 1)
  for _ in 0..50 { share = share.times(Fraction(1, 3)) }
  expect share.text() == "1/717897987691852588770249"
  expect share.distance(Fraction(1, 1)).text()
    == "717897987691852588770248/717897987691852588770249"
}

expect Fraction(0, 7).text() == "0"
expect Fraction(1, 6).plus(Fraction(1, 3)) == Fraction(1, 2)
expect Fraction(1, 6).distance(Fraction(1, 4)) == Fraction(1, 12)
expect Fraction(1, 4).distance(Fraction(1, 6)) == Fraction(1, 12)

test "a percentage is rounded, but never passes for none, half or all" {
  expect Fraction(2, 3).percent() == "66.7%" and Fraction(1, 5).percent() == "20%"
  expect Fraction(1, 2).percent() == "50%" and Fraction(0, 1).percent() == "0%"
  expect Fraction(5001, 10000).percent() == "just over 50%"
  expect Fraction(4999, 10000).percent() == "just under 50%"
  expect Fraction(1, 9999).percent() == "just over 0%"
  expect Fraction(9998, 9999).percent() == "just under 100%"
}
