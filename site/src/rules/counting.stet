// Lemmas about lists and sums. Proofs mostly use them to show that nobody is counted twice.

// Each is one of `count` people, and none is listed twice.
pub spec fn lists_once(people: [Size], count: Size) -> Bool {
  (every person in people { person < count }) and every later in 0..people.size {
    every earlier in 0..later { people[earlier] != people[later] }
  }
}

pub proof fn joined_lists_once(a: [Size], b: [Size], count: Size) {
  require lists_once(a, count) and lists_once(b, count)
  require every person in a { not b.has(person) }
  claim lists_once(a + b, count)
}

// Adding up over such a list is the same as adding up over everyone who's in it.
pub proof fn sum_over_members(people: [Size], count: Size, term: fn(Int) -> Int) {
  require lists_once(people, count)
  claim people.sum(person => term(person))
    == range_list(0, count).sum(person => if people.has(person) { term(person) } else { 0 })
  decreases people.size

  if people.last() is some(last) {
    rest = people[..people.size - 1]
    sum_over_members(rest, count, term)
    sum_differs_at(
      range_list(0, count),
      last,
      person => if people.has(person) { term(person) } else { 0 },
      person => if rest.has(person) { term(person) } else { 0 },
    )
  }
}

pub proof fn size_is_member_count(people: [Size], count: Size) {
  require lists_once(people, count)
  claim people.size == range_list(0, count).count(person => people.has(person))

  sum_over_members(people, count, _ => 1)
}

pub proof fn sum_pairwise<T: Exact, U: Exact>(
  xs: [T],
  ys: [U],
  times: Int,
  f: fn(T) -> Int,
  g: fn(U) -> Int,
) {
  require xs.size == ys.size and every i in 0..xs.size { f(xs[i]) * times == g(ys[i]) }
  claim xs.sum(f) * times == ys.sum(g)
  decreases xs.size

  if xs.size > 0 {
    sum_pairwise(xs[..xs.size - 1], ys[..ys.size - 1], times, f, g)
  }
}

pub proof fn equal_ratios(a: Int, b: Int, c: Int, d: Int) {
  require a >= 0 and b > 0 and c >= 0 and d > 0 and a * d == c * b
  claim a / b == c / d and (a % b == 0) == (c % d == 0)

  prove (c - a / b * d) * b == a % b * d
}
