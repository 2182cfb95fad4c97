type Weight = Int where 0 <= it <= 9

fn blocs_of(weights: [Int]) -> List<Bloc> {
  List.filled_by(weights.size, i => Bloc { label: "{i}", people: [i], parts: nat(weights[i]) })
}

// Tries every subset.
fn all_bare_majorities(weights: [Int], whole: Int) -> List<List<Id>> {
  var found = List<List<Id>>()
  for mask in 0..1 << weights.size {
    members = List.filled_by(weights.size, i => Size(i)).filter(i => ((mask >> i) & 1) == 1)
    sum = members.sum(i => weights[i])
    if 2 * sum > whole and members.all(i => 2 * (sum - weights[i]) <= whole) { found.push(members) }
  }

  found
}

test "every bare majority is found once, with the smallest first" (
  drawn: List<Weight>,
  unresolved: Weight,
) {
  weights = drawn[..min(drawn.size, 8)].map(it => Int(it))
  whole = max(1, weights.sum() + unresolved)
  found = coalitions(blocs_of(weights), nat(whole), 1000)
  expect found.map(it => it.map(bloc => bloc.people[0]).sorted()).sorted()
    == all_bare_majorities(weights, whole).sorted()
  expect found.map(it => it.size) == found.map(it => it.size).sorted()
  expect coalitions(blocs_of(weights), nat(whole), 3) == found[..min(found.size, 3)]
}

test "a large family doesn't make the search try every subset" {
  found = coalitions(blocs_of(List.filled(80, 1)), nat(80), 10)
  expect found.map(it => it.size) == List.filled(10, Size(41))
}

test "exactly half isn't a majority" {
  quarters = Shares.equal(4, [0, 1, 2, 3])
  expect verdict(quarters, []) == :minority and verdict(quarters, [0, 3]) == :exactly_half
  expect verdict(quarters, [0, 1, 3]) == :majority
}
