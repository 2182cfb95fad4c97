// The order in which the family is shown, and the branches that it falls into.
import ./counting { lists_once }
import ./family { Family, Id, first_owner }

part outline_proofs

// Returns everyone, each followed by those who are listed under them.
pub fn in_order(family: Family) -> List<Id> {
  claim lists_once(result, family.size())
  claim every person in 0..family.size() { result.has(person) }

  proof everyone_has_one_top(family)
  households(family, top_level(family))
}

pub fn top_level(family: Family) -> List<Id> {
  claim lists_those_under(family, result, none) and result.first() == first_owner

  family.everyone().filter(id => family.people[id].tie == :unrelated)
}

// Spouses come first, and then children from the eldest. Those with no date of birth come last.
pub fn directly_under(family: Family, head: Id) -> List<Id> {
  claim lists_those_under(family, result, head)

  spouses(family, head) + by_age(family, family.listed_children(head))
}

pub fn spouses(family: Family, head: Id) -> List<Id> {
  family.everyone().filter(id => family.people[id].tie == :spouse_of(head))
}

fn by_age(family: Family, people: [Id]) -> List<Id> {
  claim is_permutation(result, people)

  people.sorted_by(id => family.people[id].born?.day_number() else Int.max_value())
}

// Returns the head and everyone under them, including those who married in.
pub fn household(family: Family, head: Id) -> List<Id> {
  require head < family.size()
  claim lists_once(result, family.size())
  claim every person in 0..family.size() {
    result.has(person) == is_in_household(family, person, head)
  }

  proof households_nest(family, head)
  below = households(family, directly_under(family, head))
  proof counting.joined_lists_once([head], below, family.size())
  [head].list() + below
}

fn households(family: Family, heads: [Id]) -> List<Id> {
  proved require lists_once(heads, family.size()) and are_separate(family, heads)
  claim lists_once(result, family.size())
  claim every person in 0..family.size() {
    result.has(person) == any head in heads { is_in_household(family, person, head) }
  }

  var members = List<Id>()
  for i, head in heads {
    invariant every person in 0..family.size() {
      members.has(person) == any done in 0..i { is_in_household(family, person, heads[done]) }
    }

    next = household(family, head)
    proof counting.joined_lists_once(members, next, family.size())
    members.append(next)
  }

  members
}

spec fn are_separate(family: Family, heads: [Id]) -> Bool {
  every person in 0..family.size() {
    every a in heads {
      every b in heads {
        if is_in_household(family, person, a) and is_in_household(family, person, b) { a == b }
      }
    }
  }
}

pub spec fn is_in_household(family: Family, person: Int, head: Int) -> Bool {
  claim if result { head <= person }
  decreases max(person, 0)

  if person == head { return true }
  0 <= person < family.size()
    and family.people[person].listed_under() is some(above)
    and is_in_household(family, above, head)
}

spec fn lists_those_under(family: Family, people: [Id], head: Id?) -> Bool {
  lists_once(people, family.size()) and every person in 0..family.size() {
    people.has(person) == (family.people[person].listed_under() == head)
  }
}

pub type Standing = elders | branch(Size) | outside

pub data Group { label: Text, standing: Standing, members: List<Id> }

// Puts everyone in one group. There's one for each branch where the family first forks, one for the
// elders above that, and one for each household outside the family.
pub fn groups(family: Family) -> List<Group> {
  claim has_everyone_once(family, result)

  branches = List.filled_by(branch_heads(family).size, position => branch(family, position))
  elders = household(family, first_owner).filter(id => not branches.any(it => it.members.has(id)))
  outside = top_level(family)[1..].map(head => gather(family, :outside, household(family, head)))
  spec heads = branch_heads(family)
  spec tops = top_level(family)
  prove are_households(family, branches, heads)
  prove are_households(family, outside, tops[1..])
  first = gather(family, :elders, elders)
  proof groups_have_everyone_once(family, first, branches, heads, outside, tops)
  [first].list() + branches + outside
}

pub spec fn has_everyone_once(family: Family, all: [Group]) -> Bool {
  are_apart(family, all) and every person in 0..family.size() {
    any group in all { group.members.has(person) }
  }
}

spec fn are_apart(family: Family, all: [Group]) -> Bool {
  (every group in all { lists_once(group.members, family.size()) }) and every later in 0..all.size {
    every earlier in 0..later {
      every person in all[earlier].members { not all[later].members.has(person) }
    }
  }
}

fn branch_heads(family: Family) -> List<Id> {
  claim are_branch_heads(family, result)

  var children = family.listed_children(first_owner)
  spec var parent = first_owner
  while children.size == 1 and not family.listed_children(children[0]).is_empty() {
    invariant lists_once(children, family.size()) and is_in_household(family, parent, first_owner)
    invariant every child in children { family.people[child].listed_under() == parent }

    spec parent = children[0]
    children = family.listed_children(children[0])
  }

  proof households_are_separate(family, parent)
  by_age(family, children)
}

fn branch(family: Family, position: Size) -> Group {
  head = branch_heads(family)[position]
  Group {
    label: "{family.name(head)}’s branch",
    standing: :branch(position),
    members: household(family, head),
  }
}

fn gather(family: Family, standing: Standing, members: [Id]) -> Group {
  name = family.name(members[0])
  Group { label: if members.size == 1 { name } else { "{name}’s household" }, standing, members }
}
