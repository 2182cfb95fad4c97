// The lemmas which show that the outline has everyone just once.
part of outline

proof fn everyone_has_one_top(family: Family) {
  claim every person in 0..family.size() {
    any top in 0..family.size() {
      family.people[top].listed_under() is none and is_in_household(family, person, top)
    }
  } by {
    has_a_top(family, person)
  }

  claim have_separate_households(family, none)

  households_are_separate(family, none)
}

proof fn has_a_top(family: Family, person: Int) {
  require 0 <= person < family.size()
  claim any top in 0..family.size() {
    family.people[top].listed_under() is none and is_in_household(family, person, top)
  }

  decreases person

  if family.people[person].listed_under() is some(above) { has_a_top(family, above) }
}

// A household is its head, and the separate households of those who are directly under them.
proof fn households_nest(family: Family, head: Id) {
  claim every person in 0..family.size() {
    is_in_household(family, person, head)
      == (person == head or any under in 0..family.size() {
        family.people[under].listed_under() == head and is_in_household(family, person, under)
      })
  } by {
    is_in_a_smaller_household(family, person, head)
  }

  claim have_separate_households(family, head)

  households_are_separate(family, head)
}

proof fn is_in_a_smaller_household(family: Family, person: Int, head: Id) {
  require 0 <= person < family.size()
  claim is_in_household(family, person, head)
    == (person == head or any under in 0..family.size() {
      family.people[under].listed_under() == head and is_in_household(family, person, under)
    })

  decreases person

  if family.people[person].listed_under() is some(above) {
    is_in_a_smaller_household(family, above, head)
  }
}

spec fn have_separate_households(family: Family, head: Id?) -> Bool {
  every person in 0..family.size() {
    every a in 0..family.size() {
      every b in 0..family.size() {
        if is_in_household(family, person, a)
            and family.people[a].listed_under() == head
            and is_in_household(family, person, b)
            and family.people[b].listed_under() == head {
          a == b
        }
      }
    }
  }
}

proof fn households_are_separate(family: Family, head: Id?) {
  claim have_separate_households(family, head)
}

proof fn household_is_within(family: Family, person: Int, head: Int, above: Int) {
  claim if is_in_household(family, person, head) and is_in_household(family, head, above) {
    is_in_household(family, person, above)
  }
}

spec fn are_branch_heads(family: Family, heads: [Id]) -> Bool {
  lists_once(heads, family.size())
    and are_separate(family, heads)
    and every head in heads { is_in_household(family, head, first_owner) }
}

spec fn are_households(family: Family, all: [Group], heads: [Id]) -> Bool {
  all.size == heads.size and every i, group in all {
    lists_once(group.members, family.size()) and every person in 0..family.size() {
      group.members.has(person) == is_in_household(family, person, heads[i])
    }
  }
}

proof fn separate_households_are_apart(family: Family, all: [Group], heads: [Id]) {
  require are_households(family, all, heads)
    and lists_once(heads, family.size())
    and are_separate(family, heads)
  claim are_apart(family, all)
}

proof fn joined_groups_are_apart(family: Family, a: [Group], b: [Group]) {
  require are_apart(family, a) and are_apart(family, b)
  require every first in a {
    every second in b {
      every person in first.members { not second.members.has(person) }
    }
  }

  claim are_apart(family, a + b)
}

proof fn groups_have_everyone_once(
  family: Family,
  elders: Group,
  branches: [Group],
  heads: [Id],
  outside: [Group],
  tops: [Id],
) {
  require lists_those_under(family, tops, none) and tops.first() == first_owner
  require are_branch_heads(family, heads) and are_households(family, branches, heads)
  require are_households(family, outside, tops[1..]) and lists_once(elders.members, family.size())
  require every person in 0..family.size() {
    elders.members.has(person)
      == (is_in_household(family, person, first_owner)
        and not any group in branches { group.members.has(person) })
  }

  claim has_everyone_once(family, [elders] + branches + outside)

  everyone_has_one_top(family)
  separate_households_are_apart(family, branches, heads)
  separate_households_are_apart(family, outside, tops[1..])
  prove every i, group in branches {
    every person in group.members { is_in_household(family, person, first_owner) }
  } by {
    household_is_within(family, person, heads[i], first_owner)
  }

  prove every group in outside {
    every person in group.members { not is_in_household(family, person, first_owner) }
  }

  joined_groups_are_apart(family, [elders], branches)
  joined_groups_are_apart(family, [elders] + branches, outside)
  prove every person in 0..family.size() {
    is_in_household(family, person, first_owner)
      or any group in outside { group.members.has(person) }
  }
}
