// The lemmas which show that the outline has everyone just once.
part of outline

proof fn everyone_has_one_top(family: Family) {
  claim every person in 0..family.size() {
    any top in 0..family.size() {
      family.people[top].listed_under() is none and is_in_household(family, person, top)
    }
  } by {
    has_a_top(family, person)
  }

  claim have_separate_households(family, none)

  households_are_separate(family, none)
}

proof fn has_a_top(family: Family, person: Int) {
  require 0 <= person < family.size()
  claim any top in 0..family.size() {
    family.people[top].listed_under() is none and is_in_household(family, person, top)
  }

  decreases person

  if family.people[person].listed_under() is some(above) { has_a_top(family, above) }
}

// A household is its head, and the separate households of those who are directly under them.
proof fn households_nest(family: Family, head: Id) {
  claim every person in 0..family.size() {
    is_in_household(family, person, head)
      == (person == head or any under in 0..family.size() {
        family.people[under].listed_under() == head and is_in_household(family, person, under)
      })
  } by {
    is_in_a_smaller_household(family, person, head)
  }

  claim have_separate_households(family, head)

  households_are_separate(family, head)
}

proof fn is_in_a_smaller_household(family: Family, person: Int, head: Id) {
  require 0 <= person < family.size()
  claim is_in_household(family, person, head)
    == (person == head or any under in 0..family.size() {
      family.people[under].listed_under() == head and is_in_household(family, person, under)
    })

  decreases person

  if family.people[person].listed_under() is some(above) {
    is_in_a_smaller_household(family, above, head)
  }
}

spec fn have_separate_households(family: Family, head: Id?) -> Bool {
  every person in 0..family.size() {
    every a in 0..family.size() {
      every b in 0..family.size() {
        if is_in_household(family, person, a)
            and family.people[a].listed_under() == head
            and is_in_household(family, person, b)
            and family.people[b].listed_under() == head {
          a == b
        }
      }
    }
  }
}

proof fn households_are_separate(family: Family, head: Id?) {
  claim have_separate_households(family, head)

  prove every person in 0..family.size() {
    every a in 0..family.size() {
      every b in 0..family.size() {
        if is_in_household(family, person, a) and is_in_household(family, person, b) {
          is_in_household(family, a, b) or is_in_household(family, b, a)
        }
      }
    }
  } by {
    households_that_meet_are_nested(family, person, a, b)
  }
}

proof fn households_that_meet_are_nested(family: Family, person: Int, a: Int, b: Int) {
  claim if is_in_household(family, person, a) and is_in_household(family, person, b) {
    is_in_household(family, a, b) or is_in_household(family, b, a)
  }
}
