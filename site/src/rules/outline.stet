// The order in which the family is shown, and the branches that it falls into.
import ./family { Family, Id, first_owner }

// Returns everyone, each followed by those who are listed under them.
pub fn in_order(family: Family) -> List<Id> {
  top_level(family).flat_map(id => household(family, id))
}

pub fn top_level(family: Family) -> List<Id> {
  family.everyone().filter(id => family.people[id].tie == :unrelated)
}

// Spouses come first, and then children from the eldest. Those with no date of birth come last.
pub fn directly_under(family: Family, head: Id) -> List<Id> {
  spouses(family, head) + by_age(family, family.children(head))
}

pub fn spouses(family: Family, head: Id) -> List<Id> {
  family.everyone().filter(id => family.people[id].tie == :spouse_of(head))
}

fn by_age(family: Family, people: [Id]) -> List<Id> {
  people.sorted_by(id => family.people[id].born?.day_number() else Int.max_value())
}

// Returns the head and everyone under them, including those who married in.
pub fn household(family: Family, head: Id) -> List<Id> {
  var members: List<Id> = [head]
  for id in directly_under(family, head) { members.append(household(family, id)) }
  members
}

pub type Standing = elders | branch(Size) | outside

pub data Group { label: Text, standing: Standing, members: List<Id> }

// Puts everyone in one group. There's one for each branch where the family first forks, one for the
// elders above that, and one for each household outside the family.
pub fn groups(family: Family) -> List<Group> {
  branches = List.filled_by(branch_heads(family).size, position => branch(family, position))
  elders = household(family, first_owner).filter(id => not branches.any(it => it.members.has(id)))
  outside = top_level(family)[1..].map(head => gather(family, :outside, household(family, head)))
  [gather(family, :elders, elders)].list() + branches + outside
}

fn branch_heads(family: Family) -> List<Id> {
  var children = family.children(first_owner)
  while children.size == 1 and not family.children(children[0]).is_empty() {
    children = family.children(children[0])
  }

  by_age(family, children)
}

fn branch(family: Family, position: Size) -> Group {
  head = branch_heads(family)[position]
  Group {
    label: "{family.name(head)}’s branch",
    standing: :branch(position),
    members: household(family, head),
  }
}

fn gather(family: Family, standing: Standing, members: [Id]) -> Group {
  name = family.name(members[0])
  Group { label: if members.size == 1 { name } else { "{name}’s household" }, standing, members }
}
