// The changes that the family can make. Each returns a new ranch, so that the old one can be undone
// to.
import ./family { Bequest, Death, Family, Id, Person, Tie, first_owner }
import ./outline
import ./ranch { Ranch, Transfer }

pub fn start(name: Str, owner: Str) -> Ranch {
  Ranch { name, family: Family { people: [Person { name: owner }] } }
}

pub fn add_person(ranch: Ranch, person: Person) -> Ranch {
  Ranch { ..ranch, family: Family { people: ranch.family.people + [person] } }
}

// If they're now listed under someone who came after them, their household moves to the end.
pub fn change_person(ranch: Ranch, id: Id, person: Person) -> Ranch {
  var people = copy ranch.family.people
  people[id] = person
  moving = if person.listed_under() is some(above) and above > id {
    outline.household(ranch.family, id)
  } else {
    []
  }

  staying = ranch.family.everyone().filter(other => not moving.has(other))
  renumbered(ranch, people, staying + moving)
}

pub fn set_death(ranch: Ranch, id: Id, death: Death?) -> Ranch {
  change_person(ranch, id, Person { ..ranch.family.people[id], death })
}

// Says why this person can't be removed, if anything depends on them.
pub fn why_needed(ranch: Ranch, id: Id) -> Text? {
  claim (result is not none)
    == (id == first_owner
      or (any person in ranch.family.people {
        person.listed_under() == id or person.death?.left_to == id or person.has_bequest_to(id)
      })
      or any transfer in ranch.transfers { transfer.from == id or transfer.to == id })

  name = ranch.family.name(id)
  if id == first_owner { return "{name} is the first owner, so can’t be removed." }
  if not outline.directly_under(ranch.family, id).is_empty() {
    return "To remove {name}, first move or remove the people listed under them."
  }

  if ranch.transfers.any(transfer => transfer.from == id or transfer.to == id) {
    return "To remove {name}, first delete their gifts and sales."
  }

  if ranch.family.people.first_where(person => person.has_bequest_to(id)) is some(giver) {
    return "To remove {name}, first take {giver.name}’s bequest to them out of the will."
  }

  leaver = try ranch.family.people.first_where(person => person.death?.left_to == id)
  "To remove {name}, first change who takes {leaver.name}’s estate."
}

pub fn remove_person(ranch: Ranch, id: Id) -> Ranch {
  require why_needed(ranch, id) is none

  renumbered(ranch, ranch.family.people, ranch.family.everyone().filter(other => other != id))
}

// Replaces the transfer at that position, or adds it if there's none.
pub fn put_transfer(ranch: Ranch, position: Size?, transfer: Transfer) -> Ranch {
  var transfers = copy ranch.transfers
  if position is some(index) { transfers[index] = transfer } else { transfers.push(transfer) }
  Ranch { ..ranch, transfers }
}

pub fn remove_transfer(ranch: Ranch, position: Size) -> Ranch {
  var transfers = copy ranch.transfers
  _ = transfers.remove(position)
  Ranch { ..ranch, transfers }
}

// Keeps just the people in `order`, and has every reference follow them to their new positions.
fn renumbered(ranch: Ranch, people: [Person], order: [Id]) -> Ranch {
  Ranch {
    name: ranch.name,
    family: Family { people: order.map(id => renumbered_person(people[id], order)) },
    transfers: ranch.transfers.map(it => Transfer {
      ..it,
      from: new_id(it.from, order),
      to: new_id(it.to, order),
    }),
  }
}

fn renumbered_person(person: Person, order: [Id]) -> Person {
  tie: Tie = match person.tie {
    :unrelated => :unrelated
    :child_of(parent) => :child_of(new_id(parent, order))
    :spouse_of(partner) => :spouse_of(new_id(partner, order))
  }

  death = person.death.map(it => Death {
    ..it,
    left_to: it.left_to.map(heir => new_id(heir, order)),
    bequests: it.bequests.map(bequest => Bequest { ..bequest, to: new_id(bequest.to, order) }),
  })

  Person { ..person, tie, death }
}

fn new_id(id: Id, order: [Id]) -> Id {
  order.find(id) else panic("nothing refers to someone removed")
}
