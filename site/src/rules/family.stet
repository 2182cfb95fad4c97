// Who is in the family, how they're related, and who was alive when.
//
// Each child is *listed* under one parent, and the outline and the rules about dates go by that. An
// estate goes by who is *counted* as a child, which for an only spouse includes the couple's. A
// function that relates two people takes the younger first.
import json { Json }
import time { Date }
import ./fraction { Fraction }
import ./shares { Shares }

part family_proofs

// A person's position in the family's list.
pub type Id = Size

pub table Method | label: Str                    | meaning: Str {
  by_branch      | "By branch"                   | "Each child’s line takes an equal portion, however many people are in it."
  by_generation  | "Equally within a generation" | "The portions of those who have died are pooled, so cousins who inherit take the same."
}

// What a bequest's portion is a portion of. The estate is all that the deceased held, whatever the
// other bequests are.
pub type BequestBasis = estate | ranch

pub data Bequest {
  to: Id,
  portion: Fraction,
  basis: BequestBasis = :estate,
  only_if_survives: Bool = false,
} where not portion.is_zero()

// What the bequests leave is the rest. `left_to` names someone who takes that in place of the
// person's own descendants.
pub data Death { date: Date, method: Method, left_to: Id? = none, bequests: List<Bequest> = [] }

pub type Tie = unrelated | child_of(Id) | spouse_of(Id)

pub data Person { name: Text, tie: Tie = :unrelated, born: Date? = none, death: Death? = none }

// The first person is the ranch's first owner.
pub const first_owner: Id = 0

// A child who's born this soon after a death may have been conceived before it.
pub const longest_pregnancy_days = 300

pub data Family { people: List<Person> }
  where is_well_formed(people) and has_distinct_names(people) and has_everyone_in_wills(people),
    "isn't a family outline"

pub Family is Json

// Everyone comes after the person that they're listed under, so nobody is their own ancestor.
fn is_well_formed(people: [Person]) -> Bool {
  people.size > 0 and every id, person in people {
    (person.listed_under() is not some(above) or above < id)
      and (person.death?.left_to is not some(heir) or heir < people.size)
  }
}

// The page tells people apart by name, since positions change when someone is removed or moved.
fn has_distinct_names(people: [Person]) -> Bool {
  every later in 0..people.size {
    every earlier in 0..later { people[earlier].name != people[later].name }
  }
}

fn has_everyone_in_wills(people: [Person]) -> Bool {
  people.all(
    person => person.death is not some(death) or death.bequests.all(it => it.to < people.size)
  )
}

pub fn Person.listed_under(self) -> Id? {
  match @tie {
    :unrelated => none
    :child_of(other) | :spouse_of(other) => other
  }
}

pub fn Person.has_died_by(self, day: Date) -> Bool { @death is some(death) and death.date <= day }

pub fn Person.has_bequest_to(self, id: Id) -> Bool {
  claim result == (@death is some(death) and any bequest in death.bequests { bequest.to == id })

  @death is some(death) and death.bequests.any(bequest => bequest.to == id)
}

// That's as far as their own dates are given.
fn Person.could_be_child_of(self, parent: Person) -> Bool {
  born = @born else return true
  (parent.born is not some(parent_born) or parent_born < born)
    and (parent.death is not some(death)
      or born.day_number() - death.date.day_number() <= longest_pregnancy_days)
}

pub fn Family.size(self) -> Size { @people.size }
pub fn Family.name(self, person: Id) -> Text { @people[person].name }
pub fn Family.find(self, name: Str) -> Id? { @people.find_where(person => person.name == name) }
pub fn Family.everyone(self) -> List<Id> { List.filled_by(@people.size, id => id) }

pub fn Family.listed_children(self, parent: Id) -> List<Id> {
  @everyone().filter(id => @people[id].tie == :child_of(parent))
}

pub fn Family.belongs_to_listed_line(self, person: Id, head: Id) -> Bool {
  require person < @people.size
  claim result == @is_in_listed_line(person, head)

  if person <= head { return person == head }
  @people[person].tie is :child_of(parent) and @belongs_to_listed_line(parent, head)
}

pub fn Family.is_only_spouse(self, person: Id) -> Bool {
  require person < @people.size
  claim result
    == (@people[person].tie is :spouse_of(_) and every id, other in @people {
      if other.tie == @people[person].tie { id == person }
    })

  tie = @people[person].tie
  tie is :spouse_of(_) and @everyone().all(id => id == person or @people[id].tie != tie)
}

// The children who are listed under someone are their only spouse's too, if the dates allow it.
pub fn Family.counts_as_child(self, child: Id, parent: Id) -> Bool {
  require child < @people.size
  claim result == @is_counted_child(child, parent)

  :child_of(listed) = @people[child].tie else return false
  listed == parent
    or (parent < @people.size
      and @people[parent].tie is :spouse_of(partner)
      and partner == listed
      and @is_only_spouse(parent)
      and @people[child].could_be_child_of(@people[parent]))
}

// The children who are listed under a spouse's partner, but aren't counted as the spouse's. With
// several spouses that's all of them, since the page can't tell. An only spouse just loses those
// whom the dates rule out.
pub data PossibleChildren { spouse: Id, partner: Id, children: List<Id>, obstacle: Obstacle }

pub type Obstacle = several_spouses | dates

// Returns none if they have no such children, or aren't a spouse.
pub fn Family.possible_children(self, spouse: Id) -> PossibleChildren? {
  require spouse < @people.size
  claim if result is some(found) { found.spouse == spouse }
  claim every child in 0..@people.size {
    (result is some(found) and found.children.has(child)) == @is_possible_child(child, spouse)
  }

  :spouse_of(partner) = @people[spouse].tie else return none
  children = @listed_children(partner).filter(child => not @counts_as_child(child, parent: spouse))
  if children.is_empty() { return none }

  obstacle: Obstacle = if @is_only_spouse(spouse) { :dates } else { :several_spouses }
  PossibleChildren { spouse, partner, children, obstacle }
}

pub fn Family.estate_reaches(self, person: Id, head: Id, day: Date) -> Bool {
  require person < @people.size
  claim result == @is_reached(person, head, day)
  decreases person

  if person == head { return true }
  if @counts_as_child(person, parent: head) { return @people[head].has_died_by(day) }
  @people[person].tie is :child_of(parent)
    and @people[parent].has_died_by(day)
    and @estate_reaches(parent, head, day)
}

pub data Birth { person: Id, date: Date }

// Returns the latest date of birth among their ancestors. That needn't be the nearest one's, since
// a saved ranch may have its dates out of order.
pub fn Family.latest_birth_above(self, person: Id) -> Birth? {
  require person < @people.size
  claim if result is some(latest) {
    @has_ancestor(person, elder: latest.person) and @people[latest.person].born == latest.date
  }

  claim every id, elder in @people {
    if @has_ancestor(person, elder: id) and elder.born is some(born) {
      result is some(latest) and born <= latest.date
    }
  }

  decreases person

  :child_of(parent) = @people[person].tie else return none
  above = @latest_birth_above(parent)
  date = @people[parent].born else return above
  if above is some(birth) and birth.date > date { above } else { Birth { person: parent, date } }
}

// Someone with no date of birth counts as born from the day after the last of their ancestors was.
pub fn Family.is_born_by(self, person: Id, day: Date) -> Bool {
  require person < @people.size
  claim result == match @people[person].born {
    some(born) => born <= day
    none => @has_ancestors_born_before(person, day)
  }

  if @people[person].born is some(born) { return born <= day }
  @latest_birth_above(person) is not some(latest) or latest.date < day
}

// This is about the end of the day, so two people who die on one day don't inherit from each other.
pub fn Family.is_living(self, person: Id, day: Date) -> Bool {
  require person < @people.size
  claim result
    == (@is_born_by(person, day) and if @people[person].death is some(death) { day < death.date })

  @is_born_by(person, day) and not @people[person].has_died_by(day)
}

// Returns their counted children who were living on that day, or had died leaving a descendant who
// was.
pub fn Family.surviving_lines(self, parent: Id, day: Date) -> List<Id> {
  claim every child in result {
    child < @people.size and @is_counted_child(child, parent) and @has_surviving_line(child, day)
  }

  claim every child in 0..@people.size {
    if @is_counted_child(child, parent) and @has_surviving_line(child, day) { result.has(child) }
  }

  claim every later in 0..result.size {
    every earlier in 0..later { result[earlier] < result[later] }
  }

  var lines = List<Id>()
  for id in 0..@people.size {
    if @counts_as_child(id, parent) and @line_survives(id, day) { lines.push(id) }
  }

  lines
}

pub fn Family.line_survives(self, head: Id, day: Date) -> Bool {
  require head < @people.size
  claim result == @has_surviving_line(head, day)

  @is_living(head, day)
    or (@people[head].has_died_by(day) and not @surviving_lines(head, day).is_empty())
}

pub spec fn Family.is_counted_child(self, child: Int, parent: Int) -> Bool {
  claim if result {
    0 <= parent < @people.size and @rank(parent) < @rank(child) and @rank(child) == child
  }

  0 <= child < @people.size
    and @people[child].tie is :child_of(listed)
    and (listed == parent or @has_other_parent(child, parent, listed))
}

// The spouse is the listed parent's only one. The child wasn't born on or before their date of
// birth, or more than 300 days after their death.
spec fn Family.has_other_parent(self, child: Int, spouse: Int, listed: Id) -> Bool {
  require 0 <= child < @people.size

  0 <= spouse < @people.size
    and @people[spouse].tie == :spouse_of(listed)
    and @is_only_spouse(spouse)
    and if @people[child].born is some(born) {
      (if @people[spouse].born is some(own) { own < born })
        and if @people[spouse].death is some(death) {
          born.day_number() <= death.date.day_number() + 300
        }
    }
}

pub spec fn Family.is_possible_child(self, child: Id, spouse: Id) -> Bool {
  require child < @people.size and spouse < @people.size

  @people[spouse].tie is :spouse_of(partner)
    and @people[child].tie == :child_of(partner)
    and not @is_counted_child(child, spouse)
}

// Every parent ranks before their children. A spouse may come after them in the list, but is
// nobody's child, so can rank first.
pub spec fn Family.rank(self, person: Int) -> Int {
  if 0 <= person < @people.size and @people[person].tie is :spouse_of(_) { -1 } else { person }
}

// A person's line is themselves and all their descendants. A spouse is nobody's child, so only the
// head's own children can be listed under someone who's outside it.
pub spec fn Family.is_in_line(self, person: Int, head: Int) -> Bool {
  claim if result and person != head { @rank(head) < @rank(person) and @rank(person) == person }
  claim if result and 0 <= head < @people.size and @people[head].tie is :spouse_of(partner) {
    partner < person
  }

  decreases max(person, 0)

  if person == head or @is_counted_child(person, head) { return true }
  0 <= person < @people.size
    and @people[person].tie is :child_of(parent)
    and @is_in_line(parent, head)
}

// Unlike the line that an estate goes down, this leaves out a couple's children for the spouse.
pub spec fn Family.is_in_listed_line(self, person: Int, head: Int) -> Bool {
  claim if result { head <= person }
  decreases max(person, 0)

  if person == head { return true }
  0 <= person < @people.size
    and @people[person].tie is :child_of(parent)
    and @is_in_listed_line(parent, head)
}

pub spec fn Family.has_ancestor(self, person: Int, elder: Int) -> Bool {
  elder != person and @is_in_listed_line(person, elder)
}

// That's as far as their dates are given.
pub spec fn Family.has_ancestors_born_before(self, person: Int, day: Date) -> Bool {
  every id, elder in @people {
    if @has_ancestor(person, elder: id) and elder.born is some(born) { born < day }
  }
}

pub spec fn Family.has_surviving_line(self, head: Int, day: Date) -> Bool {
  require 0 <= head < @people.size
  decreases @people.size - @rank(head)

  @is_living(head, day)
    or (@people[head].has_died_by(day) and any child in 0..@people.size {
      @is_counted_child(child, head) and @has_surviving_line(child, day)
    })
}

// Only people in the head's line who were living at the end of that day have any of these shares.
pub spec fn Family.goes_to_living_line(self, shares: Shares, head: Int, day: Date) -> Bool {
  every person in 0..@people.size {
    if shares.part(person) > 0 { @is_living(person, day) and @is_in_line(person, head) }
  }
}

// An estate that goes to the head's line gets as far as this person, since everyone above them in
// that line has died.
pub spec fn Family.is_reached(self, person: Int, head: Int, day: Date) -> Bool {
  claim if result { @is_in_line(person, head) }
  decreases max(person, 0)

  if person == head { return true }
  if @is_counted_child(person, head) { return @people[head].has_died_by(day) }
  0 <= person < @people.size
    and @people[person].tie is :child_of(parent)
    and @people[parent].has_died_by(day)
    and @is_reached(parent, head, day)
}

// An estate stops at the first living person on each way down from the head.
pub spec fn Family.is_heir(self, person: Int, head: Int, day: Date) -> Bool {
  0 <= person < @people.size and @is_living(person, day) and @is_reached(person, head, day)
}

// Every heir has some of these shares, and nobody else has any.
pub spec fn Family.goes_to_heirs(self, shares: Shares, head: Int, day: Date) -> Bool {
  every person in 0..@people.size { (shares.part(person) > 0) == @is_heir(person, head, day) }
}
