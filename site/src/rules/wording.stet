// Puts people and events into words.
import time { Date }
import zone
import ./bequests
import ./estates { Estate }
import ./family { Bequest, Family, Id }
import ./fraction { Fraction, portion_text }
import ./ranch { Transfer }
import ./transfers { Refused }

pub fn series(items: [Text], joined_by: Str = "and") -> Text {
  if items.size <= 1 { return items.join("") }
  "{items[..items.size - 1].join(", ")} {joined_by} {items[items.size - 1]}"
}

pub fn names(family: Family, people: [Id]) -> Text { series(people.map(id => family.name(id))) }

pub fn date(day: Date) -> Text { zone.format("%B %-d, %Y", day.start_of_day()) }

pub fn part_of_ranch(share: Fraction) -> Text {
  if share.is_one() { "the whole ranch" } else { "{share.text()} of the ranch" }
}

pub fn part_of_estate(portion: Fraction) -> Text {
  if portion.is_one() { "the whole estate" } else { "{portion.text()} of the estate" }
}

// This is as the will has it.
pub fn part_bequeathed(bequest: Bequest) -> Text {
  match bequest.basis {
    :estate => part_of_estate(bequest.portion)
    :ranch => part_of_ranch(bequest.portion)
  }
}

// The two kinds of bequest can't be added together without knowing what was held.
pub fn will_total(will: [Bequest]) -> Text {
  (of_ranch, of_estate) = (bequests.total_of(will, :ranch), bequests.total_of(will, :estate))
  if of_ranch.is_zero() { return of_estate.text() }
  if of_estate.is_zero() { return part_of_ranch(of_ranch) }
  "{part_of_ranch(of_ranch)} and {part_of_estate(of_estate)}"
}

// Says who gave or sold how much to whom.
pub fn deed(family: Family, transfer: Transfer) -> Text {
  (giver, receiver) = (family.name(transfer.from), family.name(transfer.to))
  portion = portion_text(transfer.portion)
  of = if transfer.basis == :ranch { "the ranch" } else { "their share" }
  "{giver} {transfer.kind.verb} {portion} of {of} to {receiver}"
}

// Says why a gift or a sale can't have happened.
pub fn refusal(family: Family, refused: Refused) -> Text {
  Refused { transfer, why, held } = refused
  giver = family.name(transfer.from)
  match why {
    :giver_not_alive => absence(family, transfer.from, transfer)
    :receiver_not_alive => absence(family, transfer.to, transfer)
    :not_held if held.is_zero() => "{giver} held nothing on that date."
    :not_held => "{giver} held only {held.text()} of the ranch on that date."
  }
}

fn absence(family: Family, id: Id, transfer: Transfer) -> Text {
  name = family.name(id)
  if family.is_born_by(id, transfer.date) { return "{name} had already died by that date." }

  with_ancestors("{name} wasn’t born yet on that date.", family, [id])
}

pub fn no_heir(family: Family, estate: Estate) -> Text {
  Estate { deceased, death, .. } = estate
  head = estates.line_head(deceased, death)
  name = family.name(head)
  reason = match (death.left_to, uncertain_line(family, head, death.date)) {
    (some(_), some(doubt)) => "It was left to {name}, who had already died. {doubt}"
    (some(_), none) => "It was left to {name}, but nobody in that line was living."
    (none, some(doubt)) => doubt
    (none, none) => "{name} left no living descendants."
  }

  with_ancestors(reason, family, unborn_in(family, deceased, head, death.date))
}

// This takes the place of saying that someone left no descendants, if the page can't tell.
pub fn uncertain_line(family: Family, head: Id, day: Date) -> Text? {
  if not family.people[head].has_died_by(day) { return none }

  possible = try family.possible_children(head)
  if possible.obstacle != :several_spouses { return none }

  (name, children) = (family.name(head), names(family, possible.children))
  "No descendant who’s listed under {name} was living, but {children} may be {name}’s too."
}

pub fn overdraft(family: Family, estate: Estate) -> Text {
  (name, will, held) = (family.name(estate.deceased), estate.death.bequests, estate.held)
  "{name}’s bequests come to {part_of_ranch(bequests.share_of_ranch(will, held))}, but {name} held "
    + "{if held.is_zero() { "nothing" } else { "only {held.text()}" }} on that date."
}

// Says why nobody takes a bequest.
pub fn lapse(family: Family, estate: Estate, bequest: Bequest) -> Text {
  match estate.fit {
    :more_than_held => overdraft(family, estate)
    :more_than_any_estate => "The bequests total more than the whole estate."
    :fits => no_taker(family, estate, bequest)
  }
}

fn no_taker(family: Family, estate: Estate, bequest: Bequest) -> Text {
  Estate { deceased, death, .. } = estate
  name = family.name(bequest.to)
  if not family.people[bequest.to].has_died_by(death.date) {
    return with_ancestors("{name} wasn’t born yet.", family, [bequest.to])
  }

  reason = "{name} didn’t survive {family.name(deceased)}"
  if bequest.only_if_survives { return "{reason}." }

  nobody_below = match uncertain_line(family, bequest.to, death.date) {
    some(doubt) => "{reason}. {doubt}"
    none => "{reason}, and had no descendant who did."
  }

  with_ancestors(nobody_below, family, unborn_in(family, deceased, bequest.to, death.date))
}

// Returns those in the head's line who would be heirs if they had been born.
fn unborn_in(family: Family, deceased: Id, head: Id, day: Date) -> List<Id> {
  family.everyone().filter(
    id => id != deceased and family.estate_reaches(id, head, day) and not family.is_born_by(id, day)
  )
}

// Someone who has no date of birth has none to check, so this adds the one that makes them unborn.
fn with_ancestors(reason: Str, family: Family, unborn: [Id]) -> Text {
  var text: Text = reason
  for id in unborn {
    person = family.people[id]
    if person.born is not none { continue }

    latest = family.latest_birth_above(id) else panic("only an ancestor's date makes them unborn")
    whom = if person.tie == :child_of(latest.person) { "parent" } else { "ancestor" }
    text += " {person.name} has no date of birth, and their {whom}, "
      + "{family.name(latest.person)}, was born on {date(latest.date)}."
  }

  text
}
