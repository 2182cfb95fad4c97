// Puts people and events into words.
import time { Date }
import zone
import ./family { Death, Family, Id }
import ./fraction { Fraction }
import ./ranch { Transfer }
import ./shares { Shares }
import ./transfers { Refusal }

pub fn series(items: [Text]) -> Text {
  if items.size <= 1 { return items.join("") }
  "{items[..items.size - 1].join(", ")} and {items[items.size - 1]}"
}

pub fn names(family: Family, people: [Id]) -> Text { series(people.map(id => family.name(id))) }

pub fn date(day: Date) -> Text { zone.format("%B %-d, %Y", day.start_of_day()) }

pub fn part_of_ranch(share: Fraction) -> Text {
  if share.is_one() { "the whole ranch" } else { "{share.text()} of the ranch" }
}

// Says why a gift or a sale can't have happened, given the shares just before it.
pub fn refusal(family: Family, before: Shares, transfer: Transfer, why: Refusal) -> Text {
  giver = family.name(transfer.from)
  match why {
    :giver_not_alive => absence(family, transfer.from, transfer)
    :receiver_not_alive => absence(family, transfer.to, transfer)
    :not_held if not before.has_any(transfer.from) => "{giver} held nothing on that date."
    :not_held => "{giver} held only {before.of(transfer.from).text()} of the ranch on that date."
  }
}

fn absence(family: Family, id: Id, transfer: Transfer) -> Text {
  person = family.people[id]
  if person.is_born_by(transfer.date) {
    "{person.name} had already died by that date."
  } else {
    "{person.name} wasn’t born yet on that date."
  }
}

pub fn no_heir(family: Family, deceased: Id, death: Death) -> Text {
  heir = death.left_to else return "{family.name(deceased)} left no living descendants."
  "It was left to {family.name(heir)}, but nobody in that line was living."
}
