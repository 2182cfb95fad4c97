// Puts each doubt into words, as a question for the lawyer or a warning in a form.
import time { Date }
import ./compare { Fork }
import ./doubts { Doubt, LateBirth }
import ./estates { Estate, Settlement }
import ./family { Bequest, Family, Id, Person, PossibleChildren, longest_pregnancy_days }
import ./history { Step }
import ./ranch { Ranch }
import ./transfers { Refused }
import ./wording

pub data Question { ask: Text, because: Text }

pub fn for_notes(ranch: Ranch, steps: [Step], day: Date) -> List<Question> {
  claim result.size == doubts.for_notes(ranch, steps, day).size

  doubts.for_notes(ranch, steps, day).map(doubt => about(ranch.family, doubt))
}

// A late birth's question makes little sense until its dates have been given.
pub fn warning(family: Family, doubt: Doubt) -> Text {
  Question { ask, because } = about(family, doubt)
  if doubt is :late_birth(_) { "{because} {ask}" } else { "{ask} {because}" }
}

fn about(family: Family, doubt: Doubt) -> Question {
  match doubt {
    :late_birth(late) => about_late_birth(late)
    :missing_death(owner, born, age) => about_missing_death(family.people[owner], born, age)
    :whose_children(possible) => about_children(family, possible)
    :refused_transfer(refused) => about_refusal(family, refused)
    :nothing_to_bequeath(estate, bequest) => about_empty_estate(family, estate, bequest)
    :lapsed_bequest(estate, bequest) => about_lapse(family, estate, bequest)
    :no_heir(settled) => about_no_heir(family, settled)
    :spouses_took_nothing(deceased, spouses) => about_spouses(family, deceased, spouses)
    :died_same_day(deceased, others) => about_same_day(family, deceased, others)
    :born_soon_after(deceased, children) => about_unborn(family, deceased, children)
    :method_matters(fork) => about_method(family, fork)
  }
}

fn about_late_birth(late: LateBirth) -> Question {
  Question {
    ask: "Are the dates right for {late.child} and {late.parent}?",
    because: "{late.child} was born on {wording.date(late.born)}, more than {longest_pregnancy_days} "
      + "days after their parent, {late.parent}, died on {wording.date(late.died)}.",
  }
}

fn about_missing_death(owner: Person, born: Date, age: Int) -> Question {
  living =
    "{owner.name} was born on {wording.date(born)}, and is counted as a living owner at {age}."
  match owner.death {
    none => Question { ask: "Is {owner.name}’s death missing?", because: living }
    some(death) => Question {
      ask: "Is {owner.name}’s death missing, or its date wrong?",
      because: "{living} The death that’s entered is later, on {wording.date(death.date)}.",
    }
  }
}

fn about_children(family: Family, possible: PossibleChildren) -> Question {
  (spouse, partner) = (family.name(possible.spouse), family.name(possible.partner))
  names = wording.names(family, possible.children)
  ask = if possible.children.size == 1 {
    "Is {names} {spouse}’s child?"
  } else {
    "Are {names} {spouse}’s children?"
  }

  because = match possible.obstacle {
    :dates =>
      "A child of {partner}’s isn’t counted as {spouse}’s here if they were born on or before "
        + "{spouse}’s date of birth, or more than {longest_pregnancy_days} days after {spouse}’s death."
    :several_spouses => "{partner} has more than one spouse, so the page can’t tell. "
      + "No child who’s listed under {partner} is counted as {spouse}’s here."
  }

  Question { ask, because }
}

fn about_refusal(family: Family, refused: Refused) -> Question {
  Question {
    ask: "What really changed hands in {refused.transfer.date.year}?",
    because: "It’s recorded that {wording.deed(family, refused.transfer)}, but that isn’t counted. "
      + wording.refusal(family, refused),
  }
}

fn about_empty_estate(family: Family, estate: Estate, bequest: Bequest) -> Question {
  name = family.name(estate.deceased)
  Question {
    ask: what_becomes_of(family, estate, bequest),
    because: "It was {wording.part_bequeathed(bequest)}, but {name} held nothing on that date.",
  }
}

fn about_lapse(family: Family, estate: Estate, bequest: Bequest) -> Question {
  condition = if bequest.only_if_survives { ", only if they survived" } else { "" }
  Question {
    ask: what_becomes_of(family, estate, bequest),
    because: "It was {wording.part_bequeathed(bequest)}{condition}. "
      + "{wording.lapse(family, estate, bequest)} So here it lapses, and joins the rest.",
  }
}

fn what_becomes_of(family: Family, estate: Estate, bequest: Bequest) -> Text {
  "What becomes of {family.name(estate.deceased)}’s bequest to {family.name(bequest.to)}?"
}

fn about_no_heir(family: Family, settled: Settlement) -> Question {
  Settlement { estate, rest, .. } = settled
  after_bequests = if settled.has_taken_bequest() {
    "The bequests leave {wording.part_of_estate(rest.portion)}. "
  } else {
    ""
  }

  share = wording.part_of_ranch(estate.held.times(rest.portion))
  Question {
    ask: "Who takes {family.name(estate.deceased)}’s share?",
    because: "{after_bequests}{wording.no_heir(family, estate)} "
      + "So {share} has been unresolved since {estate.death.date.year}.",
  }
}

fn about_spouses(family: Family, deceased: Id, spouses: [Id]) -> Question {
  Question {
    ask: "Did {wording.names(family, spouses)} have a claim on {family.name(deceased)}’s estate?",
    because: "A surviving spouse often does, but takes nothing from it here.",
  }
}

fn about_same_day(family: Family, deceased: Id, others: [Id]) -> Question {
  Question {
    ask: "Did {wording.names(family, others)} survive {family.name(deceased)}?",
    because: "They died on the same day, which isn’t counted as surviving here.",
  }
}

fn about_unborn(family: Family, deceased: Id, children: [Id]) -> Question {
  Question {
    ask: "Should {wording.names(family, children)} share in {family.name(deceased)}’s estate?",
    because: "A child born within {longest_pregnancy_days} days of a death may inherit, but doesn’t here.",
  }
}

fn about_method(family: Family, fork: Fork) -> Question {
  Question {
    ask: "Does {family.name(fork.estate.deceased)}’s estate divide by branch, or equally within a generation?",
    because: "It’s entered as {fork.estate.death.method.label.lower_ascii()}. The answer changes what went to "
      + "{wording.names(family, fork.stakes.map(stake => stake.heir))}.",
  }
}
