// Lists the ways that branches, or individual owners, can make a majority.
import ../rules/compare
import ../rules/family { Id }
import ../rules/majority { Bloc }
import ../rules/wording
import ../state
import ./parts { Share }

// `buttons` is drawn at the end of each row, and is given the people in it.
pub view Coalitions(label: Str, blocs: [Bloc], limit: Size, buttons: view(List<Id>)) {
  // One more is sought than is shown, to learn whether the list is complete.
  live found = majority.coalitions(blocs, state.shares.whole, limit + 1)

  <div class="coalitions" role="group" aria-label={label}>
    <h3>{label}</h3>
    if @found.is_empty() {
      <p class="muted">
        "Nobody can make a majority while half or more of the ranch is unresolved."
      </p>
    }
    <ul>
      for i, coalition in @found[..min(@found.size, limit)] key i {
        people = coalition.flat_map(bloc => bloc.people)

        <li>
          <div class="blocs">
            for bloc in coalition key bloc.people[0] {
              <span class="tag {parts.tone_of(bloc.people[0])}">{bloc.label}</span>
            }
            if caveat(people) is some(text) { <small class="caveat">{text}</small> }
            <UndoingEstates people={people}/>
          </div>
          <Share of={state.shares.together(people)}/>
          buttons(people)
        </li>
      }
    </ul>
    if @found.size > limit {
      <p class="muted more">"There are other ways too, and none of them takes fewer."</p>
    }
  </div>
}

fn caveat(people: [Id]) -> Text? {
  lost = state.scenarios.filter(it => majority.verdict(it.shares, people) != :majority)
  if lost.is_empty() { return none }

  "No majority if divided {lost.map(it => it.reading.label.lower_ascii()).join(" or ")}"
}

// The readings change every estate at once, where one's loss can hide in another's gain.
pub view UndoingEstates(people: [Id]) {
  live whose = compare.undoing(state.variations, people).map(id => "{state.family.name(id)}’s")

  if not @whose.is_empty() {
    <small class="undoing">
      "Changing the method of {wording.series(@whose, joined_by: "or")} estate alone would lose the majority."
    </small>
  }
}
