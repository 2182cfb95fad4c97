// Which groups together hold a majority, and a way to try any other group.
import ../rules/compare { Scenario }
import ../rules/family { Id }
import ../rules/fraction { Fraction }
import ../rules/holdings
import ../rules/majority { Verdict }
import ../rules/outline { Group }
import ../state
import ./coalitions { Coalitions, UndoingEstates }
import ./left_out { LeftOut }
import ./parts { Share }
import ./strip { Strip }

var picked_names = Set<Text>()

// These are the living people who hold a share in any reading, or would if one estate's method
// changed.
live voters = outline.in_order(state.family).filter(
  id => not state.family.people[id].has_died_by(state.day)
    and (state.scenarios.any(it => it.shares.has_any(id))
      or state.variations.any(it => it.shares.has_any(id)))
)

live picked = @voters.filter(id => @picked_names.has(state.family.name(id)))
live others = outline.in_order(state.family).filter(id => not @picked.has(id))

fn pick_only(people: [Id]) {
  @picked_names = Set.of(people.map(id => state.family.name(id)))
}

fn set_picked(people: [Id], is_picked: Bool) {
  pick_only(@voters.filter(id => if people.has(id) { is_picked } else { @picked.has(id) }))
}

pub view MajorityTab() {
  <section class="card stack tally">
    <p class="summary" role="status">{summary()}</p>
    <Strip
      shares={state.shares}
      order={@picked + @others}
      faded={if @picked.is_empty() { [] } else { @others }}
    />
    <div class="row readings">
      if not @picked.is_empty() {
        for scenario in state.scenarios key scenario.reading {
          <ReadingVerdict scenario={scenario}/>
        }
        if majority.verdict(state.shares, @picked) == :majority {
          <UndoingEstates people={@picked}/>
        }
      } else if not @voters.is_empty() {
        <p class="muted">"Tick people or branches below, to weigh them by each method."</p>
      }
    </div>
  </section>
  <LeftOut/>
  <div class="side-by-side">
    <section class="card stack">
      <header class="heading">
        <hgroup>
          <h2>"Try a group"</h2><p>"Tick whole branches, or people one at a time."</p>
        </hgroup>
        <button disabled={@picked.is_empty()} on.click={pick_only([])}>"Clear"</button>
      </header>
      if @voters.is_empty() {
        <p class="empty">"Nobody living holds a share on this date."</p>
      }
      for group in state.groups key group.members[0] { <GroupPicker group={group}/> }
    </section>
    <section class="card stack">
      <hgroup>
        <h2>"Ways to a majority"</h2>
        <p>"Each holds more than half, and would not if any one part of it left."</p>
      </hgroup>
      <Coalitions
        label="Whole branches"
        blocs={holdings.branch_blocs(state.family, state.shares, state.day)}
        limit={12}
        buttons={TryButton}
      />
      <Coalitions
        label="The fewest people"
        blocs={holdings.owner_blocs(state.family, state.shares, state.day)}
        limit={5}
        buttons={TryButton}
      />
    </section>
  </div>
}

fn summary() -> Text {
  if @picked.is_empty() {
    return "A majority is more than half of the whole ranch. Who could make one?"
  }

  share = state.shares.together(@picked)
  who = if @picked.size == 1 {
    "{state.family.name(@picked[0])} holds"
  } else {
    "These {@picked.size} hold"
  }

  margin = share.distance(Fraction(1, 2)).text()
  match majority.verdict(state.shares, @picked) {
    :majority => "{who} {share.text()}. That’s a majority, {margin} over half."
    :exactly_half => "{who} exactly half. That isn’t a majority, but nobody else can make one."
    :minority => "{who} {share.text()}. That’s {margin} short of half."
  }
}

table verdict_text(verdict: Verdict) -> Str {
  :majority     => "a majority"
  :exactly_half => "exactly half"
  :minority     => "no majority"
}

view ReadingVerdict(scenario: Scenario) {
  verdict = majority.verdict(scenario.shares, @picked)

  <span class="badge" class.success={verdict == :majority} class.warning={verdict == :exactly_half}>
    "{scenario.reading.label}: {scenario.shares.together(@picked).text()}, {verdict_text(verdict)}"
  </span>
}

view GroupPicker(group: Group) {
  members = group.members.filter(id => @voters.has(id))

  if members.is_empty() { return }

  <div class="picker {parts.tone(group.standing)}">
    <Tick label={group.label} people={members}/>
    if group.members.size > 1 {
      <div class="people">
        for id in members { <Tick label={state.family.name(id)} people={[id]}/> }
      </div>
    }
  </div>
}

view Tick(label: Str, people: [Id]) {
  <label class="tick">
    <input
      type="checkbox"
      aria-label={label}
      checked={people.all(id => @picked.has(id))}
      on.change={set_picked(people, checked)}
    />
    <span class="label">{label}</span>
    <Share of={state.shares.together(people)}/>
  </label>
}

view TryButton(people: List<Id>) {
  <button class="ghost small" on.click={pick_only(people)}>"Try"</button>
}
