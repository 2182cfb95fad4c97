// Sets the two methods side by side, for the whole ranch and for each estate where they differ.
import ../rules/chronicle
import ../rules/compare { Fork, Scenario }
import ../rules/edits
import ../rules/estates { Estate }
import ../rules/family { Death, Method }
import ../rules/outline
import ../state
import ./holdings_table { HoldingsTable }
import ./parts { Share }
import ./strip { Strip }

pub view CompareTab() {
  <section class="card stack">
    <hgroup>
      <h2>"The same family, divided three ways"</h2>
      <p>
        "Each bar is the whole ranch, and the ticks mark a half. The gifts, sales and bequests are the same in each."
      </p>
    </hgroup>
    for scenario in state.scenarios key scenario.reading { <ScenarioBar scenario={scenario}/> }
  </section>
  <div class="side-by-side">
    <section class="card stack">
      <hgroup>
        <h2>"Who gains, and who loses"</h2>
        <p>"An arrow marks a share that differs from the one as entered."</p>
      </hgroup>
      <HoldingsTable/>
    </section>
    <section class="card stack">
      <hgroup>
        <h2>"Where the method matters"</h2>
        <p>
          "The two only differ where cousins inherit through parents who died earlier, leaving uneven families."
        </p>
      </hgroup>
      if state.forks.is_empty() {
        <p class="empty">"Up to this date, both methods divide every estate in the same way."</p>
      }
      for fork in state.forks key fork.estate.deceased { <ForkChoice fork={fork}/> }
    </section>
  </div>
}

view ScenarioBar(scenario: Scenario) {
  <div class="scenario">
    <strong>{scenario.reading.label}</strong>
    <Strip shares={scenario.shares} order={outline.in_order(state.family)}/>
    for i, uncounted in scenario.uncounted key i {
      <small class="danger">"Not counted: {chronicle.omission(state.family, uncounted)}"</small>
    }
  </div>
}

view ForkChoice(fork: Fork) {
  Estate { deceased, death, held, .. } = fork.estate
  name = state.family.name(deceased)

  <div class="fork" role="group" aria-label="{name}’s estate">
    <h3>
      "{name}’s estate " <small>"{death.date.year}, {held.text()} of the ranch"</small>
    </h3>
    for method in Method.all {
      <button
        class="plain option"
        aria-pressed={death.method == method}
        on.click={state.commit(edits.set_death(state.ranch, deceased, Death { ..death, method }))}
      >
        <strong>{method.label}</strong>
        for stake in fork.stakes key stake.heir {
          <span class="stake {parts.tone_of(stake.heir)}">
            <span>{state.family.name(stake.heir)}</span>
            <span
              class="fill"
              style.width="{100.0 * stake.under(method).to_float() / largest_stake(fork)}%"
            ></span>
            <Share of={stake.under(method)}/>
          </span>
        }
        <small>
          if death.method == method { "✓ Chosen" } else { "Choose this instead" }
        </small>
      </button>
    }
  </div>
}

fn largest_stake(fork: Fork) -> F64 {
  fork.stakes.map(it => max(it.by_branch.to_float(), it.by_generation.to_float())).max() else 1.0
}
