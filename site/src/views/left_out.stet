// Names the gifts, sales and wills that each reading can't count. It goes beside any of their
// figures.
import ../rules/chronicle
import ../state

pub view LeftOut() {
  for scenario in state.scenarios key scenario.reading {
    for i, uncounted in scenario.uncounted key i {
      <p class="left-out">
        "{scenario.reading.label} doesn’t count this: {chronicle.omission(state.family, uncounted)}"
      </p>
    }
  }
}
