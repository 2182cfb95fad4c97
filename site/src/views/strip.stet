// The whole ranch as one bar, with a mark at a half.
import ../rules/family { Id }
import ../rules/shares { Shares }
import ../state
import ./parts

// A slice that's narrower than this has no room for a name.
const least_labeled_width = 0.03

// The holders are drawn in `order`, and those in `faded` are pale.
pub view Strip(shares: Shares, order: [Id], faded: [Id] = []) {
  <div class="strip" aria-hidden="true">
    for id in order {
      if not shares.has_any(id) { continue }
      person = state.family.people[id]
      share = shares.of(id)
      is_unresolved = person.has_died_by(state.day)
      name = if is_unresolved { "Unresolved" } else { copy person.name }

      <div
        class="slice fill {parts.tone_of(id)}"
        class.unresolved={is_unresolved}
        class.faded={faded.has(id)}
        style.width="{100.0 * share.to_float()}%"
        data-tip="{name}: {share.text()}"
      >
        if share.to_float() >= least_labeled_width { <span>{name}</span><b>{share.text()}</b> }
      </div>
    }
  </div>
}
