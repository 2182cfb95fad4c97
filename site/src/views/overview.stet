// How things stand on the day that's showing, and how they got there.
import locale
import ../rules/holdings
import ../state
import ./river_view { River }

pub view Overview() {
  <section class="card stack overview" aria-label="Overview">
    <Summary/>
    <River/>
  </section>
}

pub view Summary() {
  <p class="summary" role="status">{summary()}</p>
}

fn summary() -> Text {
  owners = holdings.owners(state.family, state.shares, state.day)
  unresolved = holdings.unresolved(state.family, state.shares, state.day)
  when = if state.day == state.today { "Today" } else { "As of {locale.date(state.day, :long)}" }
  if owners.is_empty() { return "{when}, the whole ranch is unresolved." }

  who = owners.size.with_noun("owner holds", "owners hold")
  if unresolved.is_empty() { return "{when}, {who} the whole ranch." }

  "{when}, {who} {state.shares.together(owners).text()} of the ranch, "
    + "and {state.shares.together(unresolved).text()} is unresolved."
}
