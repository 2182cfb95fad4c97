// The top of the page: the day that it's showing, how things stood then, and how they got there.
import locale
import time { Date }
import ../rules/holdings
import ../state
import ./river_view { River }

pub view Overview() {
  <section class="card stack overview" aria-label="Overview">
    <header class="row">
      <p class="summary" role="status">{summary()}</p>
      <DayPicker/>
    </header>
    <River/>
  </section>
}

fn summary() -> Text {
  owners = holdings.owners(state.family, state.shares, state.day)
  unresolved = holdings.unresolved(state.family, state.shares, state.day)
  when = if state.day == state.today { "Today" } else { "On {locale.date(state.day, :long)}" }
  if owners.is_empty() { return "{when}, the whole ranch is unresolved." }

  who = owners.size.with_noun("owner holds", "owners hold")
  if unresolved.is_empty() { return "{when}, {who} the whole ranch." }

  "{when}, {who} {state.shares.together(owners).text()} of the ranch, "
    + "and {state.shares.together(unresolved).text()} is unresolved."
}

view DayPicker() {
  live shown: Date? = state.day

  <div class="row end day-picker">
    <input
      type="date"
      aria-label="Day to show"
      value={@shown}
      on.change={if value is not none { state.show_day(value) }}
    />
    <button disabled={state.day == state.today} on.click={state.show_day(none)}>"Today"</button>
  </div>
}
