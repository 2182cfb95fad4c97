// The shares over time, as a river that forks. Its columns also choose the day that the page shows.
import locale
import time
import ../rules/river { Band, Column, Ribbon }
import ../state
import ./parts

// A band that's thinner than this has no room for a name.
const least_labeled_height = 0.025
const two_lines_height = 0.06

pub view River() {
  live columns = river.columns(state.ranch, state.steps)
  live showing = river.showing(@columns, state.day)

  if @columns.size == 1 {
    <p class="empty">
      "Add the family below, and then record each gift, sale and death. The shares will flow here, "
      "from one generation to the next."
    </p>
    return
  }

  <div class="scroller">
    <div class="river" role="group" aria-label="The shares over time">
      for i, column in @columns key i {
        <RiverColumn
          column={column}
          is_shown={@showing.0 <= i <= @showing.1}
          is_later={i > @showing.1}
          on.choose={state.show_day(column.date else day_before(@columns))}
        />
      }
    </div>
  </div>
}

// Returns a day before anything changed hands.
fn day_before(columns: [Column]) -> time.Date? { (try columns.get(1)?.date).plus_days(-1) }

view RiverColumn(column: Column, is_shown: Bool, is_later: Bool, on.choose) {
  when = column.date.map(date => "{date.year}") else "At first"

  if not column.ribbons.is_empty() {
    <svg
      class="ribbons"
      class.later={is_later}
      viewBox="0 0 1 1"
      preserveAspectRatio="none"
      aria-hidden="true"
    >
      for i, ribbon in column.ribbons key i {
        <path
          class="{parts.tone_of(ribbon.to)}"
          class.moves={ribbon.from != ribbon.to}
          class.unresolved={column.bands.any(
            band => band.person == ribbon.to and band.is_unresolved
          )}
          d={outline_of(ribbon)}
        />
      }
    </svg>
  }
  <div class="column" class.shown={is_shown} class.later={is_later}>
    <div class="bands" aria-hidden="true">
      for band in column.bands key band.person {
        <RiverBand band={band} is_labeled={is_shown or band.is_new} on.choose={on.choose()}/>
      }
    </div>
    <button
      class="plain stop"
      aria-label="{column.date.map(date => locale.date(date)) else when}: {column.caption}"
      aria-pressed={is_shown}
      on.click={on.choose()}
    >
      <strong>{when}</strong>
      <small>{column.caption}</small>
    </button>
  </div>
}

view RiverBand(band: Band, is_labeled: Bool, on.choose) {
  person = state.family.people.get(band.person) else return
  name = if band.is_unresolved { "Unresolved" } else { copy person.name }
  whose = if band.is_unresolved { "Unresolved, from {person.name}" } else { copy person.name }

  <div
    class="band fill {parts.tone_of(band.person)}"
    role="presentation"
    class.unresolved={band.is_unresolved}
    class.tall={band.height >= two_lines_height}
    style.top="{100.0 * band.top}%"
    style.height="{100.0 * band.height}%"
    data-tip="{whose}: {band.share.text()}"
    on.click={on.choose()}
  >
    if is_labeled and band.height >= least_labeled_height {
      <span class="holder">{name}</span>
      <b>{band.share.text()}</b>
    }
  </div>
}

fn outline_of(ribbon: Ribbon) -> Text {
  (start, end) = (ribbon.start.to_fixed(4), ribbon.end.to_fixed(4))
  low_start = (ribbon.start + ribbon.height).to_fixed(4)
  low_end = (ribbon.end + ribbon.height).to_fixed(4)
  "M0 {start}C.5 {start} .5 {end} 1 {end}V{low_end}C.5 {low_end} .5 {low_start} 0 {low_start}Z"
}
