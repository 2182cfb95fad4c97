// Each holder's share in every reading.
import fields
import extra/data_table { Query }
import ../rules/compare { Reading }
import ../rules/family { Id }
import ../rules/outline
import ../state
import ./parts { Share }

// The floats are only for sorting. The cells show exact fractions.
data Row { id: Id, name: Text, as_entered: F64, all_by_branch: F64, all_by_generation: F64 }
pub Row is fields.Fields

pub view HoldingsTable() {
  // One page has every row, so that they're all printed.
  var query = Query { page_size: data_table.max_server_page_size }

  live rows = outline.in_order(state.family)
    .filter(id => state.scenarios.any(it => it.shares.has_any(id)))
    .map(id => row_for(id))
  live columns = [data_table.column("name", "Holder")].list()
    + Reading.all.map(it => data_table.column(it.name, it.label))
  live table = data_table.table(@rows, row => row.name, @columns, @query, on.query: @query = value)

  <data_table.Table table={@table} label="Shares in each reading" cards={false} class="holdings">
    view cell(row, field) {
      if row.id >= state.family.size() { return }
      if Reading.from_name(field) is some(reading) {
        <Cell id={row.id} reading={reading}/>
      } else {
        <Holder id={row.id}/>
      }
    }
  </data_table.Table>
  if @table.page_count > 1 { <data_table.Footer table={@table}/> }
}

fn row_for(id: Id) -> Row {
  held = state.scenarios.map(it => it.shares.of(id).to_float())
  Row {
    id,
    name: state.family.name(id),
    as_entered: held[0],
    all_by_branch: held[1],
    all_by_generation: held[2],
  }
}

view Holder(id: Id) {
  person = state.family.people[id]

  <span class="holder {parts.tone_of(id)}">
    <span class="dot"></span>
    if person.has_died_by(state.day) { "Unresolved, from {person.name}" } else { {person.name} }
  </span>
}

view Cell(id: Id, reading: Reading) {
  share = state.scenarios[Int(reading)].shares.of(id)
  change = share.compare(state.shares.of(id))

  <span class="figure" class.more={change > 0} class.less={change < 0}>
    if change != 0 {
      <span class="arrow" role="img" aria-label={if change > 0 { "more:" } else { "less:" }}>
        if change > 0 { "▲" } else { "▼" }
      </span>
    }
    <Share of={share}/>
    <small>{share.percent()}</small>
  </span>
}
