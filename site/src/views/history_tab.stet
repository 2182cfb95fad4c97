// Every gift, sale and death, in the order that they count.
import icons { Icon }
import locale
import ../rules/chronicle { Report }
import ../state
import ./report_view { EventReport }

pub view HistoryTab() {
  live reports = state.steps.map(step => chronicle.report(state.family, step))

  <section class="card stack history">
    <header class="heading">
      <hgroup>
        <h2>"Gifts, sales and deaths"</h2>
        <p>"They count in order of date. On any one day, gifts and sales come before deaths."</p>
      </hgroup>
      <button on.click={state.open_form(:new_transfer(none))}>
        <Icon name={icons.gift}/>"Gift or sale"
      </button>
    </header>
    if @reports.is_empty() {
      <p class="empty">
        "Nothing has changed hands yet. To record a death, choose the person in the Family tab."
      </p>
    }
    <ol class="events">
      for i, report in @reports key i { <EventRow report={report}/> }
    </ol>
  </section>
}

view EventRow(report: Report) {
  (icon, form) = match report.event {
    :transfer(index) => (icons.gift, state.Form.transfer(index))
    :death(id) => (icons.flower_2, state.Form.death(id))
  }

  <li class.later={report.date > state.day}>
    <span class="date">{locale.date(report.date)}</span>
    <span class="marker"><Icon name={icon}/></span>
    <EventReport report={report}/>
    <button
      class="ghost small"
      aria-label="Edit: {report.headline}"
      on.click={state.open_form(form)}
    >
      "Edit"
    </button>
  </li>
}
