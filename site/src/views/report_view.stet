// What an event did, and who gained by it.
import ../rules/chronicle { Report }
import ../state
import ./parts { Share }

pub view EventReport(report: Report) {
  <div class="report">
    <p>
      <strong>{report.headline}</strong>
      match report.status {
        :settled => {}
        :unresolved => <span class="badge warning">"unresolved"</span>
        :partly_unresolved => <span class="badge warning">"partly unresolved"</span>
      }
      match report.uncounted {
        none => {}
        some(:transfer(_)) => <span class="badge danger">"not counted"</span>
        some(:will(_)) => <span class="badge danger">"bequests not counted"</span>
      }
    </p>
    if not report.detail.is_empty() { <p class="muted">{report.detail}</p> }
    for i, line in report.will key i { <p class="muted will">{line}</p> }
    if not report.gains.is_empty() {
      <ul class="gains">
        for gain in report.gains key gain.person {
          <li class="tag {parts.tone_of(gain.person)}">
            "{state.family.name(gain.person)} +"<Share of={gain.share}/>
          </li>
        }
      </ul>
    }
  </div>
}
