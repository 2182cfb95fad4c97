// Explains one person's holding, an event at a time.
import locale
import ../rules/account { Entry }
import ../rules/family { Id, first_owner }
import ../state
import ./parts { Share }

pub view Account(person: Id) {
  live entries =
    account.entries(state.family, state.steps, person).filter(it => it.date <= state.day)

  <ol class="account">
    if person == first_owner {
      <li>
        <div class="line">
          <strong>"First owner of the whole ranch"</strong><span class="change">"1"</span>
        </div>
      </li>
    } else if @entries.is_empty() {
      <li class="muted">"No gift, sale or inheritance had reached them by this date."</li>
    }
    for i, entry in @entries key i { <EntryRow entry={entry}/> }
  </ol>
}

view EntryRow(entry: Entry) {
  change = entry.change()

  <li>
    <div class="line">
      <div>
        <strong>{entry.title}</strong>
        <small>{locale.date(entry.date)}</small>
      </div>
      if not change.is_zero() {
        <span class="change" class.loss={not entry.is_gain()}>
          "{if entry.is_gain() { "+" } else { "−" }}{change.text()}"
        </span>
      }
    </div>
    if not entry.detail.is_empty() { <p class="detail">{entry.detail}</p> }
    if not entry.factors.is_empty() {
      <div class="working">
        for i, factor in entry.factors key i {
          <span class="sign">
            if i > 0 { "×" }
          </span>
          <span class="factor">
            <Share of={factor.fraction}/>
            <span class="reason">{factor.reason}</span>
          </span>
        }
      </div>
    }
    if not change.is_zero() and not entry.before.is_zero() and not entry.after.is_zero() {
      <p class="balance">"That made {entry.after.text()}."</p>
    }
  </li>
}
