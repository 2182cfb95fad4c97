// The notices that stand above every tab.
import ../rules/wording
import ../state

// At most one of these shows, and trouble with the saved ranch comes first.
pub view RanchBanner() {
  if state.is_unreadable {
    <UnreadableWarning/>
  } else if state.mistake is some(problem) {
    <MistakeWarning problem={problem}/>
  } else if state.is_example {
    <Welcome/>
  }
}

view UnreadableWarning() {
  <p class="alert danger" role="alert">
    "The ranch that was saved in this browser can’t be read, so this is the example. If you downloaded a copy, open that."
  </p>
}

view MistakeWarning(problem: Str) {
  <p class="alert warning mistake" role="status">
    "This ranch has a mistake in it. {problem} Until that’s mended, a downloaded copy won’t open."
  </p>
}

view Welcome() {
  <div class="welcome screen-only">
    <p>
      <strong>"Who owns what, three generations on? "</strong>
      "This family is invented. Explore it and change it, or enter your own. Nothing leaves this browser."
    </p>
    <button class="primary" on.click={state.open_form(:new_ranch)}>"Start your own"</button>
  </div>
}

// A change to an earlier event can leave a later gift, sale or will impossible. This
// covers the whole history, whatever day is shown.
pub view UncountedWarning() {
  live uncounted = state.steps.filter_map(step => step.uncounted())
  live count = @uncounted.count(it => it is :transfer(_))
  live overdrawn =
    @uncounted.filter_map(it => if it is :will(estate) { estate.deceased } else { none })

  if not @uncounted.is_empty() {
    <p class="alert warning uncounted screen-only" role="status">
      <span>
        if @count > 0 {
          "{@count.with_noun("gift or sale", "gifts or sales")} can’t have happened as entered, so "
          "{if @count == 1 { "it isn’t" } else { "they aren’t" }} counted. "
        }
        if not @overdrawn.is_empty() {
          "{wording.names(state.family, @overdrawn)} held too little for their bequests, so those "
          "aren’t counted. "
        }
        <button class="link" on.click={state.show_section(:history)}>"See the history"</button>
      </span>
    </p>
  }
}
