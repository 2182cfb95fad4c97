// Points out a doubt where it comes up, in a form or in someone's explanation.
import ../rules/doubts { Doubt }
import ../rules/questions
import ../state

pub view DoubtWarnings(found: [Doubt]) {
  for i, doubt in found key i { <DoubtWarning doubt={doubt}/> }
}

pub view DoubtWarning(doubt: Doubt) {
  <p class="alert warning doubt" role="status">{questions.warning(state.family, doubt)}</p>
}
