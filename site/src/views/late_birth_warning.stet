// Points out a birth that came long after the parent's death.
import ../rules/late_births { LateBirth }

pub view LateBirthWarnings(births: [LateBirth]) {
  for late in births key late.child { <LateBirthWarning late={late}/> }
}

pub view LateBirthWarning(late: LateBirth) {
  <p class="alert warning late-birth" role="status">"{late.because()} {late.ask()}"</p>
}
