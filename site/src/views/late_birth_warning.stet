// Points out births that came long after a parent's death.
import ../rules/late_births { LateBirth }

pub view LateBirthWarnings(births: [LateBirth]) {
  for late in births key late.child {
    <p class="alert warning late-birth" role="status">"{late.because()} {late.ask()}"</p>
  }
}
