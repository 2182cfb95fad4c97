// The outline, beside the explanation of whoever is selected in it.
import ../state
import ./family_outline { FamilyOutline }
import ./person_panel { PersonPanel }

pub view FamilyTab() {
  <div class="side-by-side">
    <section class="card stack">
      <hgroup>
        <h2>"Who holds what"</h2><p>"Choose anyone to see how they came by their share."</p>
      </hgroup>
      <FamilyOutline/>
    </section>
    <PersonPanel id={state.selected}/>
  </div>
}
