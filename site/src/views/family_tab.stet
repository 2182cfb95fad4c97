// The outline, beside the explanation of whoever is selected in it.
import icons { Icon }
import ../state
import ./family_outline { FamilyOutline }
import ./person_panel { PersonPanel }

pub view FamilyTab() {
  <div class="side-by-side">
    <section class="card stack">
      <header class="heading">
        <hgroup>
          <h2>"Who holds what"</h2><p>"Choose anyone to see how they came by their share."</p>
        </hgroup>
        <button on.click={state.open_form(:new_person(:child_of(state.selected)))}>
          <Icon name={icons.user_plus}/>"Add someone"
        </button>
      </header>
      <FamilyOutline/>
    </section>
    <PersonPanel id={state.selected}/>
  </div>
}
