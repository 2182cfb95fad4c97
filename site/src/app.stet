import widgets/tooltips
import ./state
import ./views/family_tab { FamilyTab }
import ./views/overview { Overview }

view Page() {
  <main class="ranch">
    <h1>{state.ranch.name}</h1>
    <Overview/>
    <FamilyTab/>
    <tooltips.Tooltips/>
  </main>
}
