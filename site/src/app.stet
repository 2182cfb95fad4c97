import ./state
import ./views/family_tab { FamilyTab }

view Page() {
  <main class="ranch">
    <h1>{state.ranch.name}</h1>
    <FamilyTab/>
  </main>
}
