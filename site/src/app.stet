import ./state
import ./views/family_outline { FamilyOutline }

view Page() {
  <main class="ranch">
    <h1>{state.ranch.name}</h1>
    <section class="card"><FamilyOutline/></section>
  </main>
}
