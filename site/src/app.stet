import ./loaf_panel { LoafPanel }
import ./pictures/loaf_picture { LoafPaints }
import ./recipe { first_recipe }

view Page() {
  <main class="light flow">
    <LoafPaints/>
    <h1>"The Way Grandmother Made It"</h1>
    <LoafPanel recipe={first_recipe}/>
  </main>
}
