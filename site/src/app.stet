import ./opening { Opening }
import ./pictures/loaf_picture { LoafPaints }

view Page() {
  <main class="app light">
    <LoafPaints/>
    <Opening/>
  </main>
}
