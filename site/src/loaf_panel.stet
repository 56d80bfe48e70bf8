// A loaf, with its tasting notes beside it.
import ./pictures/loaf_picture { LoafPicture }
import ./recipe { Recipe }
import ./tasting { taste }

pub view LoafPanel(recipe: Recipe) {
  live tasting = taste(recipe)

  <div class="loaf-panel">
    <LoafPicture recipe={recipe}/>
    <dl class="tasting">
      <dt class="eyebrow">"Color"</dt><dd>{@tasting.color}</dd>
      <dt class="eyebrow">"Rise"</dt><dd>{@tasting.rise}</dd>
      <dt class="eyebrow">"Crumb"</dt><dd>{@tasting.crumb}</dd>
      <dt class="eyebrow">"Taste"</dt><dd>{@tasting.taste}</dd>
    </dl>
  </div>
}
