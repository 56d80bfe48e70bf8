// A loaf, with its tasting notes beside it.
import ./pictures/loaf_picture { LoafPicture }
import ./recipe { Recipe }
import ./tasting { Aspect, taste }

pub view LoafPanel(recipe: Recipe) {
  live tasting = taste(recipe)

  <div class="loaf-panel">
    <LoafPicture recipe={recipe}/>
    <dl class="tasting">
      for aspect in Aspect.all {
        <dt class="eyebrow">{aspect.title}</dt><dd>{@tasting.words(aspect)}</dd>
      }
    </dl>
  </div>
}
