// The family tree, which shows how far the recipe has come and leads back to any cook.
import ./cooks { Cook, cousins, reunion_year }
import ./game
import ./loaf { bake }
import ./pictures/loaf_shape { crumb_color, crust_color, shape_of }
import ./pictures/painted { Painted }
import ./pictures/portrait { Portrait }
import ./recipe { Recipe }
import ./saving
import ./screens { Screen }

// Places are in hundredths of the tree's width and height. A cook stands over the middle of the
// cousins who come from them.
fn across(cook: Cook) -> F64 {
  below = cousins.filter(cousin => cousin.comes_from(cook))
  columns = below.sum(cousin => cousins.find(cousin) else panic("these are all cousins"))
  (F64(columns) / F64(below.size) + 0.5) * 100.0 / F64(cousins.size)
}

fn down(cook: Cook) -> F64 { F64(cook.generation - 1) * 17.0 }

pub view FamilyTree() {
  <nav class="family" aria-label="Family tree">
    <p class="name">"The Way Grandmother Made It"</p>
    <div class="tree">
      <svg viewBox="0 0 100 100" preserveAspectRatio="none" aria-hidden="true">
        for cook in Cook.all {
          parent = cook.parent else continue
          <path
            class.travelled={saving.family.turns.has(parent)}
            d="M{across(parent)} {down(parent) + 12.5}V{down(cook) - 2.5}H{across(cook)}V{down(cook)}"
          />
        }
      </svg>
      for cook in Cook.all { <Relative cook={cook}/> }
    </div>
    <button
      class.primary={screens.is_open(:reunion)}
      disabled={not screens.is_open(:reunion)}
      aria-current={if screens.screen == :reunion { "page" } else { none }}
      on.click={screens.visit(:reunion)}
    >
      "The reunion, {reunion_year}"
    </button>
    <button class="ghost small" on.click={game.start_over()}>"Start over"</button>
  </nav>
}

view Relative(cook: Cook) {
  live screen: Screen = if cook == :gudrun { :first_loaf } else { :kitchen(cook) }

  <button
    class="plain relative"
    style.left="{across(cook)}%"
    style.top="{down(cook)}%"
    aria-label="{cook.called}, {cook.year}"
    aria-current={if screens.screen == @screen { "page" } else { none }}
    disabled={not screens.is_open(@screen)}
    on.click={screens.visit(@screen)}
  >
    <Portrait cook={cook}/>
    if saving.family.turns.get(cook) is some(turn) { <TinySlice recipe={turn.recipe()}/> }
    <span>{cook.called}</span>
  </button>
}

view TinySlice(recipe: Recipe) {
  live loaf = bake(recipe)
  live crumb = crumb_color(@loaf)
  live crust = crust_color(@loaf)

  <svg class="tiny-slice" viewBox="-100 -160 200 170" aria-hidden="true">
    <Painted fill={@crumb} stroke={@crust}>
      <path d={shape_of(recipe, @loaf).outline()} stroke-width="12"/>
    </Painted>
  </svg>
}
