// The first loaf, which bakes overnight in the ground.
import ./card { first_card }
import ./loaf_panel { LoafPanel }
import ./pictures/hot_spring { HotSpring, Hour }
import ./recipe { first_recipe }
import ./recipe_card { RecipeCard }
import ./screens

pub view Opening() {
  // Somebody who comes back to look at the first loaf doesn't have to wait for it again.
  var hour: Hour = if screens.screen == :first_loaf { :morning } else { :dusk }

  action bake_overnight() {
    skip if running

    @hour = :night
    await sleep(3s)
    @hour = :morning
    await next_draw()
    Window.focus("first-loaf")
  }

  <section class="hero">
    <div class="backdrop"><HotSpring hour={@hour}/></div>
    <div class="words">
      <p class="eyebrow">"Laugarvatn, Iceland, 1894"</p>
      <h1>"The Way Grandmother Made It"</h1>
      <p class="prose">
        "Guðrún bakes her rye bread in the ground, where a hot spring warms the shore. Carry her "
        "recipe through six generations of moves and shortages, and see what comes back."
      </p>
      if screens.latest != :opening {
        <button class="onward" on.click={screens.visit(screens.latest)}>
          "Back to the family"
        </button>
      } else if @hour == :dusk {
        <button class="onward" on.click={bake_overnight()}>"Bury the pot"</button>
      } else {
        <p class="prose hours" role="status">
          if @hour == :night { "Twelve hours pass…" } else { "It's morning, and she digs it up." }
        </p>
      }
    </div>
  </section>
  if @hour == :morning { <FirstLoaf/> }
}

view FirstLoaf() {
  <section class="first-loaf" id="first-loaf" tabindex="-1" aria-label="The first loaf">
    <RecipeCard card={first_card()}/>
    <div class="panel stack">
      <h2>"The first loaf"</h2>
      <LoafPanel recipe={first_recipe}/>
      <p class="prose">
        "She writes it on a card, and nearly fills it. Each cook after her will have room for one "
        "thing: " <strong>"a change, or the reason for it."</strong>
      </p>
      <button class="primary onward" on.click={screens.visit(:kitchen(:sigga))}>
        "Hand the card to Sigga"
      </button>
    </div>
  </section>
}
