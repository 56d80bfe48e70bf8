// One cook's turn, with what they know on one side and what they do on the other.
import ./card { Knowledge }
import ./cooks { Cook }
import ./draft { Draft }
import ./game
import ./loaf_panel { LoafPanel }
import ./pictures/portrait { Portrait }
import ./pictures/postcard { Postcard }
import ./questions { Questions }
import ./recipe { Part }
import ./recipe_card { RecipeCard }
import ./saving
import ./story { aside_on_loaf, childhood, introduction }
import ./writing { Legacy, WritingQuestion }

pub view Kitchen(cook: Cook, knew: Knowledge) {
  var draft = Draft(cook, knew, saving.family.turns.get(cook))
  live turn = @draft.turn()
  live progress = (@draft.made() is not none, @turn is not none)
  var progress_at_first = @progress

  // On a short screen, the loaf and then the button would otherwise appear below the fold.
  task keep_up {
    restart on @progress

    if @progress == @progress_at_first { return }
    await next_draw()
    Window.scroll_into_view(if @turn is none { "loaf" } else { "onward" })
  }

  <article class="kitchen">
    <header>
      <div class="keepsakes">
        <Postcard cook={cook}/><div class="locket"><Portrait cook={cook}/></div>
      </div>
      <div>
        <p class="eyebrow">"Generation {cook.generation} of 6"</p>
        <h1 tabindex="-1" autofocus>"{cook.called}, " <span>"{cook.place}, {cook.year}"</span></h1>
        <p class="prose">{introduction(cook)}</p>
      </div>
    </header>
    <aside aria-label="What {cook.called} knows">
      <h2 class="eyebrow">
        if @turn is none {
          "The card {cook.called} inherits"
        } else {
          "The card {cook.called} leaves"
        }
      </h2>
      <RecipeCard card={@turn?.card else knew.card}/>
      <Memory cook={cook} knew={knew}/>
    </aside>
    <div class="work">
      <Questions draft={edit @draft}/>
      if @draft.made() is some(made) and @draft.recipe() is some(recipe) {
        <section id="loaf" class="panel" aria-label="{cook.called}'s loaf" aria-live="polite">
          <LoafPanel recipe={recipe}/>
          if aside_on_loaf(cook, recipe) is some(aside) { <p class="aside">{aside}</p> }
        </section>
        <WritingQuestion draft={edit @draft} made={made}/>
      } else {
        <p class="waiting">"Choose, and {cook.called}'s loaf will come out here."</p>
      }
      if @turn is some(turn) {
        <footer id="onward">
          <Legacy turn={turn}/>
          <button class="primary onward" on.click={game.finish(turn)}>
            if cook.children().is_empty() { "Pack it for the reunion" } else { "Hand it down" }
          </button>
        </footer>
      }
    </div>
  </article>
}

view Memory(cook: Cook, knew: Knowledge) {
  <section class="memory">
    <h2 class="eyebrow">"As a child"</h2>
    <p>{childhood(cook)}</p>
    for part in Part.all {
      seen = knew.memory.get(part) else continue
      if seen.way != knew.card.lines.get(part).way {
        <p class="seen">
          "{part.title}: saw " <strong>{seen.way.label}</strong> ", which isn't on the card."
        </p>
      }
    }
  </section>
}
