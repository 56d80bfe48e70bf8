// The cousins go through the recipe part by part, and bake what they agree on.
import ../loaf_panel { LoafPanel }
import ../option { Option }
import ../recipe { Part, Way }
import ../story { margin_text }
import ../turn { Turn }
import ../words { capitalized }
import ./balloon { Balloon, Faces }
import ./pooling { concession, origins, outcome, plea, standing }
import ./vote { Side, TieBreaks, fifth_recipe, leaders, sides, winner }

pub view FifthLoaf(guests: [Turn], edit breaks: TieBreaks) {
  <ol class="pooling">
    for part in Part.all {
      <Round
        guests={guests}
        part={part}
        chosen={@breaks.get(part)}
        on.choose={@breaks.get(part) = value}
      />
    }
  </ol>
  <div class="panel" id="fifth-loaf" aria-live="polite">
    if fifth_recipe(guests, @breaks) is some(recipe) {
      <LoafPanel recipe={recipe}/>
    } else {
      <p class="prose unbaked">"They can't bake until you break the tie."</p>
    }
  </div>
}

view Round(guests: [Turn], part: Part, chosen: Way?, on.choose: Way) {
  live spoken = sides(guests, part)
  live leading = leaders(guests, part)
  live remarked = standing(guests, part)

  <li id="pooling-{part.name}">
    <h3>{part.title}</h3>
    <div class="round">
      for i, side in @spoken key side.way {
        for voice in side.voices key voice.cook {
          words = concession(voice) else continue
          <Balloon speakers={[voice.cook]} is_reply={i % 2 == 1}><span>{words}</span></Balloon>
        }
        if @spoken.size > 1 {
          <Balloon speakers={side.voices.map(voice => voice.cook)} is_reply={i % 2 == 1}>
            <span>{plea(side)}</span><Margin side={side}/>
          </Balloon>
        }
      }
      if not @remarked.is_empty() { <p class="standing">{@remarked}</p> }
      if @leading.size > 1 {
        <fieldset class="panel question">
          <legend>"They look to you to settle the {part.title.lower_ascii()}."</legend>
          <div class="options">
            for side in @leading key side.way {
              <Option
                group="tie-{part.name}"
                label={capitalized(side.way.label)}
                is_chosen={chosen == side.way}
                on.choose={on.choose(side.way)}
              />
            }
          </div>
        </fieldset>
      }
      if winner(guests, part, chosen) is some(won) {
        <Settlement guests={guests} won={won} is_unopposed={@spoken.size == 1}/>
      }
    </div>
  </li>
}

// A side that nobody opposes has no balloon, so its faces and notes go here.
view Settlement(guests: [Turn], won: Side, is_unopposed: Bool) {
  <div class="settlement">
    if is_unopposed { <Faces cooks={won.voices.map(voice => voice.cook)}/> }
    <p>
      <span class="outcome">{outcome(guests, won)}</span>
      if is_unopposed { <Margin side={won}/> }
    </p>
  </div>
  if origins(won) is some(aside) { <p class="aside">{aside}</p> }
}

view Margin(side: Side) {
  if side.notes.is_empty() { return }

  <small class="margin">
    "In the margin:"
    for note in side.notes key note.by { " " <q>{margin_text(note)}</q> }
  </small>
}
