// The card. Each change is a slip pasted over the old line, in the writing of its generation.
import ./card { Card, Step }
import ./recipe { Part }
import ./story { margin_text }

// If a line is `selected`, then all of them can be pressed. The fresh card is all in one hand.
pub view RecipeCard(card: Card, is_fresh: Bool = false, selected: Part? = none, on.select: Part) {
  <div class="recipe-card" class.fresh={is_fresh}>
    <p class="title" lang="is">"Rúgbrauð"</p>
    <ol>
      for part in Part.all {
        step = card.lines.get(part)
        <li>
          if selected is none {
            <Line step={step} is_fresh={is_fresh}/>
          } else {
            <button class="plain" aria-pressed={selected == part} on.click={on.select(part)}>
              <Line step={step} is_fresh={is_fresh}/>
            </button>
          }
          for note in card.notes.filter(note => note.trouble.part == part) key note.by {
            <span class="note ink-{note.by.generation}">{margin_text(note)}</span>
          }
        </li>
      }
    </ol>
  </div>
}

// The key makes a new slip of a new step, so that it's seen being pasted on.
view Line(step: Step, is_fresh: Bool) {
  if is_fresh {
    <span class="line">{step.way.line}</span>
  } else {
    <span class="line hand-{step.by.generation}" key={step}>{step.way.line}</span>
  }
}
