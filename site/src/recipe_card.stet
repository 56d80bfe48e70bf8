// The card. Each change is a slip pasted over the old line, in the writing of its generation.
import ./card { Card }
import ./recipe { Part }
import ./story { margin_text }

pub view RecipeCard(card: Card) {
  <div class="recipe-card">
    <p class="title" lang="is">"Rúgbrauð"</p>
    <ol>
      for part in Part.all {
        step = card.lines.get(part)
        <li>
          <span class="line hand-{step.by.generation}" key={step}>{step.way.line}</span>
          for note in card.notes.filter(note => note.trouble.part == part) key note.by {
            <span class="note ink-{note.by.generation}">{margin_text(note)}</span>
          }
        </li>
      }
    </ol>
  </div>
}
