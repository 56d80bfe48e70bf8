// A card whose lines can be pressed, beside a panel that tells where the pressed line came from.
import ../card { Card }
import ../pictures/portrait { Portrait }
import ../recipe { Part }
import ../recipe_card { RecipeCard }
import ../turn { Turn }

pub view Tracing(card: Card, edit pressed: Part?, history: view(Part), is_clean: Bool = false) {
  // Until a line is pressed, the one with the longest story is shown.
  part = @pressed else card.oldest_change() else :flour

  <div class="tracing">
    <RecipeCard card={card} is_clean={is_clean} selected={part} on.select={@pressed = value}/>
    <div class="panel provenance" aria-live="polite">
      <p class="eyebrow">{card.lines.get(part).way.line}</p>
      history(part)
    </div>
  </div>
}

// A row of faces, names and years.
pub view Chain(hands: [Turn], label: Str) {
  <ol class="chain" aria-label={label}>
    for holder in hands key holder.cook {
      <li>
        <Portrait cook={holder.cook}/>{holder.cook.called}<small>"{holder.cook.year}"</small>
      </li>
    }
  </ol>
}
