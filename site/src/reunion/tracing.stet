// A card whose lines can be pressed, beside a panel that tells where the pressed line came from.
import page
import ../card { Card }
import ../pictures/portrait { Portrait }
import ../recipe { Part }
import ../recipe_card { RecipeCard }
import ../turn { Turn }
import ./scrolling { Span, scroll_distance }

// `trace_of` draws one <h3>, which is the sentence that says who wrote the line.
pub view Tracing(
  id: HtmlName,
  card: Card,
  edit pressed: Part?,
  trace_of: view(Part),
  is_fresh: Bool = false,
) {
  var least_height = 0.0

  action press(line: Part) {
    restart if running

    here = page.id_selector(id)
    (_, screen) = Window.size()

    // Near its end, the page would jump if a shorter trace left too little to fill the screen.
    room_below = box_of("html").y + box_of("html").height - F64(screen)
    @least_height = max(0.0, box_of(here).height - room_below)
    @pressed = line

    await next_draw()
    distance = scroll_distance(span_of("{here} [aria-pressed=true]"), span_of("{here} h3"), screen)
    if distance != 0 { Window.scroll("html", 0, distance - span_of("html").top) }
  }

  // Until a line is pressed, the one with the longest story is shown.
  part = @pressed else card.oldest_change() else :flour

  <div class="tracing" id={id} style.min-height="{@least_height}px">
    <RecipeCard card={card} is_fresh={is_fresh} selected={part} on.select={press(value)}/>
    <div class="panel trace" aria-live="polite">
      <p class="eyebrow">{card.lines.get(part).way.line}</p>
      trace_of(part)
    </div>
  </div>
}

fn box_of(selector: Str) -> page.Rect {
  page.rect(selector) else panic("only what's drawn is measured")
}

fn span_of(selector: Str) -> Span {
  box = box_of(selector)
  Span { top: box.y.floor().to_int_clamped(), bottom: (box.y + box.height).ceil().to_int_clamped() }
}

// One row of a trace, as faces, names and years.
pub view Row(hands: [Turn], label: Str) {
  <ol class="trace-row" aria-label={label}>
    for holder in hands key holder.cook {
      <li>
        <Portrait cook={holder.cook}/>{holder.cook.called}<small>"{holder.cook.year}"</small>
      </li>
    }
  </ol>
}
