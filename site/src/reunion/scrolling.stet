// Works out how far the page has to move to show who wrote a pressed line.

// Something's top and bottom edges, in pixels below the top of the screen.
pub data Span { top: Int, bottom: Int } where top <= bottom

// The gap that's left at the edge of the screen, if there's room for it.
const margin = 24

// Whether all of a span shows, once the page has scrolled down by this much.
spec fn shows(span: Span, distance: Int, screen: Int) -> Bool {
  distance <= span.top and span.bottom <= distance + screen
}

// How far to scroll down, on a screen that's this high.
pub fn scroll_distance(line: Span, sentence: Span, screen: Int) -> Int {
  // The sentence shows if it can, and the page only moves if it didn't already.
  claim if sentence.bottom - sentence.top <= screen { shows(sentence, result, screen) }
  claim if shows(sentence, 0, screen) { result == 0 }

  // A move leaves the line showing too, if any move could.
  claim every other: Int {
    if result != 0 and shows(line, other, screen) and shows(sentence, other, screen) {
      shows(line, result, screen)
    }
  }

  if 0 <= sentence.top and sentence.bottom <= screen { return 0 }
  both = Span { top: min(line.top, sentence.top), bottom: max(line.bottom, sentence.bottom) }
  wanted = if both.bottom - both.top <= screen { both } else { sentence }
  gap = min(margin, (screen - (wanted.bottom - wanted.top)) / 2)
  if wanted.top < 0 { wanted.top - gap } else { wanted.bottom + gap - screen }
}
