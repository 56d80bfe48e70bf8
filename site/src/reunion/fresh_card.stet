// Writes the fifth loaf out as a card, and works out how each line came down to the cousins.
import ../card { Card, Step }
import ../cooks { Cook }
import ../family { Family, every_line_traces, every_step_has_its_cause, the_trace_is_true }
import ../recipe { Part, Recipe, Way, parts_from }
import ../turn { Turn }
import ./habits { a_habit_never_wins, is_reunion }
import ./voices { speaks_for, voice_of }
import ./vote { Side, TieBreaks, fifth_recipe, nothing_comes_from_nowhere, side_for }

spec fn is_earliest(side: Side, step: Step) -> Bool {
  side.voices.any(voice => voice.step == step)
    and every voice in side.voices { step.by.year <= voice.step.by.year }
}

// Returns none while there's no fifth loaf. A line that has several sources goes by the earliest.
pub fn fresh_card(guests: [Turn], breaks: TieBreaks) -> Card? {
  // The card is there just while the loaf is, and says just what went into it.
  claim (result is none) == (fifth_recipe(guests, breaks) is none)
  claim if result is some(card) and fifth_recipe(guests, breaks) is some(loaf) {
    card.notes.is_empty() and every part: Part { card.lines.get(part).way == loaf.get(part) }
  }

  claim if result is some(card) {
    every part: Part {
      is_earliest(side_for(guests, card.lines.get(part).way), card.lines.get(part))
    }
  }

  claim never panics

  recipe = try fifth_recipe(guests, breaks)
  prove every part: Part { guests.any(guest => speaks_for(guest, recipe.get(part))) } by {
    nothing_comes_from_nowhere(guests, breaks, part)
  }

  written_out(guests, recipe)
}

fn written_out(guests: [Turn], recipe: Recipe) -> Card {
  proved require every part: Part { guests.any(guest => speaks_for(guest, recipe.get(part))) }

  claim result.notes.is_empty()
  claim every part: Part {
    result.lines.get(part) == earliest_source(guests, recipe.get(part))
  }

  claim never panics

  Card { lines: parts_from(part => earliest_source(guests, recipe.get(part))), notes: [] }
}

fn earliest_source(guests: [Turn], way: Way) -> Step {
  proved require guests.any(guest => speaks_for(guest, way))

  claim result.way == way and is_earliest(side_for(guests, way), result)
  claim never panics

  side = side_for(guests, way)
  sources = side.sources()
  prove sources.has(side.voices[0].step) and sources.has(sources[0])
  sources[0]
}

// The hands that a line passed through, on its way to one of the cousins who spoke for it.
pub data TraceRow { cousin: Cook, hands: List<Turn> }

// A cousin who had the same words from another cook has no row.
pub fn trace_rows(family: Family, guests: [Turn], line: Step) -> List<TraceRow> {
  // There's a row for each cousin who spoke for the line and had it from its cook, in their order.
  claim result.map(row => row.cousin)
    == guests.filter(guest => voice_of(guest, line.way.part)?.step == line).map(guest => guest.cook)
  claim every row in result {
    row.hands == family.trace(row.cousin, line)
      and guests.any(
        guest => guest.cook == row.cousin and voice_of(guest, line.way.part)?.step == line
      )
  }

  guests
    .filter(guest => voice_of(guest, line.way.part)?.step == line)
    .map(guest => TraceRow { cousin: guest.cook, hands: family.trace(guest.cook, line) })
}

// A line traces to one person in one year. It has a row, and all of its rows begin with the cook
// that it's credited to.
pub proof fn a_line_has_one_author(family: Family, guests: [Turn], breaks: TieBreaks, part: Part) {
  require is_reunion(family, guests)

  claim if fresh_card(guests, breaks)?.lines.get(part) is some(line) {
    rows = trace_rows(family, guests, line)
    not rows.is_empty() and every row in rows { row.hands.first()?.cook == line.by }
  }

  line = fresh_card(guests, breaks)?.lines.get(part) else return
  prove guests.any(guest => voice_of(guest, line.way.part)?.step == line)
  prove every row in trace_rows(family, guests, line) { row.hands.first()?.cook == line.by } by {
    every_row_is_true(family, guests, breaks, part, line, row)
  }
}

// Nobody is said to have written a line that they didn't. Each row begins with the cook who wrote
// it, and runs from parent to child down to its cousin. Everyone in it left that line on their
// card.
pub proof fn every_row_is_true(
  family: Family,
  guests: [Turn],
  breaks: TieBreaks,
  part: Part,
  line: Step,
  row: TraceRow,
) {
  require is_reunion(family, guests) and fresh_card(guests, breaks)?.lines.get(part) == line
  require trace_rows(family, guests, line).has(row)

  claim row.hands.first()?.cook == line.by and row.hands.last()?.cook == row.cousin
  claim every i in 1..row.hands.size { row.hands[i].cook.parent == row.hands[i - 1].cook }
  claim every turn in row.hands { turn.card.lines.get(part) == line }
  claim if line.way.is_workaround() {
    family.turns.get(line.by)?.writing == :change(part)
  } else {
    line.by == :gudrun
  }

  spec cousin = row.cousin
  spec guest = family.turns[cousin]
  prove line.way.part == part and fifth_recipe(guests, breaks)?.get(part) == line.way
  prove guests.has(guest) and family.turns.has(cousin) and voice_of(guest, part)?.step == line
  a_habit_never_wins(family, guests, breaks, guest, part)
  prove line == guest.card.lines.get(part)
  prove row.hands == family.trace(cousin, line)
  every_line_traces(family, cousin, part)
  the_trace_is_true(family, cousin, part)
  if line.by != :gudrun { every_step_has_its_cause(family, line.by, part) }
}
