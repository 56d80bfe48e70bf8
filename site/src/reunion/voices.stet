// What each cousin speaks for, when the four of them pool what they know.
import ../card { Card, Note, Step }
import ../cooks { Cook, ancestry_runs_through_the_parent }
import ../family { Family, every_line_traces, every_note_traces }
import ../recipe { Part, Way }
import ../turn { Turn }

// A note stays in the margin when its line is covered, so it only vouches for an older line.
pub spec fn vouches(card: Card, note: Note, way: Way) -> Bool {
  line = card.lines.get(note.trouble.part)
  card.notes.has(note) and line.way == way and line.by.year < note.by.year
}

// Whether anyone from a note's author down to this cook has changed the line that it's beside.
spec fn is_covered_since(family: Family, cook: Cook, note: Note) -> Bool {
  any heir: Cook {
    cook.comes_from(heir)
      and heir.comes_from(note.by)
      and family.turns.get(heir)?.writing == :change(note.trouble.part)
  }
}

// Going by the years comes to the same as asking whether anyone has changed that line since, and
// the way that's vouched for is the one that the note was written beside.
pub proof fn a_note_vouches_until_covered(family: Family, cook: Cook, note: Note, way: Way) {
  require family.turns.has(cook) and family.turns[cook].card.notes.has(note)

  spec part = note.trouble.part
  spec is_covered = is_covered_since(family, cook, note)

  claim vouches(family.turns[cook].card, note, way)
    == (not is_covered and family.turns.get(note.by)?.card.lines.get(part).way == way)

  decreases cook.generation

  spec line = family.turns[cook].card.lines.get(part)

  every_note_traces(family, cook, note)
  parent = cook.parent else return
  every_line_traces(family, parent, part)
  if cook == note.by {
    prove family.turns[cook].writing == :reason(part)
    prove line == family.turns[parent].card.lines.get(part) and line.by.year < cook.year
  } else {
    only_a_change_covers(family.turns[cook], part)
    prove family.turns[cook].cook == cook
      and family.turns[cook].knew.card == family.turns[parent].card
    a_note_vouches_until_covered(family, parent, note, way)

    // Only this cook can have covered the line since it was on their parent's card.
    ancestry_runs_through_the_parent(cook, parent)
  }
}

proof fn only_a_change_covers(turn: Turn, part: Part) {
  spec line = turn.card.lines.get(part)

  claim if turn.writing == :change(part) {
    line.by == turn.cook
  } else {
    line == turn.knew.card.lines.get(part)
  }
}

pub fn vouching_notes(card: Card, part: Part) -> List<Note> {
  claim every note: Note {
    result.has(note) == vouches(card, note, card.lines.get(part).way)
  }

  line = card.lines.get(part)
  card.notes.filter(note => note.trouble.part == part and line.by.year < note.by.year)
}

// A cousin speaks for their card's line, for a habit, or for the line in place of a habit.
pub type Stance = reads | remembers | gives_up(habit: Way, note: Note)

pub data Voice { cook: Cook, step: Step, stance: Stance }

// Whether a cousin baked a part as they remember it, and not as their card had it.
spec fn has_habit(guest: Turn, part: Part) -> Bool {
  step = guest.made.get(part).step
  guest.knew.memory.get(part) == step and guest.knew.card.lines.get(part).way != step.way
}

pub spec fn speaks_for(guest: Turn, way: Way) -> Bool {
  line = guest.card.lines.get(way.part)
  is_noted = guest.card.notes.any(note => vouches(guest.card, note, line.way))
  if has_habit(guest, way.part) and not is_noted {
    guest.made.get(way.part).step.way == way
  } else {
    line.way == way and line == guest.knew.card.lines.get(way.part)
  }
}

// Returns none if the cousin says nothing about this part.
pub fn voice_of(guest: Turn, part: Part) -> Voice? {
  spec written = guest.card.lines.get(part)
  spec habit = guest.made.get(part).step

  claim every way: Way {
    (result?.step.way == way) == (way.part == part and speaks_for(guest, way))
  }

  claim if result is some(voice) {
    voice.cook == guest.cook and match voice.stance {
      :reads => voice.step == written and not has_habit(guest, part)
      :remembers => voice.step == habit and has_habit(guest, part)
      :gives_up(way, quoted) => voice.step == written
        and has_habit(guest, part)
        and way == habit.way
        and vouches(guest.card, quoted, written.way)
        and every note: Note {
          if vouches(guest.card, note, written.way) { note.by.year <= quoted.by.year }
        }
    }
  }

  if guest.writing == :change(part) { return none }
  (cook, line, made) = (guest.cook, guest.card.lines.get(part), guest.made.get(part))
  if made.source != :memory { return Voice { cook, step: line, stance: :reads } }
  match vouching_notes(guest.card, part).max_by(note => note.by.year) {
    some(note) => Voice { cook, step: line, stance: :gives_up(made.step.way, note) }
    none => Voice { cook, step: made.step, stance: :remembers }
  }
}

// A cousin speaks for some way unless they covered the line, and always for one that their card
// has a note for.
pub proof fn who_speaks(family: Family, cook: Cook, part: Part) {
  require family.turns.has(cook)

  spec guest = family.turns[cook]
  spec line = guest.card.lines.get(part)

  claim if guest.writing != :change(part) {
    speaks_for(guest, line.way) or speaks_for(guest, guest.made.get(part).step.way)
  }

  claim every note in guest.card.notes {
    if vouches(guest.card, note, line.way) { speaks_for(guest, line.way) }
  }

  only_a_change_covers(guest, part)
  prove every note in guest.card.notes { note.by.year <= cook.year } by {
    every_note_traces(family, cook, note)
  }
}

// Hana has no trouble but the heat, and Wren always remembers a heat that works.
pub proof fn somebody_speaks(family: Family, part: Part) {
  require family.turns.has(:wren) and family.turns.has(:hana)

  claim family.turns[:wren].writing != :change(part) or family.turns[:hana].writing != :change(part)

  prove family.turns.has(:kristin)
  prove family.turns[:kristin].made.get(:heat).step.way != :ground
  prove family.turns[:wren].knew.memory.get(:heat) == family.turns[:kristin].made.get(:heat).step
}
