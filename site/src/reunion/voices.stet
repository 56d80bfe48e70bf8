// What each cousin speaks for, when the four of them pool what they know.
import ../card { Card, Note, Step }
import ../cooks { Cook }
import ../recipe { Part, Way }
import ../turn { Turn }

// A note stays in the margin when its line is covered, so it only vouches for an older line.
pub fn vouching_notes(card: Card, part: Part) -> List<Note> {
  line = card.lines.get(part)
  card.notes.filter(note => note.trouble.part == part and line.by.year < note.by.year)
}

// A cousin speaks for their card's line, for a habit, or for the line in place of a habit.
pub type Stance = reads | remembers | gives_up(habit: Way, note: Note)

pub data Voice { cook: Cook, step: Step, stance: Stance }

// Returns none if the cousin says nothing about this part.
pub fn voice_of(guest: Turn, part: Part) -> Voice? {
  if guest.writing == :change(part) { return none }
  (cook, line, made) = (guest.cook, guest.card.lines.get(part), guest.made.get(part))
  if made.source != :memory { return Voice { cook, step: line, stance: :reads } }
  match vouching_notes(guest.card, part).max_by(note => note.by.year) {
    some(note) => Voice { cook, step: line, stance: :gives_up(made.step.way, note) }
    none => Voice { cook, step: made.step, stance: :remembers }
  }
}
