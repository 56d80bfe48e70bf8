// Counts the cousins' voices, and puts the ways that win together as the fifth loaf.
import ../card { Note }
import ../recipe { Part, Parts, Recipe, Way, parts_from }
import ../turn { Turn }
import ./voices { Voice, voice_of, vouching_notes }

// A way that's spoken for, with its voices and the notes that vouch for it.
pub data Side { way: Way, voices: List<Voice>, notes: List<Note> }

// Sides come in the order of their first voices, since Guðrún's way would always lead the table's.
pub fn sides(guests: [Turn], part: Part) -> List<Side> {
  voices = guests.filter_map(guest => voice_of(guest, part))
  Set.of(voices.map(voice => voice.step.way)).map(way => Side {
    way,
    voices: voices.filter(voice => voice.step.way == way),
    notes: notes_for(guests, way),
  })
}

// A note that was copied onto several cards is only given once.
fn notes_for(guests: [Turn], way: Way) -> List<Note> {
  holders = guests.filter(guest => guest.card.lines.get(way.part).way == way)
  Set.of(holders.flat_map(guest => vouching_notes(guest.card, way.part))).into_list()
}

// The sides that can win.
pub fn contenders(guests: [Turn], part: Part) -> List<Side> {
  all = sides(guests, part)
  vouched = all.filter(side => not side.notes.is_empty())
  if vouched.is_empty() { all } else { vouched }
}

// The side that wins, or else those that are tied.
pub fn leaders(guests: [Turn], part: Part) -> List<Side> {
  running = contenders(guests, part)
  running.filter(side => running.all(rival => rival.voices.size <= side.voices.size))
}

// The way that the player last chose for each part, which may no longer be among the tied.
pub type TieBreaks = Parts<Way?>

// Returns none until a tie is broken.
pub fn winner(guests: [Turn], part: Part, chosen: Way?) -> Side? {
  leading = leaders(guests, part)
  leading.first_where(side => leading.size == 1 or side.way == chosen)
}

// Returns none until every part is settled.
pub fn fifth_recipe(guests: [Turn], breaks: TieBreaks) -> Recipe? {
  won = parts_from(part => winner(guests, part, breaks.get(part))?.way)
  if Part.all.any(part => won.get(part) is none) { return none }
  parts_from(part => won.get(part) else panic("every part is settled"))
}
