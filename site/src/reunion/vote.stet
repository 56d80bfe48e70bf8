// Counts the cousins' voices, and puts the ways that win together as the fifth loaf.
import ../card { Note, Step }
import ../cooks { Cook }
import ../family { Family }
import ../recipe { Part, Parts, Recipe, Way, parts_from }
import ../turn { Turn }
import ./voices {
  Voice, somebody_speaks, speaks_for, voice_of, vouches, vouching_notes, who_speaks,
}

part vote_proofs

// A way that's spoken for, with its voices and the notes that vouch for it.
pub data Side { way: Way, voices: List<Voice>, notes: List<Note> }

// The steps that a side's voices have its way from, each once and the earliest first.
pub fn Side.sources(self) -> List<Step> {
  claim every step: Step { result.has(step) == @voices.any(voice => voice.step == step) }
  claim every later in 0..result.size {
    every earlier in 0..later {
      result[earlier] != result[later] and result[earlier].by.year <= result[later].by.year
    }
  }

  Set.of(@voices.map(voice => voice.step)).into_list().sorted_by(step => step.by.year)
}

// Sides come in the order of their first voices. In the order of `Way`, Guðrún's would always lead.
pub fn sides(guests: [Turn], part: Part) -> List<Side> {
  claim every way: Way {
    result.any(side => side.way == way) == (way.part == part and voices_for(guests, way) > 0)
  }

  claim is_tally(guests, result)
  claim every side in result { side.notes.is_empty() != is_vouched(guests, side.way) }

  spoken_ways(guests, part).map(way => side_for(guests, way))
}

fn spoken_ways(guests: [Turn], part: Part) -> List<Way> {
  claim every way: Way {
    result.has(way) == (way.part == part and guests.any(guest => speaks_for(guest, way)))
  }

  claim every later in 0..result.size {
    every earlier in 0..later { result[earlier] != result[later] }
  }

  Set.of(guests.filter_map(guest => voice_of(guest, part)?.step.way)).into_list()
}

pub fn side_for(guests: [Turn], way: Way) -> Side {
  claim result.way == way and result.voices.size == voices_for(guests, way)
  claim result.notes.is_empty() != is_vouched(guests, way)

  // Its voices are those of the cousins who speak for it, in their order.
  claim result.voices.map(voice => voice.cook)
    == guests.filter(guest => speaks_for(guest, way)).map(guest => guest.cook)
  claim every voice in result.voices {
    voice.step.way == way and guests.any(guest => voice_of(guest, way.part) == voice)
  }

  var voices = List<Voice>()
  for done, guest in guests {
    invariant voices.size == voices_for(guests[..done], way)
    invariant voices.map(voice => voice.cook)
      == guests[..done].filter(earlier => speaks_for(earlier, way)).map(earlier => earlier.cook)
    invariant every voice in voices {
      voice.step.way == way and guests.any(speaker => voice_of(speaker, way.part) == voice)
    }

    if voice_of(guest, way.part) is some(voice) and voice.step.way == way { voices.push(voice) }
  }

  Side { way, voices, notes: notes_for(guests, way) }
}

// A note that was copied onto several cards is only given once.
fn notes_for(guests: [Turn], way: Way) -> List<Note> {
  claim every note: Note {
    result.has(note) == guests.any(guest => vouches(guest.card, note, way))
  }

  claim result.is_empty() != is_vouched(guests, way)

  var notes = List<Note>()
  for done, guest in guests {
    invariant every note: Note {
      notes.has(note) == guests[..done].any(earlier => vouches(earlier.card, note, way))
    }

    if guest.card.lines.get(way.part).way != way { continue }
    notes += vouching_notes(guest.card, way.part).filter(note => not notes.has(note))
  }

  if not notes.is_empty() {
    prove notes.has(notes[0])
  }

  notes
}

// The sides that can win.
pub fn contenders(guests: [Turn], part: Part) -> List<Side> {
  claim every way: Way {
    result.any(side => side.way == way) == (way.part == part and can_win(guests, way))
  }

  claim is_tally(guests, result)

  has_notes = has_vouching_note(guests, part)
  all = sides(guests, part)
  able = all.filter(side => not has_notes or not side.notes.is_empty())
  prove are_distinct(all) and are_distinct(able)
  able
}

// This asks the cards and not the sides, since a way only has a side if someone speaks for it. In a
// real family someone always does (`who_speaks`), but the count's claims hold for any turns at all.
fn has_vouching_note(guests: [Turn], part: Part) -> Bool {
  claim result == any way: Way { way.part == part and is_vouched(guests, way) }

  noted =
    guests.first_where(guest => not vouching_notes(guest.card, part).is_empty()) else return false
  prove vouches(noted.card, vouching_notes(noted.card, part)[0], noted.card.lines.get(part).way)
  true
}

// The side that wins, or else those that are tied.
pub fn leaders(guests: [Turn], part: Part) -> List<Side> {
  claim every way: Way {
    result.any(side => side.way == way) == (way.part == part and leads(guests, way))
  }

  claim is_tally(guests, result)

  running = contenders(guests, part)
  running.filter(side => running.all(rival => rival.voices.size <= side.voices.size))
}

// The way that the player last chose for each part, which may no longer be among the tied.
pub type TieBreaks = Parts<Way?>

// Returns none until a tie is broken.
pub fn winner(guests: [Turn], part: Part, chosen: Way?) -> Side? {
  claim every way: Way {
    (result?.way == way) == (way.part == part and wins(guests, way, chosen))
  }

  leading = leaders(guests, part)
  if leading.size > 1 {
    prove leads(guests, leading[0].way) and leads(guests, leading[1].way)
    prove leading[0].way.part == part and leading[1].way.part == part
    prove leading[0].way != leading[1].way
  }

  leading.first_where(side => leading.size == 1 or side.way == chosen)
}

// Returns none until every part is settled.
pub fn fifth_recipe(guests: [Turn], breaks: TieBreaks) -> Recipe? {
  claim (result is not none) == every part: Part {
    any way: Way { way.part == part and wins(guests, way, breaks.get(part)) }
  }

  claim if result is some(recipe) {
    every part: Part { wins(guests, recipe.get(part), breaks.get(part)) }
  }

  won = parts_from(part => winner(guests, part, breaks.get(part))?.way)
  if Part.all.any(part => won.get(part) is none) { return none }
  parts_from(part => won.get(part) else panic("every part is settled"))
}
