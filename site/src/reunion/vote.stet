// Counts the cousins' voices, and puts the ways that win together as the fifth loaf.
import ../card { Note, Step }
import ../cooks { Cook }
import ../family { Family }
import ../recipe { Part, Parts, Recipe, Way, first_recipe, parts_from }
import ../turn { Turn }
import ./habits { a_habit_is_outnumbered }
import ./voices {
  Voice, somebody_speaks, speaks_for, voice_of, vouches, vouching_notes, who_speaks,
}

// A way that's spoken for, with its voices and the notes that vouch for it.
pub data Side { way: Way, voices: List<Voice>, notes: List<Note> }

// The steps that a side's voices have its way from, each once and the earliest first.
pub fn Side.sources(self) -> List<Step> {
  claim every step: Step { result.has(step) == @voices.any(voice => voice.step == step) }
  claim every later in 0..result.size {
    every earlier in 0..later {
      result[earlier] != result[later] and result[earlier].by.year <= result[later].by.year
    }
  }

  Set.of(@voices.map(voice => voice.step)).into_list().sorted_by(step => step.by.year)
}

spec fn voices_for(guests: [Turn], way: Way) -> Int {
  guests.count(guest => speaks_for(guest, way))
}

spec fn is_vouched(guests: [Turn], way: Way) -> Bool {
  any guest in guests {
    any note in guest.card.notes { vouches(guest.card, note, way) }
  }
}

spec fn can_win(guests: [Turn], way: Way) -> Bool {
  voices_for(guests, way) > 0
    and (is_vouched(guests, way)
      or every rival: Way { rival.part != way.part or not is_vouched(guests, rival) })
}

// Whether a way wins, or is among the tied. Only voices and notes come into it, so it makes no
// difference whose way it is.
spec fn leads(guests: [Turn], way: Way) -> Bool {
  can_win(guests, way) and every rival: Way {
    if rival.part == way.part and can_win(guests, rival) {
      voices_for(guests, rival) <= voices_for(guests, way)
    }
  }
}

spec fn wins(guests: [Turn], way: Way, chosen: Way?) -> Bool {
  leads(guests, way)
    and (chosen == way or every rival: Way {
      rival.part != way.part or rival == way or not leads(guests, rival)
    })
}

spec fn are_distinct(found: [Side]) -> Bool {
  every later in 0..found.size {
    every earlier in 0..later { found[earlier].way != found[later].way }
  }
}

// Whether these sides are for different ways, and each has its true number of voices.
spec fn is_tally(guests: [Turn], found: [Side]) -> Bool {
  are_distinct(found) and every side in found { side.voices.size == voices_for(guests, side.way) }
}

// Sides come in the order of their first voices. In the order of `Way`, Guðrún's would always lead.
pub fn sides(guests: [Turn], part: Part) -> List<Side> {
  claim every way: Way {
    result.any(side => side.way == way) == (way.part == part and voices_for(guests, way) > 0)
  }

  claim is_tally(guests, result)
  claim every side in result { side.notes.is_empty() != is_vouched(guests, side.way) }

  spoken_ways(guests, part).map(way => side_for(guests, way))
}

fn spoken_ways(guests: [Turn], part: Part) -> List<Way> {
  claim every way: Way {
    result.has(way) == (way.part == part and guests.any(guest => speaks_for(guest, way)))
  }

  claim every later in 0..result.size {
    every earlier in 0..later { result[earlier] != result[later] }
  }

  Set.of(guests.filter_map(guest => voice_of(guest, part)?.step.way)).into_list()
}

pub fn side_for(guests: [Turn], way: Way) -> Side {
  claim result.way == way and result.voices.size == voices_for(guests, way)
  claim result.notes.is_empty() != is_vouched(guests, way)

  // Its voices are those of the cousins who speak for it, in their order.
  claim result.voices.map(voice => voice.cook)
    == guests.filter(guest => speaks_for(guest, way)).map(guest => guest.cook)
  claim every voice in result.voices {
    voice.step.way == way and guests.any(guest => voice_of(guest, way.part) == voice)
  }

  var voices = List<Voice>()
  for done, guest in guests {
    invariant voices.size == voices_for(guests[..done], way)
    invariant voices.map(voice => voice.cook)
      == guests[..done].filter(earlier => speaks_for(earlier, way)).map(earlier => earlier.cook)
    invariant every voice in voices {
      voice.step.way == way and guests.any(speaker => voice_of(speaker, way.part) == voice)
    }

    if voice_of(guest, way.part) is some(voice) and voice.step.way == way { voices.push(voice) }
  }

  Side { way, voices, notes: notes_for(guests, way) }
}

// A note that was copied onto several cards is only given once.
fn notes_for(guests: [Turn], way: Way) -> List<Note> {
  claim every note: Note {
    result.has(note) == guests.any(guest => vouches(guest.card, note, way))
  }

  claim result.is_empty() != is_vouched(guests, way)

  var notes = List<Note>()
  for done, guest in guests {
    invariant every note: Note {
      notes.has(note) == guests[..done].any(earlier => vouches(earlier.card, note, way))
    }

    if guest.card.lines.get(way.part).way != way { continue }
    notes += vouching_notes(guest.card, way.part).filter(note => not notes.has(note))
  }

  if not notes.is_empty() {
    prove notes.has(notes[0])
  }

  notes
}

// The sides that can win.
pub fn contenders(guests: [Turn], part: Part) -> List<Side> {
  claim every way: Way {
    result.any(side => side.way == way) == (way.part == part and can_win(guests, way))
  }

  claim is_tally(guests, result)

  has_notes = Way.all.any(way => way.part == part and not notes_for(guests, way).is_empty())
  prove has_notes == any way: Way { way.part == part and is_vouched(guests, way) }
  all = sides(guests, part)
  able = all.filter(side => not has_notes or not side.notes.is_empty())
  prove are_distinct(all) and are_distinct(able)
  able
}

// The side that wins, or else those that are tied.
pub fn leaders(guests: [Turn], part: Part) -> List<Side> {
  claim every way: Way {
    result.any(side => side.way == way) == (way.part == part and leads(guests, way))
  }

  claim is_tally(guests, result)

  running = contenders(guests, part)
  running.filter(side => running.all(rival => rival.voices.size <= side.voices.size))
}

// The way that the player last chose for each part, which may no longer be among the tied.
pub type TieBreaks = Parts<Way?>

// Returns none until a tie is broken.
pub fn winner(guests: [Turn], part: Part, chosen: Way?) -> Side? {
  claim every way: Way {
    (result?.way == way) == (way.part == part and wins(guests, way, chosen))
  }

  leading = leaders(guests, part)
  if leading.size > 1 {
    prove leads(guests, leading[0].way) and leads(guests, leading[1].way)
    prove leading[0].way.part == part and leading[1].way.part == part
    prove leading[0].way != leading[1].way
  }

  leading.first_where(side => leading.size == 1 or side.way == chosen)
}

// Returns none until every part is settled.
pub fn fifth_recipe(guests: [Turn], breaks: TieBreaks) -> Recipe? {
  claim (result is not none) == every part: Part {
    any way: Way { way.part == part and wins(guests, way, breaks.get(part)) }
  }

  claim if result is some(recipe) {
    every part: Part { wins(guests, recipe.get(part), breaks.get(part)) }
  }

  won = parts_from(part => winner(guests, part, breaks.get(part))?.way)
  if Part.all.any(part => won.get(part) is none) { return none }
  parts_from(part => won.get(part) else panic("every part is settled"))
}

// Each step of the fifth loaf is one that a cousin spoke for, and that came down to them. So a way
// that's on none of their cards and in none of their memories stays lost.
pub proof fn nothing_comes_from_nowhere(guests: [Turn], breaks: TieBreaks, part: Part) {
  claim if fifth_recipe(guests, breaks)?.get(part) is some(way) {
    any guest in guests {
      speaks_for(guest, way)
        and (guest.knew.card.lines.get(part).way == way or guest.knew.memory.get(part)?.way == way)
    }
  }

  if fifth_recipe(guests, breaks)?.get(part) is some(way) {
    prove way.part == part and voices_for(guests, way) > 0
    prove every guest in guests {
      if speaks_for(guest, way) {
        guest.knew.card.lines.get(part).way == way or guest.knew.memory.get(part)?.way == way
      }
    }
  }
}

// A way that no note vouches for never beats one that a note does, whatever the player chooses.
pub proof fn a_note_is_never_outvoted(guests: [Turn], breaks: TieBreaks, way: Way) {
  claim if is_vouched(guests, way) and fifth_recipe(guests, breaks) is some(recipe) {
    is_vouched(guests, recipe.get(way.part))
  }
}

// However the family has played, each part has a winner or a tie to break.
pub proof fn no_part_is_left_open(family: Family, guests: [Turn], part: Part) {
  require every guest in guests { family.turns.get(guest.cook) == guest }
  require guests.any(guest => guest.cook == :wren) and guests.any(guest => guest.cook == :hana)

  claim not leaders(guests, part).is_empty()

  somebody_speaks(family, part)
  spec speaker = if family.turns[:wren].writing != :change(part) { Cook.wren } else { Cook.hana }
  spec turn = family.turns[speaker]
  spec line = turn.card.lines.get(part).way
  spec spoken = if speaks_for(turn, line) { line } else { turn.made.get(part).step.way }

  who_speaks(family, speaker, part)
  prove guests.has(turn) and spoken.part == part and speaks_for(turn, spoken)
  prove voices_for(guests, spoken) > 0
  prove every guest in guests {
    every note in guest.card.notes {
      every way: Way {
        if way.part == part and vouches(guest.card, note, way) { speaks_for(guest, way) }
      }
    }
  } by {
    who_speaks(family, guest.cook, part)
  }

  spec noted = Way.all.first_where(way => way.part == part and is_vouched(guests, way))
  spec able = noted else spoken
  prove able.part == part and voices_for(guests, able) > 0
  prove can_win(guests, able)

  spec running = contenders(guests, part)
  prove running.any(side => side.way == able)
  prove running.max_by(side => side.voices.size) is some(best)
    and best.way.part == part
    and leads(guests, best.way)
}

// Whether these are the four cousins' turns in this family.
pub spec fn is_reunion(family: Family, guests: [Turn]) -> Bool {
  guests.size == 4
    and family.turns.get(:mateo) == guests[0]
    and family.turns.get(:wren) == guests[1]
    and family.turns.get(:theo) == guests[2]
    and family.turns.get(:hana) == guests[3]
}

// However the family has played, a habit never wins. So each voice for a step of the fifth loaf is
// for a line on that cousin's own card.
pub proof fn a_habit_never_wins(
  family: Family,
  guests: [Turn],
  breaks: TieBreaks,
  guest: Turn,
  part: Part,
) {
  require is_reunion(family, guests) and guests.has(guest)
  require fifth_recipe(guests, breaks) is some(loaf) and speaks_for(guest, loaf.get(part))

  claim voice_of(guest, part)?.step == guest.card.lines.get(part)

  loaf = fifth_recipe(guests, breaks) else return
  if voice_of(guest, part)?.stance != :remembers { return }

  spec (habit, first) = (loaf.get(part), first_recipe.get(part))

  prove family.turns.get(guest.cook) == guest and guest.cook.generation == 6
  a_habit_is_outnumbered(family, guest.cook, part, :mateo)
  a_habit_is_outnumbered(family, guest.cook, part, :wren)
  a_habit_is_outnumbered(family, guest.cook, part, :theo)
  a_habit_is_outnumbered(family, guest.cook, part, :hana)
  prove habit != first and habit.part == part and first.part == part
  prove leads(guests, habit)
  prove not is_vouched(guests, habit)
  prove voices_for(guests, first) == 3
  prove every other in guests { not (speaks_for(other, first) and speaks_for(other, habit)) }
  prove voices_for(guests, habit) <= 1
  prove can_win(guests, first)
}
