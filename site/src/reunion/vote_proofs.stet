// The rules that vote.stet's claims hold the count to, and what follows from them. These are only
// proofs, and never run.
part of vote

pub spec fn voices_for(guests: [Turn], way: Way) -> Int {
  guests.count(guest => speaks_for(guest, way))
}

pub spec fn is_vouched(guests: [Turn], way: Way) -> Bool {
  any guest in guests {
    any note in guest.card.notes { vouches(guest.card, note, way) }
  }
}

pub spec fn can_win(guests: [Turn], way: Way) -> Bool {
  voices_for(guests, way) > 0
    and (is_vouched(guests, way)
      or every rival: Way { rival.part != way.part or not is_vouched(guests, rival) })
}

// Whether a way wins, or is among the tied. Only voices and notes come into it, so it makes no
// difference whose way it is.
pub spec fn leads(guests: [Turn], way: Way) -> Bool {
  can_win(guests, way) and every rival: Way {
    if rival.part == way.part and can_win(guests, rival) {
      voices_for(guests, rival) <= voices_for(guests, way)
    }
  }
}

spec fn wins(guests: [Turn], way: Way, chosen: Way?) -> Bool {
  leads(guests, way)
    and (chosen == way or every rival: Way {
      rival.part != way.part or rival == way or not leads(guests, rival)
    })
}

spec fn are_distinct(found: [Side]) -> Bool {
  every later in 0..found.size {
    every earlier in 0..later { found[earlier].way != found[later].way }
  }
}

// Whether these sides are for different ways, and each has its true number of voices.
spec fn is_tally(guests: [Turn], found: [Side]) -> Bool {
  are_distinct(found) and every side in found { side.voices.size == voices_for(guests, side.way) }
}

// Each step of the fifth loaf is one that a cousin spoke for, and that came down to them. So a way
// that's on none of their cards and in none of their memories stays lost.
pub proof fn nothing_comes_from_nowhere(guests: [Turn], breaks: TieBreaks, part: Part) {
  claim if fifth_recipe(guests, breaks)?.get(part) is some(way) {
    any guest in guests {
      speaks_for(guest, way)
        and (guest.knew.card.lines.get(part).way == way or guest.knew.memory.get(part)?.way == way)
    }
  }

  if fifth_recipe(guests, breaks)?.get(part) is some(way) {
    prove way.part == part and voices_for(guests, way) > 0
    prove every guest in guests {
      if speaks_for(guest, way) {
        guest.knew.card.lines.get(part).way == way or guest.knew.memory.get(part)?.way == way
      }
    }
  }
}

// A way that no note vouches for never beats one that a note does, whatever the player chooses.
pub proof fn a_note_is_never_outvoted(guests: [Turn], breaks: TieBreaks, way: Way) {
  claim if is_vouched(guests, way) and fifth_recipe(guests, breaks) is some(recipe) {
    is_vouched(guests, recipe.get(way.part))
  }
}

// However the family has played, each part has a winner or a tie to break.
pub proof fn no_part_is_left_open(family: Family, guests: [Turn], part: Part) {
  require every guest in guests { family.turns.get(guest.cook) == guest }
  require guests.any(guest => guest.cook == :wren) and guests.any(guest => guest.cook == :hana)

  claim not leaders(guests, part).is_empty()

  somebody_speaks(family, part)
  spec speaker = if family.turns[:wren].writing != :change(part) { Cook.wren } else { Cook.hana }
  spec turn = family.turns[speaker]
  spec line = turn.card.lines.get(part).way
  spec spoken = if speaks_for(turn, line) { line } else { turn.made.get(part).step.way }

  who_speaks(family, speaker, part)
  prove guests.has(turn) and spoken.part == part and speaks_for(turn, spoken)
  prove voices_for(guests, spoken) > 0
  prove every guest in guests {
    every note in guest.card.notes {
      every way: Way {
        if way.part == part and vouches(guest.card, note, way) { speaks_for(guest, way) }
      }
    }
  } by {
    who_speaks(family, guest.cook, part)
  }

  spec noted = Way.all.first_where(way => way.part == part and is_vouched(guests, way))
  spec able = noted else spoken
  prove able.part == part and voices_for(guests, able) > 0
  prove can_win(guests, able)

  spec running = contenders(guests, part)
  prove running.any(side => side.way == able)
  prove running.max_by(side => side.voices.size) is some(best)
    and best.way.part == part
    and leads(guests, best.way)
}
