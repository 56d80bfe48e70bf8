// Why a habit never gets into the fifth loaf. It all leads up to `a_habit_never_wins`, at the end.
// These are only proofs, and never run.
import ../card { Note, first_card, is_fair }
import ../cooks { Cook, trouble_with }
import ../family { Family, every_habit_traces }
import ../recipe { Part, first_recipe }
import ../turn { Turn }
import ./voices { speaks_for, voice_of, vouches }
import ./vote { TieBreaks, can_win, fifth_recipe, is_vouched, leads, voices_for }

// A cook with no trouble in a part hands its line on, and bakes that or what they watched.
proof fn untroubled(family: Family, cook: Cook, parent: Cook, part: Part) {
  require family.turns.has(cook) and cook.parent == parent and trouble_with(cook, part) is none

  spec (mine, theirs) = (family.turns[cook], family.turns[parent])

  claim family.turns.has(parent) and mine.writing != :change(part)
  claim mine.card.lines.get(part) == theirs.card.lines.get(part)
  claim mine.made.get(part).step == theirs.card.lines.get(part)
    or (cook.watched.includes(part) and mine.made.get(part).step == theirs.made.get(part).step)

  prove is_fair(cook, mine.knew, part, mine.made.get(part))
}

// Every other workaround is either never watched, or ruled out by a cousin's own trouble.
proof fn only_three_habits_arrive(family: Family, cook: Cook, part: Part) {
  require family.turns.has(cook) and cook.generation == 6
  require family.turns[cook].made.get(part).source == :memory

  claim (cook, part) is (:theo, :extra) | (:wren, :liquid) | (:wren, :heat)

  spec habit = family.turns[cook].made.get(part).step

  prove is_fair(cook, family.turns[cook].knew, part, family.turns[cook].made.get(part))
  every_habit_traces(family, cook, part)
  prove is_fair(habit.by, family.turns[habit.by].knew, part, family.turns[habit.by].made.get(part))
  prove trouble_with(habit.by, part) is some(trouble) and trouble.ideas.has(habit.way)
  prove cook.can_use(habit.way) and cook.watched.includes(part)
  if habit.by == cook { return }
  parent = cook.parent else return
  prove parent.comes_from(habit.by) and cook.comes_from(parent)
  if habit.by == parent { return }
  prove parent.watched.includes(part)
  grandparent = parent.parent else return
  prove grandparent.comes_from(habit.by) and cook.comes_from(grandparent)
  if habit.by == grandparent { return }
  elder = grandparent.parent else return
  prove elder.comes_from(habit.by) and cook.comes_from(elder)
  if habit.by == elder { return }
  prove elder.watched.includes(part)
  prove habit.by == :sigga
}

// If the hot ground is still on Wren's card, then so is Helga's note about it.
proof fn wren_has_a_note_on_the_heat(family: Family) {
  require family.turns.has(:wren) and family.turns[:wren].made.get(:heat).source == :memory

  spec card = family.turns[:wren].card
  spec note = Note { trouble: :cold_ground, by: :helga }

  claim vouches(card, note, card.lines.get(:heat).way)

  prove family.turns.has(:kristin) and family.turns.has(:carol) and family.turns.has(:helga)
  prove family.turns.has(:sigga)
  untroubled(family, :sigga, :gudrun, :heat)
  spec (helga, carol, kristin, wren) =
    (family.turns[:helga], family.turns[:carol], family.turns[:kristin], family.turns[:wren])
  prove is_fair(:helga, helga.knew, :heat, helga.made.get(:heat))
  prove helga.made.get(:heat).source == :idea(:cold_ground)
  prove helga.writing == :change(:heat) or helga.writing == :reason(:heat)
  prove is_fair(:carol, carol.knew, :heat, carol.made.get(:heat))
  prove carol.knew.memory.get(:heat) == helga.made.get(:heat).step
  prove carol.card.lines.get(:heat) == helga.card.lines.get(:heat)
  prove is_fair(:kristin, kristin.knew, :heat, kristin.made.get(:heat))
  prove is_fair(:wren, wren.knew, :heat, wren.made.get(:heat))
  prove kristin.made.get(:heat).step.way != kristin.card.lines.get(:heat).way
  prove kristin.card.lines.get(:heat) == helga.card.lines.get(:heat)
  prove not Cook.kristin.can_use(kristin.knew.card.lines.get(:heat).way)
  prove helga.card.lines.get(:heat).way == :ground
  prove helga.made.get(:heat).step.way != :ground
  prove helga.writing == :reason(:heat)
  prove card.lines.get(:heat).by == :gudrun
  prove helga.card.notes.has(note) and carol.card.notes.has(note) and kristin.card.notes.has(note)
}

// Only Peter has trouble with the extras, and only Kristin with the liquid.
spec fn is_only_trouble(cook: Cook, part: Part) -> Bool {
  (cook, part) is (:peter, :extra) | (:kristin, :liquid)
}

// Unless that cook writes the change, every card keeps Guðrún's line.
proof fn the_first_line_stands(family: Family, troubled: Cook, part: Part, cook: Cook) {
  require is_only_trouble(troubled, part) and family.turns.has(cook)
  require family.turns.has(troubled) and family.turns[troubled].writing != :change(part)

  spec first = first_card().lines.get(part)

  claim family.turns[cook].card.lines.get(part) == first

  decreases cook.generation

  parent = cook.parent else return
  the_first_line_stands(family, troubled, part, parent)
  if cook != troubled { untroubled(family, cook, parent, part) }
}

// A change that was written comes down on the card, and so is nobody's habit.
proof fn a_habit_was_not_written(family: Family, keeper: Cook, troubled: Cook, part: Part) {
  require (keeper, troubled, part) is (:theo, :peter, :extra) | (:wren, :kristin, :liquid)
  require family.turns.has(keeper) and family.turns[keeper].made.get(part).source == :memory

  claim family.turns.has(troubled) and family.turns[troubled].writing != :change(part)

  prove is_fair(keeper, family.turns[keeper].knew, part, family.turns[keeper].made.get(part))

  if keeper == :theo {
    untroubled(family, :theo, :joanne, part)
    untroubled(family, :joanne, :peter, part)
  } else {
    untroubled(family, :wren, :kristin, part)
  }
}

// A cousin who speaks for a habit does so against the other three, and no card has that way.
pub proof fn a_habit_is_outnumbered(family: Family, keeper: Cook, part: Part, cousin: Cook) {
  require family.turns.has(keeper) and keeper.generation == 6
  require family.turns.has(cousin) and cousin.generation == 6
  require voice_of(family.turns[keeper], part)?.stance == :remembers

  spec first = first_recipe.get(part)

  claim not speaks_for(family.turns[keeper], first)
  claim family.turns[cousin].card.lines.get(part).way == first
  claim if cousin != keeper { speaks_for(family.turns[cousin], first) }

  only_three_habits_arrive(family, keeper, part)
  if part == :heat {
    wren_has_a_note_on_the_heat(family)
    prove false  // She gives that habit up, so she isn't speaking for it.
    return
  }

  spec troubled = if keeper == :theo { Cook.peter } else { Cook.kristin }
  spec turn = family.turns[cousin]

  a_habit_was_not_written(family, keeper, troubled, part)
  the_first_line_stands(family, troubled, part, keeper)
  the_first_line_stands(family, troubled, part, cousin)
  prove is_fair(cousin, turn.knew, part, turn.made.get(part))
  prove turn.card.lines.get(part) == turn.knew.card.lines.get(part)
  if cousin != keeper and turn.made.get(part).source == :memory {
    only_three_habits_arrive(family, cousin, part)
  }
}

// Whether these are the four cousins' turns in this family.
pub spec fn is_reunion(family: Family, guests: [Turn]) -> Bool {
  guests.size == 4
    and family.turns.get(:mateo) == guests[0]
    and family.turns.get(:wren) == guests[1]
    and family.turns.get(:theo) == guests[2]
    and family.turns.get(:hana) == guests[3]
}

// However the family has played, a habit never wins. So each voice for a step of the fifth loaf is
// for a line on that cousin's own card.
pub proof fn a_habit_never_wins(
  family: Family,
  guests: [Turn],
  breaks: TieBreaks,
  guest: Turn,
  part: Part,
) {
  require is_reunion(family, guests) and guests.has(guest)
  require fifth_recipe(guests, breaks) is some(loaf) and speaks_for(guest, loaf.get(part))

  claim voice_of(guest, part)?.step == guest.card.lines.get(part)

  loaf = fifth_recipe(guests, breaks) else return
  if voice_of(guest, part)?.stance != :remembers { return }

  spec (habit, first) = (loaf.get(part), first_recipe.get(part))

  prove family.turns.get(guest.cook) == guest and guest.cook.generation == 6
  a_habit_is_outnumbered(family, guest.cook, part, :mateo)
  a_habit_is_outnumbered(family, guest.cook, part, :wren)
  a_habit_is_outnumbered(family, guest.cook, part, :theo)
  a_habit_is_outnumbered(family, guest.cook, part, :hana)
  prove habit != first and habit.part == part and first.part == part
  prove leads(guests, habit)
  prove not is_vouched(guests, habit)
  prove voices_for(guests, first) == 3
  prove every other in guests { not (speaks_for(other, first) and speaks_for(other, habit)) }
  prove voices_for(guests, habit) <= 1
  prove can_win(guests, first)
}
