// Where each line, habit and note in a family began. These are only proofs, and never run.
part of family

// Every line on every card traces to one person, and so to one year. That person is the cook or a
// direct ancestor, wrote the line, and really baked it. Nobody in between wrote over it.
pub proof fn every_line_traces(family: Family, cook: Cook, part: Part) {
  require family.turns.has(cook)

  spec line = family.turns[cook].card.lines.get(part)

  claim cook.comes_from(line.by) and line.by.year <= cook.year
  claim line == first_card().lines.get(part) or wrote(family, line.by, part, line)
  claim every heir: Cook {
    if cook.comes_from(heir) and heir.comes_from(line.by) {
      family.turns.get(heir) is some(turn) and turn.card.lines.get(part) == line
    }
  }

  decreases cook.generation

  if cook.parent is some(parent) {
    every_line_traces(family, parent, part)
    ancestry_runs_through_the_parent(cook, parent)
    prove line.by == cook or line == family.turns[parent].card.lines.get(part)
  }

  no_ancestor_is_a_descendant(cook)
}

// The hands that the page shows for a line are those that it really passed through: first its
// author's, last the owner's, and each of them left that same line on their card.
pub proof fn the_trace_is_true(family: Family, cook: Cook, part: Part) {
  require family.turns.has(cook)

  spec line = family.turns[cook].card.lines.get(part)
  spec hands = family.trace(cook, line)

  claim hands.first()?.cook == line.by and hands.last()?.cook == cook
  claim every turn in hands { turn.card.lines.get(part) == line }

  every_line_traces(family, cook, part)
}

spec fn wrote(family: Family, author: Cook, part: Part, line: Step) -> Bool {
  family.turns.get(author) is some(turn)
    and turn.writing == :change(part)
    and turn.made.get(part).step == line
    and turn.made.get(part).source is :idea(_)
}

// Whatever a cook bakes, written or not, is Guðrún's or was the idea of the cook that it names. The
// narrator gives that cook's trouble as its cause, and it's the one that they were stuck with.
pub proof fn every_step_has_its_cause(family: Family, cook: Cook, part: Part) {
  require family.turns.has(cook)

  spec step = family.turns[cook].made.get(part).step

  claim cook.comes_from(step.by)
  claim if step.by == :gudrun {
    step == first_card().lines.get(part)
  } else {
    step.way != first_card().lines.get(part).way and thought_of(family, part, step)
  }

  decreases cook.generation

  if cook.parent is some(parent) {
    match family.turns[cook].made.get(part).source {
      :card => {
        every_line_traces(family, parent, part)
        prove step == family.turns[parent].card.lines.get(part)
        if step.by != :gudrun {
          prove wrote(family, step.by, part, step)
          an_idea_is_new(family, step.by, part)
        }
      }
      :memory => {
        every_step_has_its_cause(family, parent, part)
        prove step == family.turns[parent].made.get(part).step
      }
      :idea(_) => an_idea_is_new(family, cook, part)
    }
  }
}

proof fn an_idea_is_new(family: Family, cook: Cook, part: Part) {
  require family.turns.get(cook) is some(turn) and turn.made.get(part).source is :idea(_)

  spec step = family.turns[cook].made.get(part).step

  claim step.by == cook and thought_of(family, part, step)
  claim step.way != first_card().lines.get(part).way

  prove is_fair(cook, family.turns[cook].knew, part, family.turns[cook].made.get(part))
}

spec fn thought_of(family: Family, part: Part, step: Step) -> Bool {
  family.turns.get(step.by) is some(turn)
    and turn.made.get(part).step == step
    and turn.made.get(part).source is :idea(trouble)
    and trouble_with(step.by, part) == some(trouble)
}

// A habit is a step that a cook bakes and their card doesn't have. It came down from the cook who
// began it through children who each watched it done and did the same. No card has it as that
// cook's line, though someone else may have thought of the same way and written it.
pub proof fn every_habit_traces(family: Family, cook: Cook, part: Part) {
  require family.turns.has(cook)

  spec habit = family.turns[cook].made.get(part).step

  require habit != family.turns[cook].card.lines.get(part)

  claim cook.comes_from(habit.by) and thought_of(family, part, habit)
  claim every _, turn in family.turns { turn.card.lines.get(part) != habit }
  claim every heir: Cook {
    if cook.comes_from(heir) and heir.comes_from(habit.by) {
      family.turns.get(heir) is some(turn)
        and turn.made.get(part).step == habit
        and (heir == habit.by or heir.watched.includes(part))
    }
  }

  decreases cook.generation

  if family.turns[cook].made.get(part).source == :memory and cook.parent is some(parent) {
    prove cook.watched.includes(part) and family.turns[parent].made.get(part).step == habit
    every_habit_traces(family, parent, part)
    ancestry_runs_through_the_parent(cook, parent)
  } else {
    prove habit.by == cook
    no_ancestor_is_a_descendant(cook)
    prove every other, turn in family.turns { turn.card.lines.get(part) != habit } by {
      every_line_traces(family, other, part)
    }
  }
}

// A card has a note just if its owner or a direct ancestor wrote it, about a trouble of their own.
pub proof fn every_note_traces(family: Family, cook: Cook, note: Note) {
  require family.turns.has(cook)

  claim family.turns[cook].card.notes.has(note)
    == (cook.comes_from(note.by) and noted(family, note))

  decreases cook.generation

  if cook.parent is some(parent) { every_note_traces(family, parent, note) }
}

spec fn noted(family: Family, note: Note) -> Bool {
  note.by != :gudrun
    and family.turns.get(note.by) is some(turn)
    and turn.writing == :reason(note.trouble.part)
    and turn.made.get(note.trouble.part).source == :idea(note.trouble)
}

// However far a card is handed down, it never has both a line and a note from the same cook.
pub proof fn no_card_has_both(family: Family, cook: Cook, part: Part, note: Note) {
  require family.turns.has(cook) and family.turns[cook].card.notes.has(note)

  claim family.turns[cook].card.lines.get(part).by != note.by

  every_line_traces(family, cook, part)
  every_note_traces(family, cook, note)
}

// Once Guðrún's way is on neither the card nor in memory, no cook can stumble on it again.
pub proof fn what_is_lost_stays_lost(turn: Turn, part: Part) {
  spec first = first_card().lines.get(part).way

  claim if turn.made.get(part).step.way == first {
    turn.knew.card.lines.get(part).way == first or turn.knew.memory.get(part)?.way == first
  }
}
