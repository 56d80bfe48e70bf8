// The turns that have been taken so far, and how each one follows from its parent's.
import json { Json }
import ./card { Knowledge, Step, first_card }
import ./cooks { Cook }
import ./recipe { Part, Recipe }
import ./turn { Refusal, Turn, Writing, first_turn, is_allowed, take_turn }

// What the player chose for one cook. These are all that's saved, and the rest is worked out again.
pub data Decision is Json { cook: Cook, recipe: Recipe, writing: Writing }

pub type Family { pub readonly turns: Map<Cook, Turn> }
  claim @turns.get(:gudrun) is some(first) and first.card == first_card()
  claim every cook, turn in @turns { turn.cook == cook }

  // A cook knows their parent's card, and the parts that they watched their parent do. That's all.
  claim every cook, turn in @turns {
    if cook.parent is some(elder) {
      @turns.get(elder) is some(parent) and turn.knew.card == parent.card and every part: Part {
        turn.knew.memory.get(part)
          == if cook.watched.includes(part) { some(parent.made.get(part).step) } else { none }
      }
    }
  }

pub fn Family.new() -> Family {
  var turns = Map<Cook, Turn>()
  turns[:gudrun] = first_turn()
  Family { turns }
}

// Returns none until the cook's parent has baked.
pub fn Family.knowledge_of(self, cook: Cook) -> Knowledge? {
  claim (result is not none) == (cook.parent is some(elder) and @turns.has(elder))
  claim if @turns.get(cook) is some(turn) and cook != :gudrun { result == turn.knew }

  parent = try @turns.get(try cook.parent)
  parent.hand_down(cook)
}

pub fn Family.add(edit self, decision: Decision) {
  // Nobody else's turn ever changes.
  claim every cook, turn in old @turns { @turns.get(cook) == turn }
  claim if fails { identical(self, old self) } else { @turns.has(decision.cook) }

  // A fair decision is accepted, once the cook's parent has baked and if the cook hasn't.
  claim succeeds
    == (not (old @turns).has(decision.cook)
      and (old self).knowledge_of(decision.cook) is some(knew)
      and is_allowed(decision.cook, knew, decision.recipe, decision.writing))

  // The cook bakes and writes just what was decided.
  claim if succeeds {
    @turns.get(decision.cook) is some(turn)
      and turn.writing == decision.writing
      and every part: Part { turn.made.get(part).step.way == decision.recipe.get(part) }
  }

  if @turns.has(decision.cook) { fail Refusal.out_of_turn }
  knew = @knowledge_of(decision.cook) else fail Refusal.out_of_turn
  @turns[decision.cook] = take_turn(decision.cook, knew, decision.recipe, decision.writing)
}

// Saved decisions may have been edited by hand, so any that break the rules are left out.
pub fn replay(decisions: [Decision]) -> Family {
  var family = Family()
  for decision in decisions {
    family.add(decision) catch _ { continue }
  }

  family
}

// The decisions that are left once a cook's turn is taken back, along with all that came of it.
pub fn without(decisions: [Decision], cook: Cook) -> List<Decision> {
  decisions.filter(decision => not decision.cook.comes_from(cook))
}

// The earliest cook who hasn't baked yet.
pub fn Family.next_cook(self) -> Cook? { Cook.all.first_where(cook => not @turns.has(cook)) }

// The turns from the one in which a step began, down to this cook's.
pub fn Family.trace(self, cook: Cook, step: Step) -> List<Turn> {
  claim every turn in result {
    @turns.get(turn.cook) == turn and cook.comes_from(turn.cook) and turn.cook.comes_from(step.by)
  }

  claim if not cook.comes_from(step.by) { result.is_empty() }

  // It runs from parent to child, and leaves nobody out.
  claim if @turns.has(cook) and cook.comes_from(step.by) {
    result.first()?.cook == step.by
      and result.last()?.cook == cook
      and every i in 1..result.size { result[i].cook.parent == result[i - 1].cook }
  }

  decreases cook.generation

  if not cook.comes_from(step.by) { return [] }
  var hands: List<Turn> = if cook.parent is some(parent) { @trace(parent, step) } else { [] }
  if @turns.get(cook) is some(turn) { hands.push(turn) }
  hands
}

// Every line on every card traces to one person, and so to one year. That person is the cook or a
// direct ancestor, wrote the line, and really baked it. Nobody in between wrote over it.
pub proof fn every_line_traces(family: Family, cook: Cook, part: Part) {
  require family.turns.has(cook)

  spec line = family.turns[cook].card.lines.get(part)

  claim cook.comes_from(line.by) and line.by.year <= cook.year
  claim line == first_card().lines.get(part) or wrote(family, line.by, part, line)
  claim every heir: Cook {
    if cook.comes_from(heir) and heir.comes_from(line.by) {
      family.turns.get(heir) is some(turn) and turn.card.lines.get(part) == line
    }
  }

  decreases cook.generation

  if cook.parent is some(parent) { every_line_traces(family, parent, part) }
}

// The hands that the page shows for a line are those that it really passed through: first its
// author's, last the owner's, and each of them left that same line on their card.
pub proof fn the_trace_is_true(family: Family, cook: Cook, part: Part) {
  require family.turns.has(cook)

  spec line = family.turns[cook].card.lines.get(part)
  spec hands = family.trace(cook, line)

  claim hands.first()?.cook == line.by and hands.last()?.cook == cook
  claim every turn in hands { turn.card.lines.get(part) == line }

  every_line_traces(family, cook, part)
}

spec fn wrote(family: Family, author: Cook, part: Part, line: Step) -> Bool {
  family.turns.get(author) is some(turn)
    and turn.writing == :change(part)
    and turn.made.get(part).step == line
    and turn.made.get(part).source is :idea(_)
}

// Once Guðrún's way is on neither the card nor in memory, no cook can stumble on it again.
pub proof fn what_is_lost_stays_lost(turn: Turn, part: Part) {
  spec first = first_card().lines.get(part).way

  claim if turn.made.get(part).step.way == first {
    turn.knew.card.lines.get(part).way == first or turn.knew.memory.get(part)?.way == first
  }
}
