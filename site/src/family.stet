// The turns that have been taken so far, and how each one follows from its parent's.
import json { Json }
import ./card { Knowledge, Note, Step, first_card, is_fair }
import ./cooks { Cook, ancestry_runs_through_the_parent, no_ancestor_is_a_descendant, trouble_with }
import ./recipe { Part, Recipe }
import ./turn { Refusal, Turn, Writing, first_turn, is_allowed, take_turn }

part family_proofs

// What the player chose for one cook. These are all that's saved, and the rest is worked out again.
pub data Decision is Json { cook: Cook, recipe: Recipe, writing: Writing }

pub type Family { pub readonly turns: Map<Cook, Turn> }
  claim @turns.get(:gudrun) is some(first)
    and first.card == first_card()
    and every part: Part { first.made.get(part).step == first.card.lines.get(part) }
  claim every cook, turn in @turns { turn.cook == cook }

  // A cook knows their parent's card, and the parts that they watched their parent do. That's all.
  claim every cook, turn in @turns {
    if cook.parent is some(elder) {
      @turns.get(elder) is some(parent) and turn.knew.card == parent.card and every part: Part {
        turn.knew.memory.get(part)
          == if cook.watched.includes(part) { some(parent.made.get(part).step) } else { none }
      }
    }
  }

pub fn Family.new() -> Family {
  var turns = Map<Cook, Turn>()
  turns[:gudrun] = first_turn()
  Family { turns }
}

// Returns none until the cook's parent has baked.
pub fn Family.knowledge_of(self, cook: Cook) -> Knowledge? {
  claim (result is not none) == (cook.parent is some(elder) and @turns.has(elder))
  claim if @turns.get(cook) is some(turn) and cook != :gudrun { result == turn.knew }

  parent = try @turns.get(try cook.parent)
  parent.hand_down(cook)
}

pub fn Family.add(edit self, decision: Decision) {
  // Nobody else's turn ever changes.
  claim every cook, turn in old @turns { @turns.get(cook) == turn }
  claim every cook, _ in @turns { cook == decision.cook or (old @turns).has(cook) }
  claim if fails { identical(self, old self) } else { @turns.has(decision.cook) }

  // A fair decision is accepted, once the cook's parent has baked and if the cook hasn't.
  claim succeeds
    == (not (old @turns).has(decision.cook)
      and (old self).knowledge_of(decision.cook) is some(knew)
      and is_allowed(decision.cook, knew, decision.recipe, decision.writing))

  // The cook bakes and writes just what was decided.
  claim if succeeds {
    @turns.get(decision.cook) is some(turn)
      and turn.writing == decision.writing
      and every part: Part { turn.made.get(part).step.way == decision.recipe.get(part) }
  }

  if @turns.has(decision.cook) { fail Refusal.out_of_turn }
  knew = @knowledge_of(decision.cook) else fail Refusal.out_of_turn
  @turns[decision.cook] = take_turn(decision.cook, knew, decision.recipe, decision.writing)
}

spec fn is_as_decided(turn: Turn, decision: Decision) -> Bool {
  turn.cook == decision.cook
    and turn.writing == decision.writing
    and every part: Part { turn.made.get(part).step.way == decision.recipe.get(part) }
}

// Whether a saved decision is fair in this family, and none of its parent's comes after it.
spec fn is_due(family: Family, decisions: [Decision], at: Int) -> Bool {
  decision = decisions[at]
  family.knowledge_of(decision.cook) is some(knew)
    and is_allowed(decision.cook, knew, decision.recipe, decision.writing)
    and every later in at..decisions.size { decision.cook.parent != decisions[later].cook }
}

// Saved decisions may have been edited by hand, so any that break the rules are left out.
pub fn replay(decisions: [Decision]) -> Family {
  // Nobody is given a turn that wasn't saved.
  claim every cook, turn in result.turns {
    cook == :gudrun or any decision in decisions { is_as_decided(turn, decision) }
  }

  // No saved turn is lost if it's fair, and was saved after its parent's.
  claim every at in 0..decisions.size {
    if is_due(result, decisions, at) { result.turns.has(decisions[at].cook) }
  }

  var family = Family()
  for done, decision in decisions {
    invariant every cook, turn in family.turns {
      cook == :gudrun or any earlier in decisions[..done] { is_as_decided(turn, earlier) }
    }

    invariant every at in 0..done {
      if is_due(family, decisions, at) { family.turns.has(decisions[at].cook) }
    }

    family.add(decision) catch _ { continue }
  }

  family
}

// The decisions that are left once a cook's turn is taken back, along with all that came of it.
fn without(decisions: [Decision], cook: Cook) -> List<Decision> {
  decisions.filter(decision => not decision.cook.comes_from(cook))
}

// What came of recording a turn. It's overtaken if its cook no longer inherits what it began from.
pub type Outcome = kept | overtaken | would_unsettle(heirs: List<Cook>)

// Puts a turn among the saved decisions. That takes back the turns of its cook's descendants, so
// it's only done if the player has `agreed` to lose each of those.
pub fn record(edit decisions: List<Decision>, turn: Turn, agreed: [Cook]) -> Outcome {
  spec before = replay(old decisions)

  // Nobody else who has baked loses their decision, unless the player agreed to that.
  claim every earlier in old decisions {
    if before.turns.has(earlier.cook) and not decisions.has(earlier) {
      earlier.cook == turn.cook or agreed.has(earlier.cook)
    }
  }

  claim if result != :kept { decisions == old decisions }
  claim (result == :overtaken) == (before.knowledge_of(turn.cook) != turn.knew)
  claim if result == :kept {
    before.turns.get(turn.cook) == turn
      or (decisions.last() is some(latest) and is_as_decided(turn, latest))
  }

  // The player is asked about just the descendants who have baked, and only if a yes is lacking.
  claim if result is :would_unsettle(heirs) {
    heirs.any(heir => not agreed.has(heir)) and every heir: Cook {
      heirs.has(heir)
        == (heir != turn.cook and heir.comes_from(turn.cook) and before.turns.has(heir))
    }
  }

  family = replay(decisions)
  if family.knowledge_of(turn.cook) != turn.knew { return :overtaken }
  if family.turns.get(turn.cook) == turn { return :kept }
  heirs = family.heirs_of(turn.cook)
  if heirs.any(heir => not agreed.has(heir)) { return :would_unsettle(heirs) }

  decisions = without(decisions, turn.cook)
  decisions.push(Decision { cook: turn.cook, recipe: turn.recipe(), writing: turn.writing })
  :kept
}

// The descendants of a cook who have had their turns.
fn Family.heirs_of(self, cook: Cook) -> List<Cook> {
  Cook.all.filter(heir => heir != cook and heir.comes_from(cook) and @turns.has(heir))
}

// The earliest cook who hasn't baked yet.
pub fn Family.next_cook(self) -> Cook? { Cook.all.first_where(cook => not @turns.has(cook)) }

// The turns from the one in which a step began, down to this cook's.
pub fn Family.trace(self, cook: Cook, step: Step) -> List<Turn> {
  claim every turn in result {
    @turns.get(turn.cook) == turn and cook.comes_from(turn.cook) and turn.cook.comes_from(step.by)
  }

  claim if not cook.comes_from(step.by) { result.is_empty() }

  // It runs from parent to child, and leaves nobody out.
  claim if @turns.has(cook) and cook.comes_from(step.by) {
    result.first()?.cook == step.by
      and result.last()?.cook == cook
      and every i in 1..result.size { result[i].cook.parent == result[i - 1].cook }
  }

  decreases cook.generation

  if not cook.comes_from(step.by) { return [] }
  var hands: List<Turn> = if cook.parent is some(parent) { @trace(parent, step) } else { [] }
  if @turns.get(cook) is some(turn) { hands.push(turn) }
  hands
}
