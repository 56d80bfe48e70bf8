// One cook's turn: what they knew, what they baked, and the card that they left.
import json { Json }
import ./card {
  Card, Choice, Knowledge, Note, Step, choices, first_card, is_fair, is_stuck, may_use,
}
import ./cooks { Cook }
import ./recipe { Part, Parts, Recipe, Way, parts_from }

// A card has room for one thing from each cook.
pub type Writing = change(Part) | reason(Part) | nothing
pub Writing is Json

pub type Refusal = unknown_way(Part) | cannot_write | out_of_turn

pub type Turn {
  pub readonly cook: Cook,
  pub readonly knew: Knowledge,
  pub readonly made: Parts<Choice>,
  pub readonly writing: Writing,
  pub readonly card: Card,
}
  // Each step came from the card, from memory, or from the cook's own trouble.
  claim every part: Part { is_fair(@cook, @knew, part, @made.get(part)) }

  // A cook writes only about a change of their own, and does write if they've made one.
  claim match @writing {
    :change(part) | :reason(part) => @made.get(part).source is :idea(_)
    :nothing => every part: Part { @made.get(part).source is not :idea(_) }
  }

  // Only a change alters a line, and only a reason adds to the margin. So a card never gets both.
  claim every part: Part {
    @card.lines.get(part)
      == if @writing == :change(part) { @made.get(part).step } else { @knew.card.lines.get(part) }
  }
  claim if @writing is :reason(part) and @made.get(part).source is :idea(trouble) {
    @card.notes == @knew.card.notes + [Note { trouble, by: @cook }]
  } else {
    @card.notes == @knew.card.notes
  }

// Guðrún inherits nothing, so her turn begins with the card that she wrote herself.
pub fn first_turn() -> Turn {
  claim result.cook == :gudrun and result.card == first_card() and result.writing == :nothing
  claim every part: Part { result.made.get(part).step == result.card.lines.get(part) }

  card = first_card()
  Turn {
    cook: :gudrun,
    knew: Knowledge { card, memory: parts_from(_ => none) },
    made: parts_from(part => Choice { step: card.lines.get(part), source: :card }),
    writing: :nothing,
    card,
  }
}

// Whether the rules let a cook bake this and write that. They may write the change or the reason
// for any part in which they were stuck, and write nothing only if there was none.
pub spec fn is_allowed(cook: Cook, knew: Knowledge, recipe: Recipe, writing: Writing) -> Bool {
  (every part: Part { may_use(cook, knew, recipe.get(part)) }) and match writing {
    :change(part) | :reason(part) => is_stuck(cook, knew, part)
    :nothing => every part: Part { not is_stuck(cook, knew, part) }
  }
}

pub fn take_turn(cook: Cook, knew: Knowledge, recipe: Recipe, writing: Writing) -> Turn {
  claim succeeds == is_allowed(cook, knew, recipe, writing)
  claim never panics
  claim if succeeds {
    result.cook == cook and result.knew == knew and result.writing == writing
  }

  claim if succeeds {
    every part: Part { result.made.get(part).step.way == recipe.get(part) }
  }

  made = parts_from(part => choice_of(cook, knew, recipe.get(part)))
  if not writings(made).has(writing) { fail Refusal.cannot_write }
  Turn { cook, knew, made, writing, card: written_on(knew.card, made, writing) }
}

fn choice_of(cook: Cook, knew: Knowledge, way: Way) -> Choice {
  claim succeeds == may_use(cook, knew, way)
  claim if succeeds {
    result.step.way == way and is_fair(cook, knew, way.part, result)
  }

  choices(cook, knew, way.part).first_where(choice => choice.step.way == way)
    else fail Refusal.unknown_way(way.part)
}

// What a cook who made these choices could write.
pub fn writings(made: Parts<Choice>) -> List<Writing> {
  claim every part: Part {
    result.has(:change(part)) == (made.get(part).source is :idea(_))
      and result.has(:reason(part)) == (made.get(part).source is :idea(_))
  }

  claim result.has(:nothing) == every part: Part { made.get(part).source is not :idea(_) }

  // The player is only spared the question if there's nothing to write.
  claim (result.size == 1) == result.has(:nothing)

  changed = Part.all.filter(part => made.get(part).source is :idea(_))
  if changed.is_empty() {
    [:nothing]
  } else {
    changed.flat_map(part => [:change(part), :reason(part)])
  }
}

fn written_on(take card: Card, made: Parts<Choice>, writing: Writing) -> Card {
  match writing {
    :change(changed) => Card {
      ..card,
      lines: parts_from(part => if part == changed {
        made.get(part).step
      } else {
        card.lines.get(part)
      }),
    }
    :reason(part) if made.get(part).source is :idea(trouble) => Card {
      ..card,
      notes: card.notes + [Note { trouble, by: made.get(part).step.by }],
    }
    else => card
  }
}

// What was really baked, which may not be what the card says.
pub fn Turn.recipe(self) -> Recipe {
  claim every part: Part { result.get(part) == @made.get(part).step.way }

  parts_from(part => @made.get(part).step.way)
}

// A child gets the card, and remembers the parts of the work that they were there to see.
pub fn Turn.hand_down(self, child: Cook) -> Knowledge {
  Knowledge {
    card: @card,
    memory: parts_from(part => if child.watched.includes(part) {
      @made.get(part).step
    } else {
      none
    }),
  }
}
