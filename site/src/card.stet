// The recipe card, and what a cook can do with it and a childhood's memory.
import ./cooks { Cook, Trouble, trouble_with }
import ./recipe { Part, Parts, Recipe, Way, first_recipe, parts_from }

// A way of doing one part, and the cook who thought of it. Its year is that cook's.
pub data Step { way: Way, by: Cook }

// A reason that's written in the margin.
pub data Note { trouble: Trouble, by: Cook }

pub data Card { lines: Parts<Step>, notes: List<Note> }
  where Part.all.all(part => lines.get(part).way.part == part)

pub fn first_card() -> Card {
  Card { lines: parts_from(part => Step { way: first_recipe.get(part), by: :gudrun }), notes: [] }
}

// The reason for a step, if its cook put that on this card.
pub fn Card.reason_for(self, step: Step) -> Note? {
  claim if result is some(note) {
    @notes.has(note) and note.by == step.by and note.trouble.part == step.way.part
  } else {
    every note in @notes { note.by != step.by or note.trouble.part != step.way.part }
  }

  @notes.first_where(note => note.by == step.by and note.trouble.part == step.way.part)
}

// The part whose line was changed longest ago. Returns none if every line is Guðrún's.
pub fn Card.oldest_change(self) -> Part? {
  claim (result is none) == every part: Part { @lines.get(part).by == :gudrun }
  claim if result is some(oldest) {
    @lines.get(oldest).by != :gudrun and every part: Part {
      @lines.get(part).by == :gudrun or @lines.get(oldest).by.year <= @lines.get(part).by.year
    }
  }

  changed = Part.all.filter(part => @lines.get(part).by != :gudrun)
  changed.min_by(part => @lines.get(part).by.year)
}

// All that a cook knows. `memory` has none for each part that they never saw done.
pub data Knowledge { card: Card, memory: Parts<Step?> }
  where Part.all.all(part => (memory.get(part)?.way.part else part) == part)

pub type Source = card | memory | idea(Trouble)
pub data Choice { step: Step, source: Source }

// Whether neither the card nor the cook's memory has a way that works in their kitchen.
pub spec fn is_stuck(cook: Cook, knew: Knowledge, part: Part) -> Bool {
  not cook.can_use(knew.card.lines.get(part).way)
    and if knew.memory.get(part) is some(seen) { not cook.can_use(seen.way) } else { true }
}

// Whether a cook could have come to this choice, knowing only what they knew.
pub spec fn is_fair(cook: Cook, knew: Knowledge, part: Part, choice: Choice) -> Bool {
  choice.step.way.part == part and cook.can_use(choice.step.way) and match choice.source {
    :card => choice.step == knew.card.lines.get(part)
    :memory => knew.memory.get(part) == some(choice.step)
      and choice.step.way != knew.card.lines.get(part).way
    :idea(trouble) => choice.step.by == cook
      and is_stuck(cook, knew, part)
      and trouble_with(cook, part) == some(trouble)
      and trouble.ideas.has(choice.step.way)
  }
}

// Whether a cook may use this way: any idea of their trouble's if they're stuck, and otherwise any
// way that they know and that works.
pub spec fn may_use(cook: Cook, knew: Knowledge, way: Way) -> Bool {
  if is_stuck(cook, knew, way.part) {
    trouble_with(cook, way.part) is some(trouble) and trouble.ideas.has(way)
  } else {
    cook.can_use(way)
      and (way == knew.card.lines.get(way.part).way or some(way) == knew.memory.get(way.part)?.way)
  }
}

// The ways that a cook can do one part. They improvise only when nothing that they know will work.
pub fn choices(cook: Cook, knew: Knowledge, part: Part) -> List<Choice> {
  claim every choice in result { is_fair(cook, knew, part, choice) }

  // Nobody is left with no way to bake, and nothing that would work is kept from them.
  claim not result.is_empty()
  claim every way: Way {
    if (way == knew.card.lines.get(part).way or some(way) == knew.memory.get(part)?.way)
        and cook.can_use(way) {
      result.any(choice => choice.step.way == way)
    }
  }

  // A cook who is stuck is offered every idea, and no way is offered twice.
  claim every way: Way {
    result.any(choice => choice.step.way == way) == (way.part == part and may_use(cook, knew, way))
  }

  claim every later in 0..result.size {
    every earlier in 0..later { result[earlier].step.way != result[later].step.way }
  }

  claim never panics

  var known = List<Choice>()
  written = knew.card.lines.get(part)
  if cook.can_use(written.way) { known.push(Choice { step: written, source: :card }) }
  if knew.memory.get(part) is some(seen) and seen.way != written.way and cook.can_use(seen.way) {
    known.push(Choice { step: seen, source: :memory })
  }

  if not known.is_empty() { return known }
  trouble = trouble_with(cook, part) else panic("only a trouble rules a way out")
  trouble.ideas.map(way => Choice { step: Step { way, by: cook }, source: :idea(trouble) })
}
