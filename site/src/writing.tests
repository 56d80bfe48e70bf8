import ./card { choices }
import ./family { replay }
import ./helpers { random_game }

test "what's foretold of a child is what their own kitchen then shows" (seed: u64) {
  family = replay(random_game(seed))
  for child in Cook.all {
    parent = family.turns[child.parent else continue]
    knew = family.turns[child].knew
    for part in Part.all.filter(part => is_in_doubt(parent, part)) {
      (said, way) = (fate(parent, child, part), parent.recipe().get(part))
      is_written = knew.card.lines.get(part).way == way
      is_remembered = knew.memory.get(part)?.way == way
      expect said.starts_with(child.called) and said.contains("“{way.label}”")
      expect said.contains("will read") == is_written
      expect said.contains("will remember") == (is_remembered and not is_written)
      expect said.contains("won't see") == not (is_remembered or is_written)

      // A child may think of the same way for themselves.
      if choices(child, knew, part).any(choice => choice.step.way == way) {
        expect not said.contains("never")
      }
    }
  }
}
