// The story is told in words and played from tables. These tests read the words as a player would,
// and hold the tables to them.
import ./family { replay }
import ./helpers { random_game }
import ./recipe { Part }

const mixing: List<Part> = [:flour, :sweet, :leaven, :extra, :liquid]
const baking: List<Part> = [:vessel, :heat, :time]

table parts_seen(sentence: Str) -> List<Part> {
  "She followed her mother everywhere, and saw it all." => mixing + baking
  "She did her homework at the kitchen table, and saw it all." => mixing + baking
  "She stood on a stool from start to finish." => mixing + baking
  "She stirred the bowl, but was in bed before the pot went out." => mixing
  "He licked the spoon, and was asleep before the baking began." => mixing
  "She measured things into the bowl, and then went out to play." => mixing
  "She watched the bowl like a customs officer, and ignored the rest." => mixing
  "He helped with the mixing, and wasn't allowed near anything hot." => mixing
  "He carried the pot to the springs, but was never let near the bowl." => baking
  "He was in charge of the timer, and took no interest in the mixing." => baking
  "She sat up to watch it cook, but always missed the mixing." => baking
  "He grew up at his mother's, and never saw it made." => []
  else                                         => panic("say here which parts this childhood saw")
}

test "a cook remembers just what the page says that they saw" (seed: u64) {
  family = replay(random_game(seed))
  for cook in Cook.all[1..] {
    memory = family.turns[cook].knew.memory
    expect Part.all.filter(part => memory.get(part) is not none) == parts_seen(childhood(cook))
  }
}

test "a cook inherits from the parent whom the page names" {
  for cook in Cook.all[1..] {
    expect introduction(cook).starts_with("{cook.parent_name()}'s ")
  }
}
