// The story is told in words and played from tables. These tests read the words as a player would,
// and hold the tables to them.
import ./family { replay }
import ./helpers { random_game }
import ./recipe { Part }

const mixing: List<Part> = [:flour, :sweet, :leaven, :extra, :liquid]
const baking: List<Part> = [:vessel, :heat, :time]

table parts_seen(sentence: Str) -> List<Part> {
  "She followed her mother everywhere, and saw it all." => mixing + baking
  "She did her homework at the kitchen table, and saw it all." => mixing + baking
  "She stood on a stool from start to finish." => mixing + baking
  "She stirred the bowl, but was in bed before the pot went out." => mixing
  "He licked the spoon, and was asleep before the baking began." => mixing
  "She measured things into the bowl, and then went out to play." => mixing
  "She watched the bowl like a customs officer, and ignored the rest." => mixing
  "He helped with the mixing, and wasn't allowed near anything hot." => mixing
  "He carried the pot to the springs, but was never let near the bowl." => baking
  "He was in charge of the timer, and took no interest in the mixing." => baking
  "She sat up to watch it cook, but always missed the mixing." => baking
  "He grew up at his mother's, and never saw it made." => []
  else                                         => panic("say here which parts this childhood saw")
}

test "a cook remembers just what the page says that they saw" (seed: u64) {
  family = replay(random_game(seed))
  for cook in Cook.all[1..] {
    memory = family.turns[cook].knew.memory
    expect Part.all.filter(part => memory.get(part) is not none) == parts_seen(childhood(cook))
  }
}

test "a cook inherits from the parent whom the page names" {
  for cook in Cook.all[1..] {
    expect introduction(cook).starts_with("{cook.parent_name()}'s ")
  }
}

// One trouble, as the kitchen, the margin, the narrator and the epilogue each tell it.
fn tellings(cook: Cook, part: Part) -> List<Text> {
  trouble = trouble_with(cook, part) else panic("{cook.called} has no such trouble")
  [
    predicament(trouble),
    margin_text(Note { trouble, by: cook }),
    cause(Step { way: trouble.ideas[0], by: cook }),
    ending(trouble).map(((year, how)) => "{how} in {year}") else "never ends",
  ]
}

test tellings {
  :sigga, :flour    => [
    "The rye ships haven't come, and there's half a bag to last until spring.",
    "No rye to be had, with the war.",
    "the war had stopped the rye ships",
    "The rye ships came back in 1919",
  ]
  :helga, :heat     => [
    "The card says to bury it, but the ground here is just ground.",
    "The ground is cold in Winnipeg.",
    "the ground in Winnipeg is cold",
    "never ends",
  ]
  :einar, :sweet    => [
    "Sugar is rationed, and Doreen needs all of it for her tea.",
    "Sugar is still on the ration.",
    "sugar was rationed",
    "Sugar came off the ration in 1953",
  ]
  :carol, :time     => [
    "On night shifts, she's never home and awake twelve hours after she starts.",
    "Twelve hours won't fit round my shifts.",
    "she worked nights",
    "Carol moved to day shifts in 1979",
  ]
  :peter, :extra    => [
    "Joanne is five, and says that the bread tastes like a doormat.",
    "Joanne won't eat it plain.",
    "a five-year-old wouldn't eat it",
    "Joanne began to eat anything in 1981",
  ]
  :david, :vessel   => [
    "The movers have lost one box, and the pot was in it.",
    "The movers lost the pot.",
    "the movers had lost the pot",
    "The pot turned up in the garage in 1996",
  ]
  :kristin, :liquid => [
    "Little Wren comes out in hives at a drop of milk.",
    "Wren can't have milk.",
    "her daughter couldn't have milk",
    "Wren outgrew the allergy in 2003",
  ]
  :joanne, :heat    => [
    "The flat has no oven, no stove and no ground. It has one socket.",
    "This flat has no stove.",
    "her flat had no stove",
    "Joanne moved to a flat with an oven in 2009",
  ]
  :mateo, :leaven   => [
    "The whole city is baking, and there's no soda or yeast in any store.",
    "No soda in any store.",
    "the stores had no soda",
    "The stores had soda again in 2020",
  ]
  :wren, :flour     => [
    "Sam has celiac disease, so there can't be any rye or wheat in the house.",
    "Sam can't have gluten.",
    "Sam can't have gluten",
    "never ends",
  ]
  :theo, :sweet     => [
    "The baby can't have sugar or sweeteners, and throws vegetables on the floor.",
    "No sugar for the baby.",
    "the baby couldn't have sugar",
    "The baby discovered cake in 2025",
  ]
  :hana, :heat      => [
    "Her room has no kitchen, and nothing that she knows says to look outside.",
    "My room has no kitchen.",
    "her room had no kitchen",
    "The summer job ended in 2025",
  ]
}

test "the cold ground is blamed on the town of whoever found it cold" {
  emigrants: List<Cook> = [:helga, :einar, :carol, :peter, :david, :kristin, :mateo, :wren, :theo]
  expect Cook.all.filter(cook => trouble_with(cook, :heat) == :cold_ground) == emigrants
  for cook in emigrants {
    expect tellings(cook, :heat)[1..3]
      == ["The ground is cold in {cook.place}.", "the ground in {cook.place} is cold"]
  }
}

// The hot ground is left out, since cooks.stet has a test for that.
fn unusable(cook: Cook) -> List<Way> {
  Way.all.filter(way => way != :ground and not cook.can_use(way))
}

// A cook does without what their predicament says, and nothing else.
test unusable {
  :gudrun  => []
  :sigga   => [:rye]
  :helga   => []
  :einar   => [:sugar]
  :carol   => [:overnight]
  :peter   => [:salt]
  :david   => [:pot]
  :kristin => [:sour_milk]
  :joanne  => [:low_oven, :hot_oven, :steamer]
  :mateo   => [:soda]
  :wren    => [:rye, :moss, :wheat, :potato]
  :theo    => [:sugar, :treacle, :carrot, :saccharin]
  :hana    => [:low_oven, :hot_oven, :steamer, :rice_cooker, :slow_cooker, :toaster_oven]
}

test "every idea on offer has its inspiration" (trouble: Trouble) {
  expect trouble.ideas.all(way => not inspiration(way).is_empty())
}
