import ./games { decision_of, game_with_unfair, move, sample_game }
import ./helpers { random_game }

test "the cousins end up with four different cards" {
  family = replay(sample_game())
  authors =
    (Cook.all[9..]).map(cook => Part.all.map(part => family.turns[cook].card.lines.get(part).by))
  expect authors == [
    [:gudrun, :gudrun, :mateo, :gudrun, :gudrun, :david, :helga, :carol],
    [:gudrun, :gudrun, :gudrun, :gudrun, :kristin, :gudrun, :helga, :carol],
    [:gudrun, :theo, :gudrun, :gudrun, :gudrun, :gudrun, :gudrun, :gudrun],
    [:gudrun, :einar, :gudrun, :gudrun, :gudrun, :gudrun, :gudrun, :gudrun],
  ]
}

test "a step is traced from its cook down to the one who has it now" {
  line = replay(sample_game()).trace(:wren, Step { way: :low_oven, by: :helga })
  expect line.map(turn => turn.cook) == [:helga, :carol, :kristin, :wren]
}

test "whatever is chosen, every cook gets a turn, and all but Hana have to change something" (
  seed: u64,
) {
  family = replay(random_game(seed))
  expect family.next_cook() is none
  for cook in Cook.all[1..12] { expect family.turns[cook].writing != :nothing }
}

test "nobody bakes before their parent, or twice" {
  (sigga, helga) = (decision_of(:sigga, sample_game()), decision_of(:helga, sample_game()))
  var family = Family()
  expect family.add(helga) fails :out_of_turn
  family.add(sigga)
  expect family.add(sigga) fails :out_of_turn
  expect family.next_cook() == :helga
}

test "taking back a turn takes back its descendants', and leaves the other branch" {
  whole = replay(sample_game())
  family = replay(without(sample_game(), :carol))
  expect family.turns.keys() == [:gudrun, :sigga, :helga, :einar, :peter, :joanne, :theo, :hana]
  expect family.turns[:hana] == whole.turns[:hana] and family.next_cook() == :carol
}

test "a saved decision that breaks the rules is left out, with those that depend on it" {
  // Einar never saw the moss go in.
  game = game_with_unfair(sample_game(), move(:einar, [:moss, :carrot, :steamer], :change(:sweet)))
  expect replay(game).turns.keys()
    == [:gudrun, :sigga, :helga, :carol, :david, :kristin, :mateo, :wren]
}

test "taking back any turn of any game leaves all but its descendants' as they were" (
  seed: u64,
  taken: Cook,
) {
  if taken == :gudrun { return }
  game = random_game(seed)
  (whole, rest) = (replay(game), replay(without(game, taken)))
  expect whole.heirs_of(taken)
    == Cook.all.filter(cook => cook != taken and not rest.turns.has(cook))
  for cook in Cook.all {
    is_gone = cook == taken or (cook.parent is some(parent) and not rest.turns.has(parent))
    expect rest.turns.get(cook) == if is_gone { none } else { whole.turns.get(cook) }
  }
}
