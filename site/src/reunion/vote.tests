import ../cooks { Cook, cousins }
import ../family { Decision, Family, replay }
import ../games {
  covered_note_game, first_game, game_with, hot_ground_game, lost_rye_game, move, steam_game,
  two_ovens_game,
}
import ../helpers { choosing, guests_of, random_game, recipe_with }
import ../recipe { first_recipe }

// Each way that's spoken for, with how many voices and notes it has.
fn tally(game: [Decision], part: Part) -> List<(Way, Int, Int)> {
  sides(guests_of(game), part).map(side => (side.way, side.voices.size, side.notes.size))
}

fn loaf_of(game: [Decision], chosen: [Way]) -> Recipe? {
  fifth_recipe(guests_of(game), choosing(chosen))
}

test "the most voices win, and there's no loaf until a tie is broken" {
  game = first_game()
  expect tally(game, :flour) == [(:rye, 4, 2)]
  expect tally(game, :vessel) == [(:coffee_can, 1, 0), (:pot, 3, 0)]
  expect tally(game, :time) == [(:three_hours, 2, 0), (:overnight, 2, 0)]
  expect loaf_of(game, []) is none
  expect loaf_of(game, [:three_hours]) == recipe_with([:low_oven, :three_hours])
  expect loaf_of(game, [:overnight]) == recipe_with([:low_oven])
}

test "a choice only counts if its way is among the tied" {
  expect loaf_of(first_game(), [:seven_hours]) is none
  expect loaf_of(first_game(), [:overnight, :coffee_can, :ground]) == recipe_with([:low_oven])
}

test "voices for a way count together, whoever thought of it" {
  expect tally(two_ovens_game(), :heat) == [(:low_oven, 3, 1)]
}

test "one voice with a note beats two without" {
  expect tally(steam_game(), :heat) == [(:low_oven, 2, 0), (:steamer, 1, 1)]
  expect loaf_of(steam_game(), [:three_hours]) == recipe_with([:steamer, :three_hours])
}

test "a note beside a line that was pasted on later counts for nothing" {
  expect tally(covered_note_game(), :heat) == [(:low_oven, 2, 0), (:rice_cooker, 1, 0)]
  expect loaf_of(covered_note_game(), [:overnight]) == recipe_with([:low_oven])
}

test "the cousins can put the first loaf back together, but not a way that they've all lost" {
  expect loaf_of(hot_ground_game(), [:overnight]) == first_recipe
  expect tally(lost_rye_game(), :flour) == [(:moss, 4, 1)]
  expect loaf_of(lost_rye_game(), [:overnight, :rye]) == recipe_with([:moss])
}

test "two notes count for no more than one" {
  game = game_with(lost_rye_game(), [move(:hana, [:water_bath], :reason(:heat))])
  expect tally(game, :heat) == [(:ground, 2, 2), (:rice_cooker, 2, 1)]
  expect leaders(guests_of(game), :heat).map(side => side.way) == [:ground, :rice_cooker]
}

// Whether the last thing that was written about this part of a cook's card was a note.
fn ends_in_note(family: Family, cook: Cook, part: Part) -> Bool {
  match family.turns[cook].writing {
    :change(written) if written == part => false
    :reason(written) if written == part => true
    else => cook.parent is some(parent) and ends_in_note(family, parent, part)
  }
}

// README.md's rules for the fifth loaf, followed slowly, for the ways that win or are tied.
fn plain_leaders(family: Family, part: Part) -> List<Way> {
  var spoken = List<Way>(), vouched = List<Way>()
  for cousin in cousins {
    turn = family.turns[cousin]
    (line, baked) = (turn.card.lines.get(part), turn.recipe().get(part))
    if ends_in_note(family, cousin, part) {
      vouched.push(line.way)
      spoken.push(line.way)
    } else if line.by != cousin {
      spoken.push(if turn.knew.memory.get(part)?.way == baked { baked } else { line.way })
    }
  }

  able = if vouched.is_empty() { spoken } else { vouched }
  for most in reverse 1..=4 {
    found = Way.all.filter(way => able.has(way) and spoken.count(it => it == way) == most)
    if not found.is_empty() { return found }
  }

  []
}

test "the ways that lead are those of a plain count, and choosing one always gives a loaf" (
  seed: u64,
  pick: u8,
) {
  game = random_game(seed)
  (family, guests) = (replay(game), guests_of(game))
  var picked = List<Way>()
  for part in Part.all {
    expected = plain_leaders(family, part)
    expect leaders(guests, part).map(side => side.way).sorted_by(way => Int(way)) == expected
    expect (winner(guests, part, none) is none) == (expected.size > 1)
    picked.push(expected[pick % expected.size])
  }

  expect fifth_recipe(guests, choosing(picked)) == recipe_with(picked)
}
