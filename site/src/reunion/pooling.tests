import ../card { Note }
import ../family { Decision }
import ../games {
  first_game, game_with, late_oven_game, lost_rye_game, move, steam_game, three_heats_game,
  two_ovens_game,
}
import ../helpers { guests_of, random_game }
import ../recipe { Way }
import ./vote { winner }

// All that's told of a part, apart from what the cousins say themselves.
fn told(game: [Decision], part: Part, chosen: Way? = none) -> List<Text> {
  guests = guests_of(game)
  won = winner(guests, part, chosen) else return [standing(guests, part)]
  [standing(guests, part), outcome(guests, won), origins(won) else ""].filter(it => it != "")
}

test "a cousin who gives up a habit says what it was, and quotes the note" {
  theo = voice_of(guests_of(first_game())[2], :extra) else panic("he didn't cover that line")
  expect concession(theo)
    == "We always used raisins, but it says here: “Joanne won't eat it plain.”"
  expect concession(Voice { ..theo, stance: :reads }) is none

  // No game has this yet, since no cousin is in a place to remember an unwritten time.
  note = Note { trouble: :night_shift, by: :carol }
  expect concession(Voice { ..theo, stance: :gives_up(:seven_hours, note) })
    == "We always gave it seven hours, but it says here: “Twelve hours won't fit round my shifts.”"
}

test "a side says whether it speaks from habit" {
  guests = guests_of(lost_rye_game())
  expect sides(guests, :liquid).map(plea) == ["We say soured milk.", "We always used tap water."]
  expect sides(guests, :vessel).map(plea) == ["I say a coffee can.", "We say a lidded pot."]
}

test "where nobody differs, one sentence has the way and its voices" {
  expect told(first_game(), :flour) == ["All four speak for rye meal, and that settles it."]
  expect told(first_game(), :leaven) == [
    "Mateo covered this line, and so says nothing.",
    "Wren, Theo and Hana speak for baking soda, and that settles it.",
  ]
}

test "a win by voices gives the count, and a win by a note says so" {
  expect told(first_game(), :vessel) == ["They settle on a lidded pot, by three voices to one."]
  expect told(steam_game(), :heat) == [
    "Hana covered this line, and so says nothing. No note vouches for a low oven.",
    "They go by the margin, and settle on a pan of steam.",
    "Einar used a pan of steam in 1949, because the ground in Hull is cold.",
  ]
}

test "a tie names its ways, and only a workaround that's chosen gets an aside" {
  tie = "Three hours and twelve hours are tied, with two voices each."
  expect told(first_game(), :time) == [tie]
  expect told(first_game(), :time, :overnight)
    == [tie, "They take your word, and settle on twelve hours."]
  expect told(first_game(), :time, :three_hours)[2]
    == "Carol gave it three hours in 1972, because she worked nights."
}

test "several ways can lack a note, and several cousins can be silent" {
  expect told(three_heats_game(), :heat) == [
    "Hana covered this line, and so says nothing. No note vouches for a pan of steam or a rice cooker.",
    "They go by the margin, and settle on hot ground.",
  ]

  game = game_with(three_heats_game(), [move(:mateo, [:low_oven, :sourdough], :change(:heat))])
  expect told(game, :heat) == [
    "Mateo and Hana covered this line, and so say nothing. "
      + "A pan of steam and a rice cooker are tied, with one voice each.",
  ]
}

test "the narrator names each cook that the voices have a workaround from once, earliest first" {
  expect told(two_ovens_game(), :heat).last()
    == "Helga used a low oven in 1946, because the ground in Winnipeg is cold. "
      + "Einar used a low oven in 1949, because the ground in Hull is cold."
  expect told(late_oven_game(), :heat).last()
    == "Einar used a low oven in 1949, because the ground in Hull is cold. "
      + "Kristin used a low oven in 1998, because the ground in Seattle is cold."
}

test "whatever wins is named, and has an aside just if Guðrún didn't think of it" (seed: u64) {
  guests = guests_of(random_game(seed))
  for part in Part.all {
    for side in leaders(guests, part) {
      expect outcome(guests, side).contains(side.way.label)
      expect (origins(side) is none) == side.voices.all(voice => voice.step.by == :gudrun)
    }
  }
}
