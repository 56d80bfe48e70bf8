// The games whose results the tests work out by hand. Each is played from moves that name their
// cooks, and so is any change that a test makes to one.
import ./cooks { Cook }
import ./family { Decision, Family, replay }
import ./recipe { Part, Way, parts_from }
import ./turn { Turn, Writing }

// A cook follows their card, apart from these ways.
pub data Move { cook: Cook, uses: List<Way>, writing: Writing }

pub fn move(cook: Cook, uses: List<Way>, writing: Writing) -> Move { Move { cook, uses, writing } }

fn Move.decision(self, family: Family) -> Decision {
  knew = family.knowledge_of(@cook) else panic("a parent bakes before their child")
  recipe = parts_from(part => {
    @uses.first_where(way => way.part == part) else knew.card.lines.get(part).way
  })

  Decision { cook: @cook, recipe, writing: @writing }
}

fn move_in(turn: Turn) -> Move {
  off_card = Part.all.filter(part => turn.made.get(part).source != :card)
  move(turn.cook, off_card.map(part => turn.recipe().get(part)), turn.writing)
}

// It fails if a move isn't fair.
pub fn play(moves: [Move]) -> List<Decision> {
  var family = Family(), decisions = List<Decision>()
  for next in moves {
    decision = next.decision(family)
    family.add(decision)
    decisions.push(decision)
  }

  decisions
}

// Plays a game again, with these moves in place of its own. Everyone else makes the same move as
// before, so a changed line comes down to those who follow the card.
pub fn game_with(game: [Decision], changes: [Move]) -> List<Decision> {
  family = replay(game)
  expect changes.all(change => family.turns.has(change.cook))
  play(game.map(decision => {
    changes.first_where(it => it.cook == decision.cook) else move_in(family.turns[decision.cook])
  }))
}

// A game as it might be edited by hand, so that one cook breaks the rules.
pub fn game_with_unfair(game: [Decision], unfair: Move) -> List<Decision> {
  decision = unfair.decision(replay(game))
  edited = game.map(it => if it.cook == unfair.cook { decision } else { it })
  expect edited.has(decision) and not replay(edited).turns.has(unfair.cook)
  edited
}

// A game up to and including this cook's turn.
pub fn up_to(cook: Cook, game: [Decision]) -> List<Decision> {
  game.filter(decision => decision.cook.year <= cook.year)
}

pub fn decision_of(cook: Cook, game: [Decision]) -> Decision {
  game.first_where(decision => decision.cook == cook) else panic("{cook.called} hasn't baked")
}

// A game that has a bit of everything. Sigga's moss is never written down, and lasts by memory as
// far as Kristin. Einar's carrots reach the card. Nobody on his side writes over the hot ground, so
// Hana can bury her loaf.
pub fn sample_game() -> List<Decision> {
  play([
    move(:sigga, [:moss], :reason(:flour)),
    move(:helga, [:moss, :low_oven], :change(:heat)),
    move(:einar, [:carrot, :steamer], :change(:sweet)),
    move(:carol, [:moss, :all_day], :change(:time)),
    move(:peter, [:raisins, :hot_oven], :reason(:extra)),
    move(:david, [:coffee_can], :change(:vessel)),
    move(:kristin, [:moss, :water], :change(:liquid)),
    move(:joanne, [:raisins, :rice_cooker], :reason(:heat)),
    move(:mateo, [:sourdough], :change(:leaven)),
    move(:wren, [:cornmeal], :reason(:flour)),
    move(:theo, [:banana, :raisins, :steamer], :change(:sweet)),
    move(:hana, [], :nothing),
  ])
}

// Both branches write a low oven, and the reunion has one tie, over the time. The games below are
// all changes to this one.
pub fn first_game() -> List<Decision> {
  play([
    move(:sigga, [:moss], :reason(:flour)),
    move(:helga, [:low_oven], :change(:heat)),
    move(:einar, [:carrot, :low_oven], :change(:heat)),
    move(:carol, [:three_hours], :change(:time)),
    move(:peter, [:raisins], :reason(:extra)),
    move(:david, [:coffee_can], :change(:vessel)),
    move(:kristin, [:water], :reason(:liquid)),
    move(:joanne, [:raisins, :rice_cooker], :change(:heat)),
    move(:mateo, [:sourdough], :change(:leaven)),
    move(:wren, [:water, :teff], :reason(:flour)),
    move(:theo, [:raisins, :banana], :reason(:sweet)),
    move(:hana, [:water_bath], :change(:heat)),
  ])
}

// Sigga's moss covers the rye for everyone.
pub fn moss_game() -> List<Decision> {
  game_with(first_game(), [move(:sigga, [:moss], :change(:flour))])
}

// Joanne's note leaves Einar's low oven on Theo's card.
pub fn two_ovens_game() -> List<Decision> {
  game_with(first_game(), [move(:joanne, [:raisins, :rice_cooker], :reason(:heat))])
}

// Joanne's note vouches for Einar's pan of steam.
pub fn steam_game() -> List<Decision> {
  game_with(two_ovens_game(), [move(:einar, [:carrot, :steamer], :change(:heat))])
}

// Joanne's rice cooker covers the line that Einar's note was written beside.
pub fn covered_note_game() -> List<Decision> {
  game_with(first_game(), [
    move(:einar, [:carrot, :low_oven], :reason(:heat)),
    move(:peter, [:raisins, :low_oven], :reason(:extra)),
  ])
}

// Helga's note keeps the hot ground on Mateo's and Wren's cards.
pub fn hot_ground_game() -> List<Decision> {
  game_with(first_game(), [
    move(:helga, [:low_oven], :reason(:heat)),
    move(:carol, [:low_oven, :three_hours], :change(:time)),
    move(:david, [:low_oven, :coffee_can], :change(:vessel)),
    move(:kristin, [:low_oven, :water], :reason(:liquid)),
    move(:mateo, [:low_oven, :sourdough], :change(:leaven)),
    move(:wren, [:low_oven, :water, :teff], :reason(:flour)),
  ])
}

// Hana's note vouches for Joanne's rice cooker, which then ties with the hot ground.
pub fn tied_heat_game() -> List<Decision> {
  game_with(hot_ground_game(), [move(:hana, [:water_bath], :reason(:heat))])
}

// Sigga's moss covers the rye for everyone, and Kristin adds a second note on the heat.
pub fn lost_rye_game() -> List<Decision> {
  game_with(hot_ground_game(), [
    move(:sigga, [:moss], :change(:flour)),
    move(:kristin, [:low_oven, :water], :reason(:heat)),
  ])
}

// Kristin covers the hot ground on Wren's card, so that three heats are spoken for.
pub fn three_heats_game() -> List<Decision> {
  game_with(hot_ground_game(), [
    move(:kristin, [:steamer, :water], :change(:heat)),
    move(:wren, [:teff], :reason(:flour)),
  ])
}

// Wren has a low oven from Kristin, and Theo has it from Einar, who was earlier.
pub fn late_oven_game() -> List<Decision> {
  game_with(hot_ground_game(), [
    move(:kristin, [:low_oven, :water], :change(:heat)),
    move(:joanne, [:raisins, :rice_cooker], :reason(:heat)),
  ])
}

// Hana's note leaves Einar's low oven on her card too.
pub fn three_ovens_game() -> List<Decision> {
  game_with(late_oven_game(), [move(:hana, [:water_bath], :reason(:heat))])
}

// Notes vouch for Mateo's hot ground and Theo's pan of steam, but none does for Wren's low oven.
pub fn two_notes_game() -> List<Decision> {
  game_with(late_oven_game(), [move(:einar, [:carrot, :steamer], :change(:heat))])
}
