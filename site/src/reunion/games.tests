// The games in which the fifth loaf is worked out by hand.
import ../cooks { Cook }
import ../family { Decision, Family }
import ../recipe { Way, parts_from }
import ../turn { Writing }
import ./vote { TieBreaks }

// A cook follows their card, apart from these ways.
data Move { cook: Cook, uses: List<Way>, writing: Writing }

fn move(cook: Cook, uses: List<Way>, writing: Writing) -> Move { Move { cook, uses, writing } }

fn first_moves() -> List<Move> {
  [
    move(:sigga, [:moss], :reason(:flour)),
    move(:helga, [:low_oven], :change(:heat)),
    move(:einar, [:carrot, :low_oven], :change(:heat)),
    move(:carol, [:three_hours], :change(:time)),
    move(:peter, [:raisins], :reason(:extra)),
    move(:david, [:coffee_can], :change(:vessel)),
    move(:kristin, [:water], :reason(:liquid)),
    move(:joanne, [:raisins, :rice_cooker], :change(:heat)),
    move(:mateo, [:sourdough], :change(:leaven)),
    move(:wren, [:water, :teff], :reason(:flour)),
    move(:theo, [:raisins, :banana], :reason(:sweet)),
    move(:hana, [:water_bath], :change(:heat)),
  ]
}

// Plays the first game, with these moves in place of its own. It fails if a move isn't fair.
fn game_with(changes: [Move]) -> List<Decision> {
  var family = Family(), decisions = List<Decision>()
  for usual in first_moves() {
    Move { cook, uses, writing } = (changes.last_where(it => it.cook == usual.cook) else usual)
    knew = family.knowledge_of(cook) else panic("a parent bakes before their child")
    recipe = parts_from(part => {
      uses.first_where(way => way.part == part) else knew.card.lines.get(part).way
    })

    decision = Decision { cook, recipe, writing }
    family.add(decision)
    decisions.push(decision)
  }

  decisions
}

pub fn first_game() -> List<Decision> { game_with([]) }

// Sigga's moss covers the rye for everyone.
pub fn moss_game() -> List<Decision> { game_with([move(:sigga, [:moss], :change(:flour))]) }

// Joanne's note leaves Einar's low oven on Theo's card.
pub fn two_ovens_game() -> List<Decision> {
  game_with([move(:joanne, [:raisins, :rice_cooker], :reason(:heat))])
}

// Joanne's note vouches for Einar's pan of steam.
pub fn steam_game() -> List<Decision> {
  game_with([
    move(:einar, [:carrot, :steamer], :change(:heat)),
    move(:joanne, [:raisins, :rice_cooker], :reason(:heat)),
  ])
}

// Joanne's rice cooker covers the line that Einar's note was written beside.
pub fn covered_note_game() -> List<Decision> {
  game_with([
    move(:einar, [:carrot, :low_oven], :reason(:heat)),
    move(:peter, [:raisins, :low_oven], :reason(:extra)),
  ])
}

fn hot_ground_moves() -> List<Move> {
  [
    move(:helga, [:low_oven], :reason(:heat)),
    move(:carol, [:low_oven, :three_hours], :change(:time)),
    move(:david, [:low_oven, :coffee_can], :change(:vessel)),
    move(:kristin, [:low_oven, :water], :reason(:liquid)),
    move(:mateo, [:low_oven, :sourdough], :change(:leaven)),
    move(:wren, [:low_oven, :water, :teff], :reason(:flour)),
  ]
}

// Helga's note keeps the hot ground on Mateo's and Wren's cards.
pub fn hot_ground_game() -> List<Decision> { game_with(hot_ground_moves()) }

// Sigga's moss covers the rye for everyone, and Kristin adds a second note on the heat.
pub fn lost_rye_game() -> List<Decision> {
  game_with(
    hot_ground_moves() + [
      move(:sigga, [:moss], :change(:flour)),
      move(:kristin, [:low_oven, :water], :reason(:heat)),
    ]
  )
}

// Kristin covers the hot ground on Wren's card, so that three heats are spoken for.
pub fn three_heats_game() -> List<Decision> {
  game_with(
    hot_ground_moves()
      + [move(:kristin, [:steamer, :water], :change(:heat)), move(:wren, [:teff], :reason(:flour))]
  )
}

// Wren has a low oven from Kristin, and Theo has it from Einar, who was earlier.
pub fn late_oven_game() -> List<Decision> {
  game_with(
    hot_ground_moves() + [
      move(:kristin, [:low_oven, :water], :change(:heat)),
      move(:joanne, [:raisins, :rice_cooker], :reason(:heat)),
    ]
  )
}

// Hana's note leaves Einar's low oven on her card too.
pub fn three_ovens_game() -> List<Decision> {
  var game = late_oven_game()
  game[11].writing = :reason(:heat)
  game
}

// Notes vouch for Mateo's hot ground and Theo's pan of steam, but none does for Wren's low oven.
pub fn two_notes_game() -> List<Decision> {
  game_with(
    hot_ground_moves() + [
      move(:einar, [:carrot, :steamer], :change(:heat)),
      move(:kristin, [:low_oven, :water], :change(:heat)),
      move(:joanne, [:raisins, :rice_cooker], :reason(:heat)),
    ]
  )
}

// The player has chosen these ways, and no others.
pub fn choosing(ways: [Way]) -> TieBreaks {
  parts_from(part => ways.last_where(way => way.part == part))
}
