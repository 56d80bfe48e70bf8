import ../cooks { cousins }
import ../games { game_with, move, sample_game }
import ../helpers { guests_of, possible_turns, random_game, recipe_with }
import ../recipe { Part, Recipe }
import ../tasting { taste }
import ./scores { Goal }

test "whatever was chosen, everyone picks a quarrel, and two of them agree on something" (
  seed: u64,
) {
  guests = guests_of(random_game(seed))
  expect disputes(guests).map(dispute => dispute.accuser) == [0, 1, 2, 3]
  expect argument(guests).size == 5
}

test "no cousin speaks of an earlier cook's year, or of Guðrún, whom they can't know" (seed: u64) {
  for exchange in argument(guests_of(random_game(seed))) {
    for remark in exchange.remarks {
      expect not remark.text.contains("Guðrún")
      expect Cook.all.all(cook => not remark.text.contains("{cook.year}"))
    }
  }
}

fn fault_in(theirs: [Way], mine: [Way]) -> Text {
  fault(bake(recipe_with(mine)), bake(recipe_with(theirs)))
}

test "a complaint is true of the two loaves" {
  expect fault_in([:three_hours], []) == "is raw in the middle"
  expect fault_in([:hot_oven, :all_day], []) == "is burnt"
  expect fault_in([:water], []) == "tastes of soap"
  expect fault_in([:cocoa], []) == "is too dark" and fault_in([], [:cocoa]) == "is paler than mine"
  expect fault_in([:saccharin], []) == "is too pale"
  expect fault_in([:unleavened], []) == "is too dense"
    and fault_in([], [:unleavened]) == "is too fluffy"
  expect fault_in([:low_oven, :loaf_pan], []) == "is too dry"
    and fault_in([:potato], []) == "is too damp"
  expect fault_in([:marmalade], []) == "is far too sweet"
  expect fault_in([:carton], []) == "is close, but something's off"
}

// A loaf, and where its tasting notes put it on each scale, going by the words alone.
data Tasted {
  loaf: Loaf,
  color: Int,
  rise: Int,
  crumb: Int,
  sweetness: Int,
  is_dark: Bool,
  is_fluffy: Bool,
  is_damp: Bool,
  is_sweet: Bool,
  is_soapy: Bool,
}

const colors: List<List<Text>> = [
  ["Putty gray", "Pale as oatmeal", "Straw yellow"],
  ["Driftwood gray", "Hazel brown", "Amber"],
  ["Peat brown", "Chestnut brown", "Rust brown"],
  ["Nearly black"],
  ["Charred black"],
]

// The last of these beginnings that fits.
fn rank(words: Str, beginnings: [Text]) -> Int {
  beginnings.find_last_where(it => words.starts_with(it)) else panic("these words are new")
}

fn tasted(recipe: Recipe) -> Tasted {
  words = taste(recipe)
  Tasted {
    loaf: bake(recipe),
    color: colors.find_where(names => names.has(words.color)) else panic("this color is new"),
    rise: rank(words.rise, ["Flat", "Low", "Well risen", "Tall"]),
    crumb: rank(words.crumb, ["Dry", "Crumbly", "Firm", "Moist", "Sticky", "Raw"]),
    sweetness: rank(words.taste, ["Savory", "Barely sweet", "Sweet", "Sweet as cake"]),
    is_dark: words.color is "Peat brown" | "Chestnut brown" | "Rust brown" | "Nearly black",
    is_fluffy: words.rise.starts_with("Well risen") or words.rise.starts_with("Tall"),
    is_damp: words.crumb.starts_with("Moist") or words.crumb.starts_with("Sticky"),
    is_sweet: words.taste.starts_with("Sweet"),
    is_soapy: words.taste.contains("soapy"),
  }
}

// Just one of the two wordings of a difference fits any pair of loaves.
fn is_borne_out(complaint: Str, mine: Tasted, theirs: Tasted) -> Bool {
  match complaint {
    "is raw in the middle" => theirs.crumb == 5 and mine.crumb != 5
    "is burnt" => theirs.color == 4 and mine.color != 4
    "tastes of soap" => theirs.is_soapy and not mine.is_soapy
    "is too dark" => theirs.color > mine.color and theirs.is_dark
    "is darker than mine" => theirs.color > mine.color and not theirs.is_dark
    "is too pale" => theirs.color < mine.color and not theirs.is_dark
    "is paler than mine" => theirs.color < mine.color and theirs.is_dark
    "is too fluffy" => theirs.rise > mine.rise and theirs.is_fluffy
    "is taller than mine" => theirs.rise > mine.rise and not theirs.is_fluffy
    "is too dense" => theirs.rise < mine.rise and not theirs.is_fluffy
    "is flatter than mine" => theirs.rise < mine.rise and theirs.is_fluffy
    "is too damp" => theirs.crumb > mine.crumb and theirs.is_damp
    "is damper than mine" => theirs.crumb > mine.crumb and not theirs.is_damp
    "is too dry" => theirs.crumb < mine.crumb and not theirs.is_damp
    "is drier than mine" => theirs.crumb < mine.crumb and theirs.is_damp
    "is far too sweet" => theirs.sweetness > mine.sweetness and theirs.is_sweet
    "is sweeter than mine" => theirs.sweetness > mine.sweetness and not theirs.is_sweet
    "isn't sweet enough" => theirs.sweetness < mine.sweetness and not theirs.is_sweet
    "is less sweet than mine" => theirs.sweetness < mine.sweetness and theirs.is_sweet
    "is close, but something's off" => (theirs.color, theirs.rise, theirs.crumb, theirs.sweetness)
      == (mine.color, mine.rise, mine.crumb, mine.sweetness)
    else => false
  }
}

test "whichever two loaves come to the table, the tasting notes bear out the complaint" {
  set_time_limit(120s)
  recipes = Set.of(cousins.flat_map(cousin => possible_turns(cousin).map(turn => turn.recipe())))
  var loaves = List<Tasted>()
  for recipe in recipes { loaves.push(tasted(recipe)) }
  for mine in loaves {
    for theirs in loaves {
      expect is_borne_out(fault(mine.loaf, theirs.loaf), mine, theirs)
    }
  }
}

test "a complaint is of the accused's loaf, as the accuser sees it" (seed: u64) {
  guests = guests_of(random_game(seed))
  exchanges = argument(guests)
  for round, dispute in disputes(guests) {
    (accuser, accused) = (guests[dispute.accuser], guests[dispute.accused])
    (sentence, _) = exchanges[round].remarks[0].text.cut('.')
    said = sentence.strip_prefix("{accused.cook.called}, yours ") else panic("it's said to them")
    expect is_borne_out(said, tasted(accuser.recipe()), tasted(accused.recipe()))
  }
}

test "a complaint doesn't go against the tasting notes, as these once did" {
  // Theirs has the darker crumb, but mine is charred black.
  dried: List<Way> = [:wheat, :loaf_pan, :all_day]
  expect fault_in(dried + [:cocoa, :low_oven], dried + [:hot_oven]) == "is paler than mine"

  // Both are flat as a brick.
  expect fault_in([:cornmeal, :coffee], [:cornmeal, :coffee, :unleavened])
    == "is close, but something's off"

  // The first two are both raw, and the other two both moist.
  expect fault_in([:steamer, :three_hours], [:three_hours]) == "is close, but something's off"
  expect fault_in([:steamer], []) == "is close, but something's off"
}

// A turn in which this cousin bakes the first recipe, with just these changes.
fn baking(cousin: Cook, changes: [Way]) -> Turn {
  possible_turns(cousin).first_where(turn => turn.recipe() == recipe_with(changes))
    else panic("{cousin.called} can't bake that")
}

// The first sentence of a quarrel, which is the same whatever part it goes on to be about.
fn opening_words(accuser: Turn, accused: Turn) -> Text {
  exchange = quarrel([accuser, accused], Dispute { accuser: 0, accused: 1, part: :heat }, 0)
  exchange.remarks[0].text.cut('.').0
}

test "a loaf that's low and dense isn't too fluffy, even beside a flat one" {
  (mateo, wren) = (baking(:mateo, [:unleavened, :low_oven]), baking(:wren, [:buckwheat, :steamer]))
  expect taste(mateo.recipe()).rise.starts_with("Flat as a brick")
  expect taste(wren.recipe()).rise.starts_with("Low and dense")
  expect opening_words(mateo, wren) == "Wren, yours is taller than mine"
}

test "a loaf that's well risen is too fluffy beside a low one" {
  (wren, hana) = (baking(:wren, [:cornmeal, :steamer]), baking(:hana, []))
  expect taste(wren.recipe()).rise.starts_with("Low and dense")
  expect taste(hana.recipe()).rise.starts_with("Well risen")
  expect opening_words(wren, hana) == "Hana, yours is too fluffy"
}

test "a loaf that's nearly black isn't too pale, even beside a charred one" {
  mateo = baking(:mateo, [:egg_whites, :coffee_can, :hot_oven])
  wren = baking(:wren, [:buckwheat, :hot_oven])
  expect taste(mateo.recipe()).color == "Charred black"
  expect taste(wren.recipe()).color == "Nearly black"
  expect opening_words(mateo, wren) == "Wren, yours is paler than mine"
}

test "a firm loaf can be too dry" {
  (hana, theo) = (baking(:hana, []), baking(:theo, [:dates, :low_oven]))
  expect taste(hana.recipe()).crumb.starts_with("Moist")
  expect taste(theo.recipe()).crumb.starts_with("Firm")
  expect opening_words(hana, theo) == "Theo, yours is too dry"
}

test "a firm loaf isn't too damp, even beside a crumbly one" {
  (mateo, hana) = (baking(:mateo, [:egg_whites, :hot_oven]), baking(:hana, [:cocoa]))
  expect taste(mateo.recipe()).crumb.starts_with("Crumbly")
  expect taste(hana.recipe()).crumb.starts_with("Firm")
  expect opening_words(mateo, hana) == "Hana, yours is damper than mine"
}

test "a loaf that's barely sweet isn't far too sweet, even beside a savory one" {
  theo = baking(:theo, [:unsweetened, :slow_cooker])
  hana = baking(:hana, [:carrot, :water_bath])
  expect taste(theo.recipe()).taste.starts_with("Savory")
  expect taste(hana.recipe()).taste.starts_with("Barely sweet")
  expect opening_words(theo, hana) == "Hana, yours is sweeter than mine"
}

test "of several differences, the widest is the one complained of" {
  // Wheat takes 20 from the darkness and adds 33 to the rise.
  expect fault_in([:wheat], []) == "is too fluffy"

  // Saccharin and marmalade add 4 to the sweetness, which outweighs 18 less darkness.
  expect fault_in([:saccharin, :marmalade], []) == "is far too sweet"
}

test "a defense gives the grounds that the cousin really has" {
  [_, wren, theo, _] = guests_of(sample_game()) else panic("there are four")
  expect defense(grounds_for(wren, :liquid), 0) == "Then explain my card: “Wet it with water.”"
  expect defense(grounds_for(wren, :flour), 0)
    == "I had no choice. Sam can't have gluten. She'd have done the same."
  expect defense(grounds_for(theo, :extra), 0)
    == "That's how we made it at home. There's even a note: “Joanne won't eat it plain.”"
  expect evidence(grounds_for(theo, :extra), 0) == "I saw it done at home."
}

test "a cousin quotes no note for a habit whose reason was never written" {
  // Peter's note is about his oven, and not about the raisins.
  game = game_with(sample_game(), [move(:peter, [:raisins, :hot_oven], :reason(:heat))])
  theo = guests_of(game)[2]
  expect defense(grounds_for(theo, :extra), 0)
    == "It isn't on the card, but I watched it being made, and I trust my eyes."
}

// What's written on a cousin's card, as they'd read it out.
fn readings(guest: Turn) -> List<Text> {
  Part.all.map(part => "{guest.card.lines.get(part).way.line}.") + guest.card.notes.map(margin_text)
}

test "a cousin quotes only their own card, and appeals to it only for what it says" (seed: u64) {
  guests = guests_of(random_game(seed))
  exchanges = argument(guests)
  for round, dispute in disputes(guests) {
    (accuser, accused) = (guests[dispute.accuser], guests[dispute.accused])
    [charge, reply] = exchanges[round].remarks else panic("a quarrel has two sides")
    expect charge.speaker == accuser.cook and reply.speaker == accused.cook

    mine = accuser.recipe().get(dispute.part)
    expect charge.text.contains("Grandmother {did(mine)}.")
    expect charge.text.ends_with("I saw it done at home.")
      == (accuser.card.lines.get(dispute.part).way != mine)
    if reply.text.cut_text("“").1 is some(quoted) {
      expect readings(accused).any(words => quoted == "{words}”")
    }
  }
}

test "the narrator rules on the two steps that were quarreled over" {
  exchanges = argument(guests_of(sample_game()))
  expect exchanges[..4].map(exchange => exchange.aside) == [
    "Wren has it as Guðrún did. David used a coffee can in 1995, because the movers had lost the pot.",
    "Mateo has it as Guðrún did. Kristin used tap water in 1998, because her daughter couldn't have milk.",
    "Hana has it as Guðrún did. Peter used raisins in 1976, because a five-year-old wouldn't eat it.",
    "Guðrún did neither. Einar used grated carrot in 1949, because sugar was rationed. "
      + "Theo used banana in 2024, because the baby couldn't have sugar.",
  ]
}

test "the narrator says who is right, if anyone is" {
  rye_ships = "Sigga used Iceland moss in 1918, because the war had stopped the rye ships."
  (rye, moss, teff) = (
    Step { way: :rye, by: :gudrun },
    Step { way: :moss, by: :sigga },
    Step { way: :teff, by: :wren },
  )
  expect ruling(:theo, rye, :mateo, moss) == "Theo happens to be right. {rye_ships}"
  expect ruling(:mateo, moss, :theo, rye) == "Theo has it as Guðrún did. {rye_ships}"
  expect ruling(:mateo, moss, :wren, teff)
    == "Guðrún did neither. {rye_ships} Wren used teff in 2022, because Sam can't have gluten."
}

test "cousins who agree on one of Guðrún's own steps are told that they're right" {
  exchange = agreement(Alliance { way: :soda, members: guests_of(sample_game())[1..] })
  expect exchange.remarks[0].text.starts_with(
    "Well, Theo, Hana and I agree that she used baking soda."
  )
  expect exchange.aside == "For once, it is."
}

test "cousins whose cards say the same agree, even if two different cooks wrote it" {
  // Einar thinks of a low oven as Helga did, and writes it on the card that reaches Theo.
  game = game_with(sample_game(), [
    move(:einar, [:carrot, :low_oven], :change(:heat)),
    move(:peter, [:carrot, :raisins], :reason(:extra)),
    move(:joanne, [:carrot, :raisins, :rice_cooker], :reason(:heat)),
    move(:theo, [:banana, :raisins], :change(:sweet)),
    move(:hana, [:pipes], :change(:heat)),
  ])

  guests = guests_of(game)
  exchange = argument(guests)[4]
  expect exchange.remarks[0].text
    == "Well, Wren, Theo and I agree that she used a low oven. So that much is certain."
  expect exchange.aside
    == "She never did. Helga used a low oven in 1946, because the ground in Winnipeg is cold. "
      + "Einar used a low oven in 1949, because the ground in Hull is cold."
  expect Goal.majority.is_done(guests, none)
}
