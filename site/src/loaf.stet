// Works out a loaf from a recipe. Nothing else goes in: not the cook, the year or the card.
import ./recipe { Part, Parts, Recipe, Way }

pub type Percent = Int where 0 <= it <= 100

pub data Loaf {
  darkness: Percent,
  // Above zero the crumb leans toward yellow and orange, and below it toward gray.
  warmth: Int,
  // How much taller it is than its dough was, in percent.
  rise: Int,
  moisture: Percent,
  crust: Percent,
  sweetness: Int,
  sourness: Int,
  // How much of its color came from sugar that browned.
  caramel: Int,
  is_raw: Bool,
  is_burnt: Bool,
  is_soapy: Bool,
}

// What one way brings to the bread. Most bring only two or three things.
data Traits {
  pigment: Int = 0,
  warmth: Int = 0,
  sugar: Int = 0,
  sweetness: Int = 0,
  acid: Int = 0,
  water: Int = 0,
  // How much of the leaven's gas the dough can hold, in percent.
  strength: Int = 0,
  gas: Int = 0,
  // How far a heat cooks the dough in an hour, and how much water it draws out.
  pace: Int = 0,
  draft: Int = 0,
  // How much of that draft a vessel lets in.
  openness: Int = 0,
  hours: Int = 0,
}

table traits(way: Way) -> Traits {
  :rye          => Traits { pigment: 26, strength: 80 }
  :moss         => Traits { pigment: 34, warmth: -22, strength: 50, water: 6 }
  :wheat        => Traits { pigment: 6, warmth: 6, strength: 125, water: -8 }
  :potato       => Traits { pigment: 14, warmth: -4, strength: 65, water: 16 }
  :buckwheat    => Traits { pigment: 28, warmth: -26, strength: 45, water: -10 }
  :teff         => Traits { pigment: 36, strength: 55 }
  :cornmeal     => Traits { warmth: 26, strength: 35, water: -20 }
  :sugar        => Traits { sugar: 10, sweetness: 6 }
  :treacle      => Traits { pigment: 20, sugar: 9, sweetness: 5, acid: 4 }
  :carrot       => Traits { warmth: 14, sugar: 3, sweetness: 2, water: 10 }
  // Saccharin is sweet, but there's nothing in it to brown.
  :saccharin    => Traits { sweetness: 7 }
  :dates        => Traits { pigment: 4, sugar: 7, sweetness: 5 }
  :banana       => Traits { warmth: -5, sugar: 5, sweetness: 3, water: 12 }
  :unsweetened or :unleavened or :salt or :water => Traits {}
  :soda         => Traits { gas: 15 }
  :sourdough    => Traits { gas: 65, acid: 8 }
  :egg_whites   => Traits { gas: 40, water: -4 }
  :raisins      => Traits { sugar: 1, sweetness: 2 }
  :cocoa        => Traits { pigment: 22, sweetness: -1, water: -6 }
  :marmalade    => Traits { warmth: 10, sugar: 3, sweetness: 3, acid: 2 }
  :sour_milk    => Traits { sugar: 1, acid: 10 }
  :coffee       => Traits { pigment: 14, acid: 4 }
  :apple_juice  => Traits { warmth: 5, sugar: 3, sweetness: 3, acid: 7 }
  :pot          => Traits { openness: 2 }
  :coffee_can   => Traits { openness: 3 }
  :loaf_pan     => Traits { openness: 6 }
  :carton       => Traits { openness: 1 }
  :ground       => Traits { pace: 9 }
  :low_oven     => Traits { pace: 14, draft: 3 }
  :hot_oven     => Traits { pace: 26, draft: 9 }
  :steamer      => Traits { pace: 8, water: 12 }
  :rice_cooker  => Traits { pace: 5, water: 6 }
  :slow_cooker  => Traits { pace: 7, draft: 1 }
  :toaster_oven => Traits { pace: 19, draft: 7 }
  :pipes        => Traits { pace: 3 }
  :water_bath   => Traits { pace: 6, water: 4 }
  :overnight    => Traits { hours: 12 }
  :three_hours  => Traits { hours: 3 }
  :seven_hours  => Traits { hours: 7 }
  :all_day      => Traits { hours: 24 }
}

// The middle of the loaf has set once the heat's pace times the hours comes to this.
const cooked_through = 40

// A heat with at least this pace can scorch a loaf, once it has dried it this far.
const scorching_pace = 19
const scorching_dryness = 320

// Soda gives off gas for each measure of acid, until it's used up. With too little, it's tasted.
const gas_per_acid = 6
const acid_that_soda_uses = 10
const acid_that_hides_soda = 4

// Adds up one trait over everything that goes into the bowl.
fn total(recipe: Recipe, amount: fn(Traits) -> Int) -> Int {
  amount(traits(recipe.flour))
    + amount(traits(recipe.sweet))
    + amount(traits(recipe.leaven))
    + amount(traits(recipe.extra))
    + amount(traits(recipe.liquid))
}

pub fn bake(recipe: Recipe) -> Loaf {
  claim (result.rise > 0) == (recipe.leaven != :unleavened)
  claim if result.is_soapy { recipe.leaven == :soda and recipe.liquid != :sour_milk }
  claim if recipe.heat == :ground { result.crust == 0 and not result.is_burnt }
  claim not (result.is_raw and result.is_burnt)

  heat = traits(recipe.heat)
  hours = traits(recipe.time).hours
  cooking = heat.pace * hours
  is_raw = cooking < cooked_through
  dryness = heat.draft * traits(recipe.vessel).openness * hours
  caramel = browning(cooking) * total(recipe, it => it.sugar) / 20

  acid = total(recipe, it => it.acid)
  has_soda = recipe.leaven == :soda
  spent_acid = if has_soda { min(acid, acid_that_soda_uses) } else { 0 }
  gas = traits(recipe.leaven).gas + spent_acid * gas_per_acid
  lift = gas * traits(recipe.flour).strength / 100

  Loaf {
    darkness: percent(total(recipe, it => it.pigment) + browning(cooking) / 4 + caramel),
    warmth: total(recipe, it => it.warmth),
    // A middle that never set sinks as it cools.
    rise: if is_raw { lift / 2 } else { lift },
    moisture: percent(70 + total(recipe, it => it.water) + heat.water - dryness / 6),
    crust: percent(dryness / 4),
    sweetness: total(recipe, it => it.sweetness),
    sourness: acid - spent_acid * 2 / 3,
    caramel,
    is_raw,
    is_burnt: heat.pace >= scorching_pace and dryness >= scorching_dryness,
    is_soapy: has_soda and acid < acid_that_hides_soda,
  }
}

// With all else the same, a longer bake is never paler or wetter, and never less done.
pub proof fn longer_is_never_paler_or_wetter(shorter: Recipe, longer: Recipe) {
  require every part: Part { part == :time or shorter.get(part) == longer.get(part) }
  require traits(shorter.time).hours <= traits(longer.time).hours

  spec early = bake(shorter)
  spec late = bake(longer)

  claim early.darkness <= late.darkness and early.moisture >= late.moisture
  claim (early.is_raw or not late.is_raw) and (late.is_burnt or not early.is_burnt)

  spec heat = traits(shorter.heat)
  spec few = traits(shorter.time).hours
  spec many = traits(longer.time).hours
  spec sugar = total(shorter, it => it.sugar)

  prove longer == Parts { ..shorter, time: longer.time }
  prove 0 <= sugar <= 100 and 0 <= few <= many <= 24 and 0 <= heat.pace <= 100
  prove 0 <= heat.draft * traits(shorter.vessel).openness
  products_keep_order(heat.pace, few, many)
  products_keep_order(heat.draft * traits(shorter.vessel).openness, few, many)
  browning_keeps_order(heat.pace * few, heat.pace * many)
  products_keep_order(sugar, browning(heat.pace * few), browning(heat.pace * many))
}

proof fn products_keep_order(factor: Int, less: Int, more: Int) {
  require 0 <= factor and 0 <= less <= more

  claim 0 <= factor * less <= factor * more
}

proof fn browning_keeps_order(less: Int, more: Int) {
  require 0 <= less <= more <= 2400

  claim 0 <= browning(less) <= browning(more) <= 100
}

// Browning is quick at first and then slows, so this nears 100 and never gets there.
fn browning(cooking: Int) -> Int { 100 * cooking / (cooking + 100) }

fn percent(amount: Int) -> Percent { amount.clamp(0, 100) }
