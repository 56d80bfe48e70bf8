// Puts a loaf into words. Like the loaf itself, they come from the recipe alone.
import ./loaf { Loaf, bake }
import ./recipe { Part, Recipe, Way }
import ./words { capitalized, listed }

pub data Tasting { color: Text, rise: Text, texture: Text, taste: Text }

pub fn taste(recipe: Recipe) -> Tasting {
  loaf = bake(recipe)
  Tasting {
    color: color(loaf),
    rise: "{height(loaf.rise)}, up {loaf.rise}%",
    texture: texture(loaf),
    taste: "{capitalized(listed(balance(loaf)))}, with {listed(flavors(recipe, loaf))}",
  }
}

fn color(loaf: Loaf) -> Text {
  if loaf.is_burnt { return "Charred black" }
  lean = if loaf.warmth <= -12 { Lean.gray } else if loaf.warmth >= 12 { :gold } else { :brown }
  shade(loaf.darkness, lean)
}

type Lean = gray | brown | gold

table shade(darkness: Int, lean: Lean) -> Str {
  0..=34  | :gray  => "Putty gray"
  0..=34  | :brown => "Pale as oatmeal"
  0..=34  | :gold  => "Straw yellow"
  35..=57 | :gray  => "Driftwood gray"
  35..=57 | :brown => "Hazel brown"
  35..=57 | :gold  => "Amber"
  58..=79 | :gray  => "Peat brown"
  58..=79 | :brown => "Chestnut brown"
  58..=79 | :gold  => "Rust brown"
  _       | _      => "Nearly black"
}

table height(rise: Int) -> Str {
  0..=19  => "Flat as a brick"
  20..=44 => "Low and dense"
  45..=69 => "Well risen"
  else    => "Tall and springy"
}

fn texture(loaf: Loaf) -> Text {
  if loaf.is_raw { return "Raw and gummy in the middle" }
  "{crumb(loaf.moisture)}, with {crust(loaf.crust)}"
}

table crumb(moisture: Int) -> Str {
  0..=24  => "Dry as a rusk"
  25..=49 => "Crumbly"
  50..=64 => "Firm"
  65..=84 => "Moist"
  else    => "Sticky as pudding"
}

table crust(thickness: Int) -> Str {
  0..=9   => "no crust"
  10..=29 => "a thin crust"
  30..=59 => "a thick crust"
  else    => "a crust like bark"
}

fn balance(loaf: Loaf) -> List<Text> {
  var found: List<Text> = [sweetness(loaf.sweetness)]
  if loaf.sourness >= 8 { found.push("sharp") } else if loaf.sourness >= 4 { found.push("tangy") }
  if loaf.is_soapy { found.push("soapy") }
  found
}

table sweetness(amount: Int) -> Str {
  -1..=1 => "savory"
  2..=4  => "barely sweet"
  5..=8  => "sweet"
  else   => "sweet as cake"
}

// Sugar tastes of toffee once it has browned this much.
const toffee_caramel = 20

fn flavors(recipe: Recipe, loaf: Loaf) -> List<Text> {
  var found = List<Text>()
  if recipe.flour is :rye | :moss | :wheat | :potato { found.push("rye") }
  for part in Part.all {
    if flavor(recipe.get(part)) is some(note) { found.push(note) }
  }

  if loaf.is_burnt {
    found.push("charcoal")
  } else if loaf.caramel >= toffee_caramel {
    found.push("toffee")
  }

  found
}

// The ways that can be picked out in a slice.
table flavor(way: Way) -> Str? {
  :moss        => "bitter moss"
  :potato      => "potato"
  :buckwheat   => "earthy buckwheat"
  :teff        => "nutty teff"
  :cornmeal    => "corn"
  :treacle     => "licorice"
  :carrot      => "carrot"
  :saccharin   => "a tinny aftertaste"
  :dates       => "dates"
  :banana      => "banana"
  :raisins     => "raisins"
  :cocoa       => "chocolate"
  :marmalade   => "orange peel"
  :coffee      => "coffee"
  :apple_juice => "apple"
  :ground      => "a breath of sulfur"
  else         => none
}
