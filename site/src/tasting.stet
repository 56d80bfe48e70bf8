// Puts a loaf into words. Like the loaf itself, they come from the recipe alone.
import ./loaf { Loaf, bake }
import ./recipe { Part, Recipe, Way }
import ./words { capitalized, listed }

pub data Tasting { color: Text, rise: Text, crumb: Text, taste: Text }

// The four things that the tasting notes tell, in the order that they're shown.
pub table Aspect | title: Str {
  color          | "Color"
  rise           | "Rise"
  crumb          | "Crumb"
  taste          | "Taste"
}

pub fn Tasting.words(self, aspect: Aspect) -> Str {
  match aspect {
    :color => @color
    :rise => @rise
    :crumb => @crumb
    :taste => @taste
  }
}

pub fn taste(recipe: Recipe) -> Tasting {
  loaf = bake(recipe)
  Tasting {
    color: color(loaf),
    rise: "{height(loaf.rise).words}, up {loaf.rise}%",
    crumb: crumb_and_crust(loaf),
    taste: "{capitalized(listed(balance(loaf)))}, with {listed(flavors(recipe, loaf))}",
  }
}

// The scales on which one loaf can be set against another.
pub type Scale = color | rise | crumb | sweetness

// How far up a scale the words for a loaf are. Burnt is beyond any color, and raw beyond any crumb.
pub fn Scale.grade(self, loaf: Loaf) -> Int {
  match self {
    :color => Int(depth(loaf))
    :rise => Int(height(loaf.rise))
    :crumb => Int(crumb(loaf))
    :sweetness => Int(sweetness(loaf.sweetness))
  }
}

// Whether the words for a loaf call it dark, fluffy, damp or sweet, and not the opposite.
pub fn Scale.is_high(self, loaf: Loaf) -> Bool {
  match self {
    :color => depth(loaf) is :dark | :black | :charred
    :rise => height(loaf.rise) is :risen | :tall
    :crumb => crumb(loaf) is :moist | :sticky | :raw
    :sweetness => sweetness(loaf.sweetness) is :sweet | :cake
  }
}

// What the tasting notes call a loaf on this scale.
pub spec fn Scale.words(self, loaf: Loaf) -> Text {
  match self {
    :color => color(loaf)
    :rise => height(loaf.rise).words
    :crumb => crumb(loaf).words
    :sweetness => sweetness(loaf.sweetness).words
  }
}

// A loaf that's darker, taller, wetter or sweeter is never put lower on that scale.
pub proof fn the_words_keep_order(less: Loaf, more: Loaf) {
  claim if less.darkness <= more.darkness and not less.is_burnt {
    Scale.color.grade(less) <= Scale.color.grade(more)
  }

  claim if less.rise <= more.rise { Scale.rise.grade(less) <= Scale.rise.grade(more) }
  claim if less.moisture <= more.moisture and not less.is_raw {
    Scale.crumb.grade(less) <= Scale.crumb.grade(more)
  }

  claim if less.sweetness <= more.sweetness {
    Scale.sweetness.grade(less) <= Scale.sweetness.grade(more)
  }
}

fn color(loaf: Loaf) -> Text {
  claim (result == "Charred black") == loaf.is_burnt

  lean = if loaf.warmth <= -12 { Lean.gray } else if loaf.warmth >= 12 { :gold } else { :brown }
  shade(depth(loaf), lean)
}

type Lean = gray | brown | gold
type Depth = pale | middling | dark | black | charred

fn depth(loaf: Loaf) -> Depth {
  if loaf.is_burnt { return :charred }
  match loaf.darkness {
    0..=34 => :pale
    35..=57 => :middling
    58..=79 => :dark
    else => :black
  }
}

table shade(depth: Depth, lean: Lean) -> Str {
  :pale     | :gray  => "Putty gray"
  :pale     | :brown => "Pale as oatmeal"
  :pale     | :gold  => "Straw yellow"
  :middling | :gray  => "Driftwood gray"
  :middling | :brown => "Hazel brown"
  :middling | :gold  => "Amber"
  :dark     | :gray  => "Peat brown"
  :dark     | :brown => "Chestnut brown"
  :dark     | :gold  => "Rust brown"
  :black    | _      => "Nearly black"
  :charred  | _      => "Charred black"
}

table Height | words: Str {
  flat       | "Flat as a brick"
  low        | "Low and dense"
  risen      | "Well risen"
  tall       | "Tall and springy"
}

table height(rise: Int) -> Height {
  ..=19   => :flat
  20..=44 => :low
  45..=69 => :risen
  else    => :tall
}

fn crumb_and_crust(loaf: Loaf) -> Text {
  if loaf.is_raw { crumb(loaf).words } else { "{crumb(loaf).words}, with {crust(loaf.crust)}" }
}

table Crumb | words: Str {
  dry       | "Dry as a rusk"
  crumbly   | "Crumbly"
  firm      | "Firm"
  moist     | "Moist"
  sticky    | "Sticky as pudding"
  raw       | "Raw and gummy in the middle"
}

fn crumb(loaf: Loaf) -> Crumb {
  claim (result == :raw) == loaf.is_raw

  if loaf.is_raw { return :raw }
  match loaf.moisture {
    0..=24 => :dry
    25..=49 => :crumbly
    50..=64 => :firm
    65..=84 => :moist
    else => :sticky
  }
}

table crust(thickness: Int) -> Str {
  0..=9   => "no crust"
  10..=29 => "a thin crust"
  30..=59 => "a thick crust"
  else    => "a crust like bark"
}

fn balance(loaf: Loaf) -> List<Text> {
  var found: List<Text> = [sweetness(loaf.sweetness).words]
  if loaf.sourness >= 8 { found.push("sharp") } else if loaf.sourness >= 4 { found.push("tangy") }
  if loaf.is_soapy { found.push("soapy") }
  found
}

table Sweetness | words: Str {
  savory        | "savory"
  barely        | "barely sweet"
  sweet         | "sweet"
  cake          | "sweet as cake"
}

table sweetness(amount: Int) -> Sweetness {
  ..=1  => :savory
  2..=4 => :barely
  5..=8 => :sweet
  else  => :cake
}

// Sugar tastes of toffee once it has browned this much.
const toffee_caramel = 20

fn flavors(recipe: Recipe, loaf: Loaf) -> List<Text> {
  var found = List<Text>()
  if recipe.flour is :rye | :moss | :wheat | :potato { found.push("rye") }
  for part in Part.all {
    if flavor(recipe.get(part)) is some(note) { found.push(note) }
  }

  if loaf.is_burnt {
    found.push("charcoal")
  } else if loaf.caramel >= toffee_caramel {
    found.push("toffee")
  }

  found
}

// The ways that can be picked out in a slice.
table flavor(way: Way) -> Str? {
  :moss        => "bitter moss"
  :potato      => "potato"
  :buckwheat   => "earthy buckwheat"
  :teff        => "nutty teff"
  :cornmeal    => "corn"
  :treacle     => "licorice"
  :carrot      => "carrot"
  :saccharin   => "a tinny aftertaste"
  :dates       => "dates"
  :banana      => "banana"
  :raisins     => "raisins"
  :cocoa       => "chocolate"
  :marmalade   => "orange peel"
  :coffee      => "coffee"
  :apple_juice => "apple"
  :ground      => "a breath of sulfur"
  else         => none
}
