// A recipe has eight parts, and each part can be done in several ways.
import json { Json }

// The first five parts happen at the mixing bowl, and the last three at the fire.
pub table Part | title: Str   | is_at_bowl: Bool {
  flour        | "Flour"      | true
  sweet        | "Sweetening" | true
  leaven       | "Leaven"     | true
  extra        | "Extras"     | true
  liquid       | "Liquid"     | true
  vessel       | "Vessel"     | false
  heat         | "Heat"       | false
  time         | "Time"       | false
}

// `label` names a way in the middle of a sentence, and `line` is how a card would put it.
pub table Way  | part: Part | label: Str             | line: Str {
  rye          | :flour     | "rye meal"             | "Six cups of rye meal"
  moss         | :flour     | "Iceland moss"         | "Half rye, half ground Iceland moss"
  wheat        | :flour     | "white flour"          | "Half rye, half white flour"
  potato       | :flour     | "mashed potato"        | "Half rye, half mashed potato"
  buckwheat    | :flour     | "buckwheat"            | "Six cups of buckwheat flour"
  teff         | :flour     | "teff"                 | "Six cups of brown teff"
  cornmeal     | :flour     | "cornmeal"             | "Six cups of yellow cornmeal"
  sugar        | :sweet     | "brown sugar"          | "A cup of brown sugar"
  treacle      | :sweet     | "black treacle"        | "Half a tin of black treacle"
  carrot       | :sweet     | "grated carrot"        | "Three carrots, grated"
  saccharin    | :sweet     | "saccharin"            | "Twenty saccharin tablets, crushed"
  dates        | :sweet     | "dates"                | "A handful of dates, chopped"
  banana       | :sweet     | "banana"               | "Two black bananas"
  unsweetened  | :sweet     | "no sweetening"        | "No sweetening at all"
  soda         | :leaven    | "baking soda"          | "A spoon of soda"
  sourdough    | :leaven    | "sourdough"            | "A ladle of sourdough starter"
  egg_whites   | :leaven    | "egg whites"           | "Four egg whites, whipped"
  unleavened   | :leaven    | "no leaven"            | "No leaven at all"
  salt         | :extra     | "only salt"            | "Salt, and nothing else"
  raisins      | :extra     | "raisins"              | "Salt, and two fistfuls of raisins"
  cocoa        | :extra     | "cocoa"                | "Salt, and half a cup of cocoa"
  marmalade    | :extra     | "marmalade"            | "Salt, and half a jar of marmalade"
  sour_milk    | :liquid    | "soured milk"          | "Wet it with soured milk"
  water        | :liquid    | "tap water"            | "Wet it with water"
  coffee       | :liquid    | "cold coffee"          | "Wet it with cold coffee"
  apple_juice  | :liquid    | "apple juice"          | "Wet it with apple juice"
  pot          | :vessel    | "a lidded pot"         | "Into the pot, lid tied down"
  coffee_can   | :vessel    | "a coffee can"         | "Into a coffee can, foil on top"
  loaf_pan     | :vessel    | "an open loaf pan"     | "Into a loaf pan, uncovered"
  carton       | :vessel    | "a milk carton"        | "Into a milk carton, stapled shut"
  ground       | :heat      | "hot ground"           | "Bury it in the hot ground"
  low_oven     | :heat      | "a low oven"           | "Bake in the lowest oven, 110°C"
  hot_oven     | :heat      | "a moderate oven"      | "Bake in a moderate oven, 160°C"
  steamer      | :heat      | "a pan of steam"       | "Steam it over simmering water"
  rice_cooker  | :heat      | "a rice cooker"        | "Shut it in the rice cooker"
  slow_cooker  | :heat      | "a slow cooker"        | "Stand it in the slow cooker"
  toaster_oven | :heat      | "a toaster oven"       | "Bake in the toaster oven, 140°C"
  pipes        | :heat      | "the greenhouse pipes" | "Set it on the greenhouse pipes"
  water_bath   | :heat      | "the lab's water bath" | "Sink it in a water bath, 90°C"
  overnight    | :time      | "twelve hours"         | "Leave it overnight, twelve hours"
  three_hours  | :time      | "three hours"          | "Three hours is enough"
  seven_hours  | :time      | "seven hours"          | "Leave it seven hours"
  all_day      | :time      | "a day and a night"    | "Leave it a day and a night"
}

// One of something for each part of the recipe.
pub data Parts<T> {
  flour: T,
  sweet: T,
  leaven: T,
  extra: T,
  liquid: T,
  vessel: T,
  heat: T,
  time: T,
}

pub Parts<T: Json> is Json

pub fn parts_from<T, E>(make: fn(Part) -> T fails E) -> Parts<T> fails E {
  Parts {
    flour: make(:flour),
    sweet: make(:sweet),
    leaven: make(:leaven),
    extra: make(:extra),
    liquid: make(:liquid),
    vessel: make(:vessel),
    heat: make(:heat),
    time: make(:time),
  }
}

pub fn Parts.get(self, part: Part) -> edit T {
  match part {
    :flour => @flour
    :sweet => @sweet
    :leaven => @leaven
    :extra => @extra
    :liquid => @liquid
    :vessel => @vessel
    :heat => @heat
    :time => @time
  }
}

pub type Recipe = Parts<Way> where Part.all.all(part => it.get(part).part == part)

pub const first_recipe: Recipe = Parts {
  flour: :rye,
  sweet: :sugar,
  leaven: :soda,
  extra: :salt,
  liquid: :sour_milk,
  vessel: :pot,
  heat: :ground,
  time: :overnight,
}

pub fn Way.is_workaround(self) -> Bool { self != first_recipe.get(@part) }
