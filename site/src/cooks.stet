// The thirteen cooks, and the troubles that each one has in the kitchen.
import ./recipe { Part, Way, first_recipe }

// Which half of the work a child was there to see.
pub type Watched = everything | bowl | fire | nothing

pub fn Watched.includes(self, part: Part) -> Bool {
  // Whatever goes into the dough is seen at the bowl, and how it's cooked is seen at the fire.
  claim if part is :flour | :sweet | :leaven | :extra | :liquid {
    result == (self is :everything | :bowl)
  } else {
    result == (self is :everything | :fire)
  }

  match self {
    :everything => true
    :bowl => part.is_at_bowl
    :fire => not part.is_at_bowl
    :nothing => false
  }
}

// They're listed in the order of the years in which they first bake.
pub table Cook | called: Str | year: Int | place: Str | generation: Int | parent: Cook?
    | watched: Watched {
  gudrun  | "Guðrún"  | 1894 | "Laugarvatn" | 1 | none     | :nothing
  sigga   | "Sigga"   | 1918 | "Reykjavík"  | 2 | :gudrun  | :everything
  helga   | "Helga"   | 1946 | "Winnipeg"   | 3 | :sigga   | :bowl
  einar   | "Einar"   | 1949 | "Hull"       | 3 | :sigga   | :fire
  carol   | "Carol"   | 1972 | "Duluth"     | 4 | :helga   | :everything
  peter   | "Peter"   | 1976 | "Leeds"      | 4 | :einar   | :bowl
  david   | "David"   | 1995 | "Tucson"     | 5 | :carol   | :fire
  kristin | "Kristin" | 1998 | "Seattle"    | 5 | :carol   | :bowl
  joanne  | "Joanne"  | 2001 | "Singapore"  | 5 | :peter   | :bowl
  mateo   | "Mateo"   | 2020 | "Chicago"    | 6 | :david   | :nothing
  wren    | "Wren"    | 2022 | "Portland"   | 6 | :kristin | :everything
  theo    | "Theo"    | 2024 | "Lisbon"     | 6 | :joanne  | :bowl
  hana    | "Hana"    | 2025 | "Hveragerði" | 6 | :joanne  | :fire
}

pub const reunion_year = 2026

// The sixth generation, who bring their loaves to the reunion.
pub const cousins: List<Cook> = Cook.all.filter(cook => cook.generation == 6)

claim every cook: Cook {
  if cook.parent is some(parent) {
    parent.year < cook.year and parent.generation + 1 == cook.generation
  } else {
    cook == :gudrun
  }
}

pub fn Cook.children(self) -> List<Cook> { Cook.all.filter(other => other.parent == self) }

pub fn Cook.parent_name(self) -> Str { @parent?.called else "nobody" }

// Whether this cook is `elder`, or is descended from them.
pub fn Cook.comes_from(self, elder: Cook) -> Bool {
  claim if result { self == elder or elder.year < @year }
  decreases @generation

  if self == elder { return true }
  parent = @parent else return false
  parent.comes_from(elder)
}

// Apart from themselves, a cook comes from just those that their parent does.
pub proof fn ancestry_runs_through_the_parent(cook: Cook, parent: Cook) {
  require cook.parent == parent

  claim every elder: Cook {
    cook.comes_from(elder) == (elder == cook or parent.comes_from(elder))
  }
}

pub proof fn no_ancestor_is_a_descendant(cook: Cook) {
  claim every other: Cook {
    if cook.comes_from(other) and other.comes_from(cook) { other == cook }
  }
}

// A trouble rules out some ways of doing one part, and `ideas` is what's at hand instead.
pub table Trouble | part: Part | rules_out: List<Way>                      | ideas: List<Way> {
  no_rye          | :flour     | [:rye]                                    | [:moss, :wheat, :potato]
  cold_ground     | :heat      | [:ground]                                 | [:low_oven, :hot_oven, :steamer]
  rationing       | :sweet     | [:sugar]                                  | [:treacle, :carrot, :saccharin]
  night_shift     | :time      | [:overnight]                              | [:three_hours, :seven_hours, :all_day]
  fussy_child     | :extra     | [:salt]                                   | [:raisins, :cocoa, :marmalade]
  lost_pot        | :vessel    | [:pot]                                    | [:coffee_can, :loaf_pan, :carton]
  milk_allergy    | :liquid    | [:sour_milk]                              | [:water, :coffee, :apple_juice]
  no_stove        | :heat      | [:ground, :low_oven, :hot_oven, :steamer] | [:rice_cooker, :slow_cooker, :toaster_oven]
  empty_shelves   | :leaven    | [:soda]                                   | [:sourdough, :egg_whites, :unleavened]
  celiac          | :flour     | [:rye, :moss, :wheat, :potato]            | [:buckwheat, :teff, :cornmeal]
  weaning         | :sweet     | [:sugar, :treacle, :carrot, :saccharin]   | [:dates, :banana, :unsweetened]
  no_kitchen      | :heat      | [:low_oven, :hot_oven, :steamer, :rice_cooker, :slow_cooker, :toaster_oven] | [:pipes, :water_bath]
}

// Only the three who live in Iceland have hot ground.
pub table trouble_with(cook: Cook, part: Part) -> Trouble? {
  :sigga            | :flour  => :no_rye
  :einar            | :sweet  => :rationing
  :carol            | :time   => :night_shift
  :peter            | :extra  => :fussy_child
  :david            | :vessel => :lost_pot
  :kristin          | :liquid => :milk_allergy
  :joanne           | :heat   => :no_stove
  :mateo            | :leaven => :empty_shelves
  :wren             | :flour  => :celiac
  :theo             | :sweet  => :weaning
  :hana             | :heat   => :no_kitchen
  :gudrun or :sigga | _       => none
  _                 | :heat   => :cold_ground
  _                 | _       => none
}

// Each way is either Guðrún's or somebody's idea, so none is out of the player's reach.
claim every way: Way {
  (way != first_recipe.get(way.part)) == any cook: Cook {
    trouble_with(cook, way.part) is some(trouble) and trouble.ideas.has(way)
  }
}

pub fn Cook.can_use(self, way: Way) -> Bool {
  trouble = trouble_with(self, way.part) else return true
  not trouble.rules_out.has(way)
}

test "there are four cousins, and each comes from Sigga by way of Helga or Einar" {
  expect cousins == [:mateo, :wren, :theo, :hana]
  expect cousins.all(cousin => cousin.comes_from(:sigga))
  expect cousins.filter(cousin => cousin.comes_from(:helga)) == [:mateo, :wren]
  expect not Cook.sigga.comes_from(:helga)
  expect Cook.carol.children() == [:david, :kristin]
}

test "a trouble's ideas all get round it" (cook: Cook, part: Part) {
  trouble = trouble_with(cook, part) else return
  expect trouble.part == part and trouble.ideas.size >= 2
  expect trouble.ideas.all(way => way.part == part and cook.can_use(way))
}

test "only those in Iceland can bury a loaf" {
  expect Cook.all.filter(cook => cook.can_use(:ground)) == [:gudrun, :sigga, :hana]
}
