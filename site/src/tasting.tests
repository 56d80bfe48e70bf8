import ./helpers { recipe_with }
import ./recipe { first_recipe }

fn taste_with(ways: [Way]) -> Tasting { taste(recipe_with(ways)) }

test "the first loaf" {
  expect taste_with([]) == Tasting {
    color: "Chestnut brown",
    rise: "Well risen, up 60%",
    crumb: "Moist, with no crust",
    taste: "Sweet and tangy, with rye, a breath of sulfur and toffee",
  }
}

test "a loaf where everything went wrong" {
  expect taste_with([:cornmeal, :saccharin, :water, :steamer, :three_hours]) == Tasting {
    color: "Straw yellow",
    rise: "Flat as a brick, up 2%",
    crumb: "Raw and gummy in the middle",
    taste: "Sweet and soapy, with corn and a tinny aftertaste",
  }
}

test "a burnt loaf tastes of charcoal, and no longer of toffee" {
  expect taste_with([:hot_oven, :all_day]) == Tasting {
    color: "Charred black",
    rise: "Well risen, up 60%",
    crumb: "Dry as a rusk, with a crust like bark",
    taste: "Sweet and tangy, with rye and charcoal",
  }
}

test "an ingredient is tasted if it went in, and only then" (ways: List<Way>) {
  recipe = recipe_with(ways)
  for way in Way.all {
    note = flavor(way) else continue
    expect taste(recipe).taste.contains(note) == (recipe.get(way.part) == way)
  }

  expect taste(recipe).taste.contains("rye") == recipe.flour.line.contains("rye")
}

test "a loaf with nothing sweet in it is savory" (ways: List<Way>) {
  expect taste_with(ways + [:unsweetened, :cocoa, :water]).taste.starts_with("Savory")
}

// Goes up a scale one at a time, and lists each figure at which the words change.
fn bands(lowest: Int, highest: Int, words: fn(Int) -> Text) -> List<Text> {
  var found = List<Text>()
  for figure in lowest..=highest {
    if figure == lowest or words(figure) != words(figure - 1) {
      found.push("{figure} {words(figure)}")
    }
  }

  found
}

const plain = bake(first_recipe)

fn colors(warmth: Int) -> List<Text> {
  bands(0, 100, darkness => color(Loaf { ..plain, darkness, warmth }))
}

test "the colors run from pale to black, in gray, brown and gold" {
  for warmth in [-40, -12] {
    expect colors(warmth)
      == ["0 Putty gray", "35 Driftwood gray", "58 Peat brown", "80 Nearly black"]
  }

  for warmth in [-11, 0, 11] {
    expect colors(warmth)
      == ["0 Pale as oatmeal", "35 Hazel brown", "58 Chestnut brown", "80 Nearly black"]
  }

  for warmth in [12, 60] {
    expect colors(warmth) == ["0 Straw yellow", "35 Amber", "58 Rust brown", "80 Nearly black"]
  }

  expect bands(0, 100, darkness => color(Loaf { ..plain, darkness, is_burnt: true }))
    == ["0 Charred black"]
}

test "the heights run from flat to tall" {
  expect bands(0, 150, rise => height(rise).words)
    == ["0 Flat as a brick", "20 Low and dense", "45 Well risen", "70 Tall and springy"]
}

test "the crumb runs from dry to sticky, and the crust from none to bark" {
  expect bands(0, 100, moisture => crumb_and_crust(Loaf { ..plain, moisture }).cut(',').0)
    == ["0 Dry as a rusk", "25 Crumbly", "50 Firm", "65 Moist", "85 Sticky as pudding"]
  expect bands(0, 100, crust => crumb_and_crust(Loaf { ..plain, crust })) == [
    "0 Moist, with no crust",
    "10 Moist, with a thin crust",
    "30 Moist, with a thick crust",
    "60 Moist, with a crust like bark",
  ]
}

test "the taste runs from savory to cake, from mild to sharp, and on to toffee" {
  expect bands(-5, 20, sweetness => balance(Loaf { ..plain, sweetness })[0])
    == ["-5 savory", "2 barely sweet", "5 sweet", "9 sweet as cake"]
  expect bands(0, 30, sourness => listed(balance(Loaf { ..plain, sourness })))
    == ["0 sweet", "4 sweet and tangy", "8 sweet and sharp"]
  expect bands(0, 100, caramel => listed(flavors(first_recipe, Loaf { ..plain, caramel })))
    == ["0 rye and a breath of sulfur", "20 rye, a breath of sulfur and toffee"]
}

test "each flavor comes from its own ingredient" {
  tasted = Way.all.filter_map(way => flavor(way).map(note => "{way.label}: {note}"))
  expect tasted == [
    "Iceland moss: bitter moss",
    "mashed potato: potato",
    "buckwheat: earthy buckwheat",
    "teff: nutty teff",
    "cornmeal: corn",
    "black treacle: licorice",
    "grated carrot: carrot",
    "saccharin: a tinny aftertaste",
    "dates: dates",
    "banana: banana",
    "raisins: raisins",
    "cocoa: chocolate",
    "marmalade: orange peel",
    "cold coffee: coffee",
    "apple juice: apple",
    "hot ground: a breath of sulfur",
  ]
}
