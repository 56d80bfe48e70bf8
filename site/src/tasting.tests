import ./helpers { recipe_with }

fn taste_with(ways: [Way]) -> Tasting { taste(recipe_with(ways)) }

test "the first loaf" {
  expect taste_with([]) == Tasting {
    color: "Chestnut brown",
    rise: "Well risen, up 60%",
    texture: "Moist, with no crust",
    taste: "Sweet and tangy, with rye, a breath of sulfur and toffee",
  }
}

test "a loaf where everything went wrong" {
  expect taste_with([:cornmeal, :saccharin, :water, :steamer, :three_hours]) == Tasting {
    color: "Straw yellow",
    rise: "Flat as a brick, up 2%",
    texture: "Raw and gummy in the middle",
    taste: "Sweet and soapy, with corn and a tinny aftertaste",
  }
}

test "a burnt loaf tastes of charcoal, and no longer of toffee" {
  expect taste_with([:hot_oven, :all_day]) == Tasting {
    color: "Charred black",
    rise: "Well risen, up 60%",
    texture: "Dry as a rusk, with a crust like bark",
    taste: "Sweet and tangy, with rye and charcoal",
  }
}

test "an ingredient is tasted if it went in, and only then" (ways: List<Way>) {
  recipe = recipe_with(ways)
  for way in Way.all {
    note = flavor(way) else continue
    expect taste(recipe).taste.contains(note) == (recipe.get(way.part) == way)
  }

  expect taste(recipe).taste.contains("rye") == recipe.flour.line.contains("rye")
}

test "a loaf with nothing sweet in it is savory" (ways: List<Way>) {
  expect taste_with(ways + [:unsweetened, :cocoa, :water]).taste.starts_with("Savory")
}
