import ../helpers { recipe_with }
import ../loaf { bake }
import ../tasting { taste }

test "a darker loaf is never drawn lighter, and its crust is darker still" (
  some_ways: List<Way>,
  others: List<Way>,
) {
  (a, b) = (bake(recipe_with(some_ways)), bake(recipe_with(others)))
  if a.darkness >= b.darkness { expect crumb_color(a).lightness <= crumb_color(b).lightness }
  expect crust_color(a).lightness < crumb_color(a).lightness
}

test "the outline is as tall as the loaf has risen" {
  recipe = recipe_with([:coffee_can, :water])
  shape = shape_of(recipe, bake(recipe))

  // 76 and 12% is 85.1, of which the dome is 4.9. So the sides end at 80.2.
  expect shape.outline()
    == "M-53.0 0 Q-56.0 0 -56.0 -5 L-56.0 -80.2 C-56.0 -86.8 56.0 -86.8 56.0 -80.2 L56.0 -5 Q56.0 0 53.0 0Z"
}

test "only what went in shows in the crumb" {
  expect bits_in(recipe_with([])).is_empty()
  expect bits_in(recipe_with([:carrot, :raisins, :coffee])).map(bits => bits.way)
    == [:carrot, :raisins]
}

// How light a crumb may be drawn, in percent, and still go by each name.
table lightness_of(color: Str) -> (Int, Int) {
  "Putty gray" or "Pale as oatmeal" or "Straw yellow" => (56, 78)
  "Driftwood gray" or "Hazel brown" or "Amber" => (40, 55)
  "Peat brown" or "Chestnut brown" or "Rust brown" => (26, 40)
  "Nearly black"                               => (12, 25)
  else                                         => panic("say here how light this color is")
}

test "a loaf is drawn in the color that it's called" (ways: List<Way>) {
  recipe = recipe_with(ways)
  (loaf, color) = (bake(recipe), taste(recipe).color)
  expect (crust_color(loaf).saturation == 14 and crust_color(loaf).lightness == 10)
    == (color == "Charred black")
  if color == "Charred black" { return }
  (darkest, lightest) = lightness_of(color)
  expect darkest <= crumb_color(loaf).lightness <= lightest
  if color.ends_with("gray") { expect crumb_color(loaf).saturation < 40 }
  if color is "Straw yellow" | "Amber" | "Rust brown" { expect crumb_color(loaf).saturation > 60 }
}

test "a loaf is drawn as much above its dough as it's said to be, and sunk only if it's raw" (
  ways: List<Way>,
) {
  recipe = recipe_with(ways)
  (shape, words) = (shape_of(recipe, bake(recipe)), taste(recipe))
  risen = (shape.height / shape.dough() - 1.0) * 100.0
  expect words.rise.ends_with(", up {risen.to_fixed(0)}%")
  expect (shape.dome < 0.0) == words.crumb.starts_with("Raw")
}

test "each vessel gives its own shape, and only the open pan lets the top swell" {
  shapes = [Way.pot, :coffee_can, :loaf_pan, :carton].map(vessel => {
    recipe = recipe_with([vessel])
    shape = shape_of(recipe, bake(recipe))
    (shape.mold.is_round, shape.width().to_fixed(0), shape.dome.to_fixed(1))
  })

  expect shapes
    == [(true, "176", "12.6"), (true, "112", "12.6"), (false, "110", "27.0"), (false, "92", "12.6")]
}

test "whatever comes in pieces shows in the crumb" {
  expect Way.all.flat_map(way => bits_in(recipe_with([way])).map(bits => bits.way))
    == [:moss, :potato, :carrot, :dates, :banana, :raisins, :marmalade]
}
