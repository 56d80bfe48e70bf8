import ../helpers { recipe_with }
import ../loaf { bake }

test "a darker loaf is never drawn lighter, and its crust is darker still" (
  some_ways: List<Way>,
  others: List<Way>,
) {
  (a, b) = (bake(recipe_with(some_ways)), bake(recipe_with(others)))
  if a.darkness >= b.darkness { expect crumb_color(a).lightness <= crumb_color(b).lightness }
  expect crust_color(a).lightness < crumb_color(a).lightness
}

test "the outline is as tall as the loaf has risen" {
  recipe = recipe_with([:coffee_can, :water])
  shape = shape_of(recipe, bake(recipe))

  // 76 and 12% is 85.1, of which the dome is 4.9. So the sides end at 80.2.
  expect shape.outline()
    == "M-53.0 0 Q-56.0 0 -56.0 -5 L-56.0 -80.2 C-56.0 -86.8 56.0 -86.8 56.0 -80.2 L56.0 -5 Q56.0 0 53.0 0Z"
}

test "only what went in shows in the crumb" {
  expect bits_in(recipe_with([])).is_empty()
  expect bits_in(recipe_with([:carrot, :raisins, :coffee])).map(bits => bits.way)
    == [:carrot, :raisins]
}
