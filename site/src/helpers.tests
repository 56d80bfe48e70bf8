import ./recipe { Recipe, Way, first_recipe, parts_from }

// The first recipe, with these ways in place of its own. Any recipe can be made like this.
pub fn recipe_with(ways: [Way]) -> Recipe {
  parts_from(part => ways.last_where(way => way.part == part) else first_recipe.get(part))
}
