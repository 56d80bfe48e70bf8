import random
import ./card { Knowledge, choices }
import ./cooks { Cook, cousins }
import ./family { Decision, Family, replay }
import ./recipe { Part, Recipe, Way, first_recipe, parts_from }
import ./turn { Turn, first_turn, take_turn, writings }

// The first recipe, with these ways in place of its own. Any recipe can be made like this.
pub fn recipe_with(ways: [Way]) -> Recipe {
  parts_from(part => ways.last_where(way => way.part == part) else first_recipe.get(part))
}

// A turn in which each choice is made at random from those on offer.
pub fn random_decision(edit rng: random.Rng, cook: Cook, knew: Knowledge) -> Decision {
  made = parts_from(part => {
    offered = choices(cook, knew, part)
    offered[rng.below(offered.size)]
  })

  possible = writings(made)
  recipe = parts_from(part => made.get(part).step.way)
  Decision { cook, recipe, writing: possible[rng.below(possible.size)] }
}

pub fn random_game(seed: u64) -> List<Decision> {
  var rng = random.new(seed), family = Family(), decisions = List<Decision>()
  for cook in Cook.all {
    knew = family.knowledge_of(cook) else continue
    decision = random_decision(edit rng, cook, knew)
    family.add(decision)
    decisions.push(decision)
  }

  decisions
}

// A game that has a bit of everything, and whose results the tests work out by hand.
// Sigga's moss is never written down, and lasts by memory as far as Kristin. Einar's carrots reach
// the card. Nobody on his side writes over the hot ground, so Hana can bury her loaf.
pub fn sample_game() -> List<Decision> {
  [
    Decision { cook: :sigga, recipe: recipe_with([:moss]), writing: :reason(:flour) },
    Decision { cook: :helga, recipe: recipe_with([:moss, :low_oven]), writing: :change(:heat) },
    Decision { cook: :einar, recipe: recipe_with([:carrot, :steamer]), writing: :change(:sweet) },
    Decision {
      cook: :carol,
      recipe: recipe_with([:moss, :low_oven, :all_day]),
      writing: :change(:time),
    },
    Decision {
      cook: :peter,
      recipe: recipe_with([:carrot, :raisins, :hot_oven]),
      writing: :reason(:extra),
    },
    Decision {
      cook: :david,
      recipe: recipe_with([:low_oven, :all_day, :coffee_can]),
      writing: :change(:vessel),
    },
    Decision {
      cook: :kristin,
      recipe: recipe_with([:moss, :low_oven, :all_day, :water]),
      writing: :change(:liquid),
    },
    Decision {
      cook: :joanne,
      recipe: recipe_with([:carrot, :raisins, :rice_cooker]),
      writing: :reason(:heat),
    },
    Decision {
      cook: :mateo,
      recipe: recipe_with([:low_oven, :all_day, :coffee_can, :sourdough]),
      writing: :change(:leaven),
    },
    Decision {
      cook: :wren,
      recipe: recipe_with([:cornmeal, :low_oven, :all_day, :water]),
      writing: :reason(:flour),
    },
    Decision {
      cook: :theo,
      recipe: recipe_with([:banana, :raisins, :steamer]),
      writing: :change(:sweet),
    },
    Decision { cook: :hana, recipe: recipe_with([:carrot]), writing: :nothing },
  ]
}

pub fn guests_of(decisions: [Decision]) -> List<Turn> {
  family = replay(decisions)
  cousins.map(cousin => family.turns[cousin])
}

// Every turn that a cook can have, over all the choices of theirs and their ancestors'.
pub fn possible_turns(cook: Cook) -> List<Turn> {
  parent = cook.parent else return [first_turn()]
  var turns = List<Turn>()
  for knew in Set.of(possible_turns(parent).map(turn => turn.hand_down(cook))) {
    for recipe in possible_recipes(cook, knew) {
      made = parts_from(part => {
        choices(cook, knew, part).first_where(choice => choice.step.way == recipe.get(part))
          else panic("it came from these choices")
      })

      for writing in writings(made) { turns.push(take_turn(cook, knew, recipe, writing)) }
    }
  }

  turns
}

fn possible_recipes(cook: Cook, knew: Knowledge) -> List<Recipe> {
  var picks: List<List<Way>> = [[]]
  for part in Part.all {
    offered = choices(cook, knew, part)
    picks = picks.flat_map(ways => offered.map(choice => ways + [choice.step.way]))
  }

  picks.map(ways => recipe_with(ways))
}
