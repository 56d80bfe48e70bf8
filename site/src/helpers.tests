import random
import ./card { Knowledge, choices }
import ./cooks { Cook, cousins }
import ./family { Decision, Family, replay }
import ./recipe { Part, Recipe, Way, first_recipe, parts_from }
import ./reunion/vote { TieBreaks }
import ./turn { Turn, first_turn, take_turn, writings }

// The first recipe, with these ways in place of its own. Any recipe can be made like this.
pub fn recipe_with(ways: [Way]) -> Recipe {
  parts_from(part => ways.last_where(way => way.part == part) else first_recipe.get(part))
}

// The player has chosen these ways, and no others.
pub fn choosing(ways: [Way]) -> TieBreaks {
  parts_from(part => ways.last_where(way => way.part == part))
}

// A turn in which each choice is made at random from those on offer.
pub fn random_decision(edit rng: random.Rng, cook: Cook, knew: Knowledge) -> Decision {
  made = parts_from(part => {
    offered = choices(cook, knew, part)
    offered[rng.below(offered.size)]
  })

  possible = writings(made)
  recipe = parts_from(part => made.get(part).step.way)
  Decision { cook, recipe, writing: possible[rng.below(possible.size)] }
}

pub fn random_game(seed: u64) -> List<Decision> {
  var rng = random.new(seed), family = Family(), decisions = List<Decision>()
  for cook in Cook.all {
    knew = family.knowledge_of(cook) else continue
    decision = random_decision(edit rng, cook, knew)
    family.add(decision)
    decisions.push(decision)
  }

  decisions
}

pub fn guests_of(decisions: [Decision]) -> List<Turn> {
  family = replay(decisions)
  cousins.map(cousin => family.turns[cousin])
}

// Every turn that a cook can have, over all the choices of theirs and their ancestors'.
pub fn possible_turns(cook: Cook) -> List<Turn> {
  parent = cook.parent else return [first_turn()]
  var turns = List<Turn>()
  for knew in Set.of(possible_turns(parent).map(turn => turn.hand_down(cook))) {
    for recipe in possible_recipes(cook, knew) {
      made = parts_from(part => {
        choices(cook, knew, part).first_where(choice => choice.step.way == recipe.get(part))
          else panic("it came from these choices")
      })

      for writing in writings(made) { turns.push(take_turn(cook, knew, recipe, writing)) }
    }
  }

  turns
}

fn possible_recipes(cook: Cook, knew: Knowledge) -> List<Recipe> {
  var picks: List<List<Way>> = [[]]
  for part in Part.all {
    offered = choices(cook, knew, part)
    picks = picks.flat_map(ways => offered.map(choice => ways + [choice.step.way]))
  }

  picks.map(ways => recipe_with(ways))
}
