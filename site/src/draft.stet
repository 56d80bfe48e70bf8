// A turn that the player is still making up their mind about.
import ./card { Choice, Knowledge, choices, is_fair, may_use }
import ./cooks { Cook }
import ./recipe { Part, Parts, Recipe, Way, parts_from }
import ./turn { Turn, Writing, is_allowed, take_turn, writings }

pub type Draft {
  pub readonly cook: Cook,
  pub readonly knew: Knowledge,
  picked: Parts<Way?>,
  writing: Writing?,
}

// A cook who has already had their turn starts from what they did then.
pub fn Draft.new(cook: Cook, take knew: Knowledge, earlier: Turn?) -> Draft {
  Draft {
    cook,
    knew,
    picked: parts_from(part => earlier.map(turn => turn.made.get(part).step.way)),
    writing: earlier?.writing,
  }
}

pub fn Draft.offered(self, part: Part) -> List<Choice> {
  claim every way: Way {
    result.any(choice => choice.step.way == way)
      == (way.part == part and may_use(@cook, @knew, way))
  }

  choices(@cook, @knew, part)
}

// The parts that the player is asked about. Those that are a matter of what the cook knows come
// before those that they have to improvise.
pub fn Draft.questions(self) -> List<Part> {
  claim every part: Part { result.has(part) == (choices(@cook, @knew, part).size > 1) }

  Part.all
    .filter(part => @offered(part).size > 1)
    .sorted_by(part => @offered(part)[0].source is :idea(_))
}

pub fn Draft.pick(edit self, way: Way) {
  // A fair answer is taken, and no other answer changes.
  claim if may_use(@cook, @knew, way) { @chosen(way.part)?.step.way == way }
  claim every part: Part { part == way.part or @chosen(part) == (old self).chosen(part) }

  @picked.get(way.part) = way
}

pub fn Draft.write(edit self, writing: Writing) {
  // A fair writing finishes the turn.
  claim if (old self).recipe() is some(recipe) and is_allowed(@cook, @knew, recipe, writing) {
    @turn()?.writing == writing
  }

  @writing = writing
}

// A part that can only be done in one way needs no picking.
pub fn Draft.chosen(self, part: Part) -> Choice? {
  claim if result is some(choice) { is_fair(@cook, @knew, part, choice) }
  claim if @picked.get(part) is some(way) and way.part == part and may_use(@cook, @knew, way) {
    result?.step.way == way
  }

  claim if @offered(part).size > 1 and result is some(choice) {
    choice.step.way == @picked.get(part)
  }

  claim if @offered(part).size == 1 { result == @offered(part)[0] }

  offered = @offered(part)
  if offered is [only] {
    only
  } else {
    offered.first_where(choice => choice.step.way == @picked.get(part))
  }
}

type Undecided {}

// Returns none until every part has been chosen.
pub fn Draft.made(self) -> Parts<Choice>? {
  parts_from(part => @chosen(part) else fail Undecided {}) catch _ { return none }
}

pub fn Draft.recipe(self) -> Recipe? {
  claim (result is not none) == every part: Part { @chosen(part) is not none }
  claim if result is some(recipe) {
    every part: Part { recipe.get(part) == @chosen(part)?.step.way }
  }

  claim never panics

  made = try @made()
  parts_from(part => made.get(part).step.way)
}

// Returns none until the writing has been chosen too, unless there's nothing to write.
pub fn Draft.turn(self) -> Turn? {
  // The turn is what the player chose, and the player is never left unable to go on.
  claim if result is some(turn) {
    turn.cook == @cook
      and turn.knew == @knew
      and turn.recipe() == @recipe()
      and (turn.writing == :nothing or turn.writing == @writing)
  }

  claim if @recipe() is some(recipe) {
    (result is not none)
      == (is_allowed(@cook, @knew, recipe, :nothing)
        or (@writing is some(chosen) and is_allowed(@cook, @knew, recipe, chosen)))
  }

  writing = if writings(try @made()) is [only] { only } else { try @writing }
  take_turn(@cook, @knew, try @recipe(), writing) catch _ { return none }
}
