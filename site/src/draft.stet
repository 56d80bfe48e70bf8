// A turn that the player is still making up their mind about.
import ./card { Choice, Knowledge, choices }
import ./cooks { Cook }
import ./recipe { Part, Parts, Recipe, Way, parts_from }
import ./turn { Turn, Writing, take_turn, writings }

pub type Draft {
  pub readonly cook: Cook,
  pub readonly knew: Knowledge,
  picked: Parts<Way?>,
  writing: Writing?,
}

// A cook who has already had their turn starts from what they did then.
pub fn Draft.new(cook: Cook, take knew: Knowledge, earlier: Turn?) -> Draft {
  Draft {
    cook,
    knew,
    picked: parts_from(part => earlier.map(turn => turn.made.get(part).step.way)),
    writing: earlier?.writing,
  }
}

pub fn Draft.offered(self, part: Part) -> List<Choice> { choices(@cook, @knew, part) }

// The parts that the player is asked about. Those that are a matter of what the cook knows come
// before those that they have to improvise.
pub fn Draft.questions(self) -> List<Part> {
  Part.all
    .filter(part => @offered(part).size > 1)
    .sorted_by(part => @offered(part)[0].source is :idea(_))
}

pub fn Draft.pick(edit self, way: Way) { @picked.get(way.part) = way }

pub fn Draft.write(edit self, writing: Writing) { @writing = writing }

// A part that can only be done in one way needs no picking.
pub fn Draft.chosen(self, part: Part) -> Choice? {
  offered = @offered(part)
  if offered is [only] {
    only
  } else {
    offered.first_where(choice => choice.step.way == @picked.get(part))
  }
}

type Undecided {}

// Returns none until every part has been chosen.
pub fn Draft.made(self) -> Parts<Choice>? {
  parts_from(part => @chosen(part) else fail Undecided {}) catch _ { return none }
}

pub fn Draft.recipe(self) -> Recipe? {
  made = try @made()
  parts_from(part => made.get(part).step.way)
}

// Returns none until the writing has been chosen too, unless there's nothing to write.
pub fn Draft.turn(self) -> Turn? {
  writing = if writings(try @made()) is [only] { only } else { try @writing }
  take_turn(@cook, @knew, try @recipe(), writing) catch _ { return none }
}
