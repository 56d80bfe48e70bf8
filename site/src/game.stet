// What the page remembers: the player's decisions, and which screen they're on.
import json { Json }
import storage
import ./cooks { Cook }
import ./family { Decision, replay, without }
import ./turn { Turn }

pub type Screen = opening | kitchen(Cook) | reunion

data Saved is Json { decisions: List<Decision> = [] }

live saved = storage.slot("family", Saved {})
var visited: Screen? = none

pub live family = replay(@saved.value.decisions)

// Where the story has got to.
pub live latest: Screen = match @family.next_cook() {
  some(:sigga) => :opening
  some(cook) => :kitchen(cook)
  none => :reunion
}

// Another tab can take back the turns that led to the screen that this one is visiting.
pub live screen = if @visited is some(wanted) and is_open(wanted) { wanted } else { @latest }

pub fn is_open(wanted: Screen) -> Bool {
  match wanted {
    :opening => true
    :kitchen(cook) => @family.knowledge_of(cook) is not none
    :reunion => @family.next_cook() is none
  }
}

pub fn visit(wanted: Screen) {
  @visited = wanted
  Window.scroll_to("top")
}

pub fn finish(turn: Turn) {
  decision = Decision { cook: turn.cook, recipe: turn.recipe(), writing: turn.writing }
  @saved.change(it => it.decisions = without(it.decisions, decision.cook) + [decision])
  visit(@latest)
}
