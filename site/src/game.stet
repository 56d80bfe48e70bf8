// What the page remembers: the player's decisions, and which screen they're on.
import json { Json }
import storage
import widgets/dialog
import ./cooks { Cook }
import ./family { Decision, replay, without }
import ./turn { Turn }
import ./words { listed }

pub type Screen = opening | kitchen(Cook) | reunion

data Saved is Json { decisions: List<Decision> = [] }

live saved = storage.slot("family", Saved {})
var visited: Screen? = none

pub live family = replay(@saved.value.decisions)

// Where the story has got to.
pub live latest: Screen = match @family.next_cook() {
  some(:sigga) => :opening
  some(cook) => :kitchen(cook)
  none => :reunion
}

// Another tab can take back the turns that led to the screen that this one is visiting.
pub live screen = if @visited is some(wanted) and is_open(wanted) { wanted } else { @latest }

pub fn is_open(wanted: Screen) -> Bool {
  match wanted {
    :opening => true
    :kitchen(cook) => @family.knowledge_of(cook) is not none
    :reunion => @family.next_cook() is none
  }
}

pub fn visit(wanted: Screen) {
  @visited = wanted
  Window.scroll_to("top")
}

// Keeps a cook's turn, and goes on to the next cook who's waiting.
pub action finish(take turn: Turn) {
  skip if running

  if @family.turns.get(turn.cook) != turn {
    if not await may_unsettle(turn.cook, @family.heirs_of(turn.cook)) { return }

    // While the player was being asked, another tab may have changed what this cook inherits.
    if @family.knowledge_of(turn.cook) != turn.knew { return }
    keep(Decision { cook: turn.cook, recipe: turn.recipe(), writing: turn.writing })
  }

  visit(@latest)
}

fn keep(decision: Decision) {
  @saved.change(it => it.decisions = without(it.decisions, decision.cook) + [decision])
}

// Changing a turn takes back those of the cook's descendants, so the player is asked first.
fn may_unsettle(cook: Cook, take heirs: List<Cook>) -> Bool {
  claim if result and not (old heirs).is_empty() { dialog.confirm returned true }

  if heirs.is_empty() { return true }
  await dialog.confirm(
    "Change what {cook.called} did?",
    detail: "{listed(heirs.map(heir => heir.called))} will have to bake again.",
    accept: "Change it",
  )
}

pub action start_over() {
  skip if running

  detail = "Every loaf and card since Guðrún's will be forgotten."
  if await dialog.confirm("Start over?", detail, accept: "Forget them", is_destructive: true) {
    forget_all()
    visit(:opening)
  }
}

fn forget_all() { @saved.set(Saved {}) }
