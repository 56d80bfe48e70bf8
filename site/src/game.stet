// What the page remembers: the player's decisions.
import json { Json }
import storage
import widgets/dialog
import widgets/toasts
import ./cooks { Cook }
import ./family { Decision, Outcome, loses_unsaved_turn, record, replay }
import ./screens
import ./turn { Turn }
import ./words { listed }

data Saved is Json { decisions: List<Decision> = [] }

// A game that couldn't be saved, and the save that was there instead.
data Unsaved { decisions: List<Decision>, over: Saved? }

// A slot whose save has failed stops following other tabs, so `saved` only reads and `writer` only
// writes. The slot's own notice doesn't come back once it's dismissed, so the page draws one.
live saved = storage.slot("family", Saved {}, on.outside_change: take_up_newest_save())
live writer = storage.slot("family", Saved {}, shows_notice: false)
var unsaved: Unsaved? = none
pub var says_not_saved = false
pub var says_not_kept = false

live decisions = @unsaved?.decisions else @saved.value.decisions
pub live family = replay(@decisions)

task report_unreadable_save {
  run while @saved.is_unreadable

  warn("Your saved story couldn't be read, so it begins again.")
}

fn warn(text: Str) { toasts.show(text, kind: :warning, duration: 15s) }

// Keeps a cook's turn, and goes on to the next cook who's waiting.
pub action finish(take turn: Turn) {
  skip if running

  // Another tab may take more turns while the player is being asked, and then they're asked again.
  var outcome = keep(turn, [])
  while outcome is :would_unsettle(heirs) {
    if not await may_unsettle(turn.cook, heirs) { return }
    outcome = keep(turn, heirs)
  }

  if outcome == :kept {
    screens.visit(screens.latest)
  } else {
    warn("Another tab changed what {turn.cook.called} inherits, so that turn wasn't kept.")
  }
}

// This goes by the newest save, which this tab may not have heard of yet.
fn keep(turn: Turn, agreed: [Cook]) -> Outcome {
  take_up_newest_save()
  var game = copy @decisions
  outcome = record(edit game, turn, agreed)
  if outcome == :kept { save(game) }
  outcome
}

fn save(game: List<Decision>) {
  @unsaved = none
  @writer.set(Saved { decisions: game })
  @saved.read_again()
  @says_not_saved = @writer.has_failed
  if @writer.has_failed { @unsaved = Unsaved { decisions: game, over: @saved.found } }
}

// If another tab has saved, that stands in place of whatever couldn't be saved here.
fn take_up_newest_save() {
  @saved.read_again()
  Unsaved { decisions: mine, over } = copy @unsaved else return
  if @saved.found == over { return }

  // Clearing the site's data to make room isn't a save.
  if @saved.found is none {
    @unsaved = Unsaved { decisions: mine, over: none }
    return
  }

  @unsaved = none
  @says_not_saved = false
  if loses_unsaved_turn(replay(mine), replay(over?.decisions else []), @family) {
    @says_not_kept = true
  }
}

spec fn names_all(question: Str, cooks: [Cook]) -> Bool {
  every cook in cooks { question.contains(cook.called) }
}

fn may_unsettle(cook: Cook, heirs: List<Cook>) -> Bool {
  // A yes is only ever to a question that named everyone on the list.
  claim if result {
    any dialog.confirm(_, detail) returned is_yes { is_yes and names_all(detail, heirs) }
  }

  await dialog.confirm(
    "Change what {cook.called} did?",
    detail: "{listed(heirs.map(heir => heir.called))} will have to bake again.",
    accept: "Change it",
  )
}

pub action start_over() {
  skip if running

  detail = "Every loaf and card since Guðrún's will be forgotten."
  if await dialog.confirm("Start over?", detail, accept: "Forget them", is_destructive: true) {
    forget_all()
    screens.visit(:opening)
  }
}

fn forget_all() { save([]) }

pub fn dismiss_not_saved() { @says_not_saved = false }
pub fn dismiss_not_kept() { @says_not_kept = false }
