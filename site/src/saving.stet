// Keeps the player's decisions in the browser, and says so when it can't. A turn comes in by
// `keep`, and goes on to `save`. If that fails, it waits in `unsaved` until a later save has room,
// or until `take_up_newest_save` finds that another tab saved first.
import json { Json }
import storage
import widgets/toasts
import ./cooks { Cook }
import ./family { Decision, Family, Outcome, record, replay }
import ./turn { Turn }

data Saved is Json { decisions: List<Decision> = [] }

// A slot whose save has failed stops following other tabs, so there's one to read and one to write.
// The slot's own notice doesn't come back once it's dismissed, so the page draws one.
live reader = storage.slot("family", Saved {}, on.outside_change: take_up_newest_save())
live writer = storage.slot("family", Saved {}, shows_notice: false)

// Decisions that couldn't be saved, and what the browser held instead when this tab last looked.
data Unsaved { decisions: List<Decision>, last_seen_save: Saved? }

var unsaved: Unsaved? = none

// The game as this tab shows it, saved or not.
live decisions = @unsaved?.decisions else @reader.value.decisions
pub live family = replay(@decisions)

// Records a turn and saves it. This goes by the newest save, which this tab may not have heard of
// yet. `agreed` has the cooks whose turns the player has agreed to lose.
pub fn keep(turn: Turn, agreed: [Cook]) -> Outcome {
  take_up_newest_save()
  var decided = copy @decisions
  outcome = record(edit decided, turn, agreed)
  match outcome {
    :kept => save(decided)
    :overtaken =>
      warn("Another tab changed what {turn.cook.called} inherits, so that turn wasn't kept.")
    :would_unsettle(_) => {}
  }

  outcome
}

pub fn forget_all() { save([]) }

fn save(decided: List<Decision>) {
  // This comes first, or the reader would take this tab's own save for another's.
  @unsaved = none
  @writer.set(Saved { decisions: decided })
  @reader.read_again()
  if @writer.has_failed {
    @unsaved = Unsaved { decisions: decided, last_seen_save: @reader.found }
    put_up(:not_saved)
  } else {
    take_down(:not_saved)
  }
}

// If another tab has saved, that stands in place of whatever couldn't be saved here.
fn take_up_newest_save() {
  @reader.read_again()
  Unsaved { decisions: mine, last_seen_save } = copy @unsaved else return
  if @reader.found == last_seen_save { return }

  // Clearing the site's data to make room isn't a save, and nor is text that can't be read.
  if @reader.found is none {
    @unsaved = Unsaved { decisions: mine, last_seen_save: none }
    return
  }

  @unsaved = none
  take_down(:not_saved)
  if loses_unsaved_turn(replay(mine), replay(last_seen_save?.decisions else []), @family) {
    put_up(:not_kept)
  }
}

// Whether one of my turns that hadn't been saved is missing from their family, or different there.
fn loses_unsaved_turn(mine: Family, saved: Family, theirs: Family) -> Bool {
  mine.turns.any((cook, turn) => saved.turns.get(cook) != turn and theirs.turns.get(cook) != turn)
}

task report_unreadable_save {
  run while @reader.is_unreadable

  warn("Your saved story couldn't be read, so it begins again.")
}

fn warn(text: Str) { toasts.show(text, kind: :warning, duration: 15s) }

// Unlike a warning, these don't go by themselves, since the player may be away in another tab.
table Notice | text: Str {
  not_saved  | "Your changes couldn't be saved on this device."
  not_kept   | "Another tab saved first, so the turns that couldn't be saved here weren't kept."
}

var notices = Set<Notice>()

fn put_up(notice: Notice) { @notices.add(notice) }
fn take_down(notice: Notice) { @notices.swap_remove(notice) }

pub view SavingNotices() {
  <div class="saving-notices">
    for notice in Notice.all.filter(notice => @notices.has(notice)) {
      <div class="notice" role="alert">
        <span>{notice.text}</span>
        <button class="link" on.click={take_down(notice)}>"Dismiss"</button>
      </div>
    }
  </div>
}
