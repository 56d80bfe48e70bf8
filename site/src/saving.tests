// What's saved and what's said when the browser has no room.
import json { Json }
import random
import test_tabs { BrowserTab, css, open_tab, wait }
import ./cooks { Cook }
import ./family { Decision, replay }
import ./helpers { random_decision, sample_game }
import ./playing { click_each, finish_turn, heading, open_with, save_elsewhere }
import ./reunion/games { first_game }

with test_tabs

const not_saved = "Your changes couldn't be saved on this device."
const not_kept = "Another tab saved first, so the turns that couldn't be saved here weren't kept."

fn times_said(tab: BrowserTab, notice: Str) -> Int {
  tab.screen().split_text(notice).list().size - 1
}

fn dismiss(tab: BrowserTab, notice: Str) {
  place = if notice == not_saved { "first" } else { "last" }
  tab.click(css(".notice:{place}-child button", text: "Dismiss"))
}

fn cooks_with_loaves(tab: BrowserTab) -> List<Text> { tab.texts(css(".relative:has(.tiny-slice)")) }

data Save is Json { decisions: List<Decision> = [] }

fn saved_in(tab: BrowserTab) -> List<Decision> {
  json.decode<Save>(tab.stored(:local, "family") else panic("nothing is saved")).decisions
}

fn leave_opening(tab: BrowserTab) {
  tab.click("Bury the pot")
  wait(4s)
  tab.click("Hand the card to Sigga")
}

// A tab in the first game, where Helga's turn couldn't be saved and the notice was dismissed.
fn open_with_helga_unsaved() -> BrowserTab {
  tab = open_with(first_game()[..1])
  tab.set_storage_full(true)
  finish_turn(tab, first_game()[1])
  expect times_said(tab, not_saved) == 1
  dismiss(tab, not_saved)
  expect times_said(tab, not_saved) == 0
  tab
}

test "each turn that can't be saved brings the notice back, until a save works" {
  tab = open_with_helga_unsaved()
  for decision in first_game()[2..4] {
    finish_turn(tab, decision)
    expect times_said(tab, not_saved) == 1
  }

  tab.set_storage_full(false)
  finish_turn(tab, first_game()[4])
  expect times_said(tab, not_saved) == 0
  tab.reload()
  expect heading(tab) == "David, Tucson, 1995"
}

test "starting over brings the notice back too, if that can't be saved" {
  tab = open_with_helga_unsaved()
  click_each(tab, ["Start over", "Forget them"])
  expect times_said(tab, not_saved) == 1
}

test "a tab goes on saving, and says nothing, after another tab saves the turn that it couldn't" {
  tab = open_with_helga_unsaved()
  tab.set_storage_full(false)
  other = open_tab("/")
  expect heading(other) == "Helga, Winnipeg, 1946"
  finish_turn(other, first_game()[1])
  other.close()
  expect times_said(tab, not_saved) == 0 and times_said(tab, not_kept) == 0

  for decision in first_game()[2..] { finish_turn(tab, decision) }
  tab.reload()
  expect heading(tab) == "The reunion"
}

test "another tab's turn stands in place of an unsaved one, and the page says so" {
  tab = open_with_helga_unsaved()
  tab.set_storage_full(false)
  other = open_tab("/")
  click_each(other, ["Rye meal", "A pan of steam", "Heat: the change", "Hand it down"])
  other.close()
  expect times_said(tab, not_kept) == 1

  finish_turn(tab, first_game()[2])
  expect tab.texts(css(".recipe-card .line"))[6] == "Steam it over simmering water"
  tab.reload()
  expect heading(tab) == "Carol, Duluth, 1972"
}

test "another tab's turn on the other branch stands, and the unsaved one can be taken again" {
  tab = open_with_helga_unsaved()
  tab.set_storage_full(false)
  other = open_tab("/")
  other.click("Einar, 1949")
  finish_turn(other, first_game()[2])
  other.close()
  expect times_said(tab, not_kept) == 1
  expect cooks_with_loaves(tab) == ["Guðrún", "Sigga", "Einar"]

  tab.click("Helga, 1946")
  finish_turn(tab, first_game()[1])
  tab.reload()
  expect heading(tab) == "Carol, Duluth, 1972"
  expect saved_in(tab) == [first_game()[0], first_game()[2], first_game()[1]]
}

test "a tab that slept through another's save takes it up with its next turn" {
  tab = open_with_helga_unsaved()
  tab.set_storage_full(false)
  save_elsewhere(tab, sample_game()[..2], is_heard: false)
  finish_turn(tab, first_game()[2])
  expect saved_in(tab) == sample_game()[..2] + [first_game()[2]]

  // The player may be a long time in the other tab.
  wait(10m)
  expect times_said(tab, not_kept) == 1
}

test "an unsaved game outlasts a save that's cleared to make room, or that can't be read" {
  tab = open_with_helga_unsaved()
  text: Text? = each(none, `{"decisions":[{"cook":"nobody"}]}`)
  tab.store(:local, "family", text, is_heard: each(true, false))
  tab.set_storage_full(false)
  finish_turn(tab, first_game()[2])
  expect saved_in(tab) == first_game()[..3] and times_said(tab, not_kept) == 0
  expect tab.stored(:local, "family.unread") == text
}

test "in a browser that has never saved, another tab's first save stands, even if it's empty" {
  tab = open_tab("/")
  tab.set_storage_full(true)
  leave_opening(tab)
  finish_turn(tab, first_game()[0])
  expect times_said(tab, not_saved) == 1
  save_elsewhere(tab, [])
  expect times_said(tab, not_saved) == 0 and times_said(tab, not_kept) == 1
  expect heading(tab) == "The Way Grandmother Made It"
}

// A tab that was in David's kitchen, and has started over with no room to save that.
fn open_with_unsaved_start_over() -> BrowserTab {
  tab = open_with(first_game()[..5])
  tab.set_storage_full(true)
  click_each(tab, ["Start over", "Forget them"])
  expect tab.is_visible("Bury the pot") and tab.is_visible(not_saved) and not has_no_notice(tab)
  tab
}

// This goes by the button, so that it finds a toast too.
fn has_no_notice(tab: BrowserTab) -> Bool { not tab.is_visible("Dismiss") }

test "a reload undoes a start over that couldn't be saved" {
  tab = open_with_unsaved_start_over()
  tab.reload()
  expect heading(tab) == "David, Tucson, 1995" and has_no_notice(tab)
}

test "another tab's save undoes a start over that couldn't be saved, with no notice" {
  tab = open_with_unsaved_start_over()
  tab.set_storage_full(false)
  finish_turn(open_tab("/"), first_game()[5])
  expect heading(tab) == "The Way Grandmother Made It" and has_no_notice(tab)
  tab.click("Back to the family")
  expect heading(tab) == "Kristin, Seattle, 1998"
}

test "a cook's own turn from another tab is replaced without a question" {
  tab = open_with(first_game()[..8])
  other = open_tab("/")
  click_each(tab, ["Egg whites", "Leaven: the reason"])
  click_each(other, ["Sourdough", "Leaven: the change", "Pack it for the reunion"])
  tab.click("Pack it for the reunion")
  expect not tab.is_visible("Change it") and has_no_notice(tab) and has_no_notice(other)

  other.reload()
  expect heading(other) == "Wren, Portland, 2022"
  other.click("Mateo, 2020")
  expect other.is_checked("Egg whites") and other.is_checked("Leaven: the reason")
}

test "clearing the site's data takes a saved game back to the opening, with no notice" {
  tab = open_with(first_game()[..5])
  tab.store(:local, "family", none)
  expect tab.is_visible("Bury the pot") and has_no_notice(tab)
}

test "Escape puts the question away, and leaves both the half-made turn and the save alone" {
  tab = open_with(first_game())
  click_each(tab, ["Peter, 1976", "Cocoa", "Hand it down"])
  expect tab.is_visible("Change what Peter did?")
  tab.press("escape")
  expect not tab.is_visible("Change what Peter did?")
  expect tab.is_checked("Cocoa") and cooks_with_loaves(tab).size == 13

  tab.reload()
  expect heading(tab) == "The reunion"
  tab.click("Peter, 1976")
  expect tab.is_checked("Raisins")
  click_each(tab, ["Guðrún, 1894", "Back to the family"])
  expect heading(tab) == "The reunion"
}

test "both notices stay on the screen, and neither covers the button that finishes a turn" {
  set_time_limit(120s)
  (width, height) = each((390, 740), (1280, 800))
  tab = open_with_helga_unsaved()
  tab.resize(width, height)
  save_elsewhere(tab, sample_game()[..2])
  finish_turn(tab, first_game()[2])
  click_each(tab, ["Rye meal", "Three hours", "Time: the change"])
  wait(2s)
  (button, boxes) = (tab.bounding_box("Hand it down"), tab.bounding_boxes(css(".notice")))
  expect boxes.size == 2 and not boxes[0].overlaps(boxes[1])
  expect boxes.all(box => box.y >= 0.0 and not box.overlaps(button))
}

// A turn for any cook whose parent has baked, whether or not they've had one already.
fn random_turn(edit rng: random.Rng, game: [Decision]) -> Decision {
  played = replay(game)
  ready = Cook.all.filter(cook => played.knowledge_of(cook) is not none)
  cook = ready[rng.below(ready.size)]
  random_decision(edit rng, cook, played.knowledge_of(cook) else panic("this cook is ready"))
}

fn after_turn(game: [Decision], turn: Decision) -> List<Decision> {
  if game.has(turn) {
    game
  } else {
    game.filter(it => not it.cook.comes_from(turn.cook)) + [turn]
  }
}

// What a player can expect of a tab, by README.md's rules.
data Expected {
  shown: List<Decision>,
  saved: List<Decision>,
  known: List<Decision>,  // The save, as this tab last saw it.
  is_full: Bool = false,
  says_not_saved: Bool = false,
  says_not_kept: Bool = false,
}

fn Expected.take_up_save(edit self) {
  if @saved == @known { return }
  (before, kept) = (replay(@known).turns.values(), replay(@saved).turns.values())
  only_here = replay(@shown).turns.values().filter(turn => not before.has(turn))
  if not only_here.all(turn => kept.has(turn)) { @says_not_kept = true }
  (@shown, @known, @says_not_saved) = (@saved, @saved, false)
}

fn Expected.save(edit self, game: List<Decision>) {
  if not @is_full { @saved = game }
  (@shown, @known, @says_not_saved) = (game, @saved, game != @saved)
}

fn Expected.finish(edit self, turn: Decision) {
  knew = replay(@shown).knowledge_of(turn.cook)
  @take_up_save()
  if replay(@shown).knowledge_of(turn.cook) == knew { @save(after_turn(@shown, turn)) }
}

fn Expected.check(self, tab: BrowserTab) {
  expect saved_in(tab) == @saved
  expect cooks_with_loaves(tab)
    == Cook.all.filter(cook => replay(@shown).turns.has(cook)).map(cook => copy cook.called)
  expect times_said(tab, not_saved) == if @says_not_saved { 1 } else { 0 }
  expect times_said(tab, not_kept) == if @says_not_kept { 1 } else { 0 }
}

// Another tab may start over, take just the turns that this one has, or take a turn of its own.
fn random_save(edit rng: random.Rng, expected: Expected) -> List<Decision> {
  match rng.below(8) {
    0 => []
    1 | 2 => expected.shown
    3 => after_turn(expected.shown, random_turn(edit rng, expected.shown))
    else => after_turn(expected.saved, random_turn(edit rng, expected.saved))
  }
}

test "whatever any tab does, and whenever there's room, a turn is saved or the page says it isn't" {
  set_time_limit(120s)
  var rng = random.new(each(0..10))
  start = first_game()[..2].list()
  var expected = Expected { shown: start, saved: start, known: start }
  tab = open_with(start)
  for _ in 0..30 {
    expected.is_full = rng.below(3) > 0
    tab.set_storage_full(expected.is_full)
    match rng.below(15) {
      0 => {
        click_each(tab, ["Start over", "Forget them"])
        expected.save([])
      }
      1..=5 => {
        (theirs, is_heard) = (random_save(edit rng, expected), rng.below(2) == 0)
        if theirs == expected.saved { continue }
        save_elsewhere(tab, theirs, is_heard)
        expected.saved = theirs
        if is_heard { expected.take_up_save() }
      }
      else => {
        turn = random_turn(edit rng, expected.shown)
        tab.click("{turn.cook.called}, {turn.cook.year}")
        finish_turn(tab, turn)
        expected.finish(turn)
      }
    }

    // The opening has no tree to check.
    if tab.is_visible("Bury the pot") { leave_opening(tab) }
    expected.check(tab)
    if expected.says_not_kept and rng.below(4) > 0 {
      dismiss(tab, not_kept)
      expected.says_not_kept = false
    }

    if expected.says_not_saved and rng.below(2) == 0 {
      dismiss(tab, not_saved)
      expected.says_not_saved = false
    }
  }
}
