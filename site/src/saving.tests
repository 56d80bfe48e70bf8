// What's saved and what's said when the browser has no room.
import json { Json }
import random
import test_tabs { BrowserTab, css, open_tab, wait }
import ./cooks { Cook }
import ./family { Decision, replay }
import ./helpers { random_decision }
import ./playing { click_each, finish_turn, heading, open_with }
import ./reunion/games { first_game }

with test_tabs

const not_saved = "Your changes couldn't be saved on this device."
const not_kept = "Another tab saved first, so the turns that couldn't be saved here weren't kept."

fn times_said(tab: BrowserTab, notice: Str) -> Int {
  tab.screen().split_text(notice).list().size - 1
}

fn cooks_with_loaves(tab: BrowserTab) -> List<Text> { tab.texts(css(".relative:has(.tiny-slice)")) }

data Save is Json { decisions: List<Decision> = [] }

fn saved_in(tab: BrowserTab) -> List<Decision> {
  json.decode<Save>(tab.stored(:local, "family") else panic("nothing is saved")).decisions
}

// A tab in the first game, where Helga's turn couldn't be saved and the notice was dismissed.
fn open_with_helga_unsaved() -> BrowserTab {
  tab = open_with(first_game()[..1])
  tab.set_storage_full(true)
  finish_turn(tab, first_game()[1])
  expect times_said(tab, not_saved) == 1
  tab.click("Dismiss")
  expect times_said(tab, not_saved) == 0
  tab
}

test "each turn that can't be saved brings the notice back, until a save works" {
  tab = open_with_helga_unsaved()
  for decision in first_game()[2..4] {
    finish_turn(tab, decision)
    expect times_said(tab, not_saved) == 1
  }

  tab.set_storage_full(false)
  finish_turn(tab, first_game()[4])
  expect times_said(tab, not_saved) == 0
  tab.reload()
  expect heading(tab) == "David, Tucson, 1995"
}

test "starting over brings the notice back too, if that can't be saved" {
  tab = open_with_helga_unsaved()
  click_each(tab, ["Start over", "Forget them"])
  expect times_said(tab, not_saved) == 1
}

test "a tab goes on saving, and says nothing, after another tab saves the turn that it couldn't" {
  tab = open_with_helga_unsaved()
  tab.set_storage_full(false)
  other = open_tab("/")
  expect heading(other) == "Helga, Winnipeg, 1946"
  finish_turn(other, first_game()[1])
  other.close()
  expect times_said(tab, not_saved) == 0 and times_said(tab, not_kept) == 0

  for decision in first_game()[2..] { finish_turn(tab, decision) }
  tab.reload()
  expect heading(tab) == "The reunion"
}

test "another tab's turn stands in place of an unsaved one, and the page says so" {
  tab = open_with_helga_unsaved()
  tab.set_storage_full(false)
  other = open_tab("/")
  click_each(other, ["Rye meal", "A pan of steam", "Heat: the change", "Hand it down"])
  other.close()
  expect times_said(tab, not_kept) == 1

  finish_turn(tab, first_game()[2])
  expect tab.texts(css(".recipe-card .line"))[6] == "Steam it over simmering water"
  tab.reload()
  expect heading(tab) == "Carol, Duluth, 1972"
}

test "another tab's turn on the other branch stands, and the unsaved one can be taken again" {
  tab = open_with_helga_unsaved()
  tab.set_storage_full(false)
  other = open_tab("/")
  other.click("Einar, 1949")
  finish_turn(other, first_game()[2])
  other.close()
  expect times_said(tab, not_kept) == 1
  expect cooks_with_loaves(tab) == ["Guðrún", "Sigga", "Einar"]

  tab.click("Helga, 1946")
  finish_turn(tab, first_game()[1])
  tab.reload()
  expect heading(tab) == "Carol, Duluth, 1972"
  expect saved_in(tab) == [first_game()[0], first_game()[2], first_game()[1]]
}

// A turn for any cook whose parent has baked, whether or not they've had one already.
fn random_turn(edit rng: random.Rng, game: [Decision]) -> Decision {
  family = replay(game)
  ready = Cook.all.filter(cook => family.knowledge_of(cook) is not none)
  cook = ready[rng.below(ready.size)]
  random_decision(edit rng, cook, family.knowledge_of(cook) else panic("this cook is ready"))
}

fn after_turn(game: [Decision], turn: Decision) -> List<Decision> {
  if game.has(turn) {
    game
  } else {
    game.filter(it => not it.cook.comes_from(turn.cook)) + [turn]
  }
}

// What a player can expect of a tab, by README.md's rules.
data Expected {
  shown: List<Decision>,
  saved: List<Decision>,
  is_full: Bool = false,
  says_not_saved: Bool = false,
}

fn Expected.move_on(edit self, game: List<Decision>) {
  @shown = game
  if not @is_full { @saved = game }
  @says_not_saved = @shown != @saved
}

fn Expected.check(self, tab: BrowserTab) {
  expect saved_in(tab) == @saved
  expect cooks_with_loaves(tab)
    == Cook.all.filter(cook => replay(@shown).turns.has(cook)).map(cook => copy cook.called)
  expect times_said(tab, not_saved) == if @says_not_saved { 1 } else { 0 }
}

test "whatever the player does, and whenever there's room, it's saved or the page says it isn't" {
  set_time_limit(120s)
  var rng = random.new(each(0..8))
  var expected = Expected { shown: first_game()[..2], saved: first_game()[..2] }
  tab = open_with(expected.saved)
  for _ in 0..20 {
    expected.is_full = rng.below(3) > 0
    tab.set_storage_full(expected.is_full)
    if rng.below(10) == 0 {
      click_each(tab, ["Start over", "Forget them", "Bury the pot"])
      wait(4s)
      tab.click("Hand the card to Sigga")
      expected.move_on([])
    } else {
      turn = random_turn(edit rng, expected.shown)
      tab.click("{turn.cook.called}, {turn.cook.year}")
      finish_turn(tab, turn)
      expected.move_on(after_turn(expected.shown, turn))
    }

    expected.check(tab)
    if expected.says_not_saved and rng.below(2) == 0 {
      tab.click("Dismiss")
      expected.says_not_saved = false
      expected.check(tab)
    }
  }
}
