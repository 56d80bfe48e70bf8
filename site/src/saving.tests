// All the page's tests of saving, under five headings: what's saved and how it loads, asking before
// turns are lost, two tabs at once, a browser with no room, and drawn runs against a model.
import json
import random
import test_tabs { BrowserTab, css, open_tab, wait }
import ./games { decision_of, first_game, game_with_unfair, move, play, sample_game, up_to }
import ./helpers { random_decision, random_game }
import ./playing {
  choose_last_options, click_each, finish_turn, heading, leave_opening, open_with, save_elsewhere,
}

with test_tabs

const not_saved = "Your changes couldn't be saved on this device."
const not_kept = "Another tab saved first, so the turns that couldn't be saved here weren't kept."

fn times_said(tab: BrowserTab, notice: Str) -> Int {
  tab.screen().split_text(notice).list().size - 1
}

// This goes by the button, so that it finds a toast too.
fn has_no_notice(tab: BrowserTab) -> Bool { not tab.is_visible("Dismiss") }

// Presses the button beside these words. A selector can't match them, so they're looked up first.
fn dismiss(tab: BrowserTab, notice: Str) {
  at = tab.texts(css(".notice span")).find(notice) else panic("no notice says that")
  tab.click(css(".notice:nth-child({at + 1}) button", text: "Dismiss"))
  expect times_said(tab, notice) == 0
}

fn cooks_with_loaves(tab: BrowserTab) -> List<Text> { tab.texts(css(".relative:has(.tiny-slice)")) }

fn saved_in(tab: BrowserTab) -> List<Decision> {
  json.decode<Saved>(tab.stored(:local, "family") else panic("nothing is saved")).decisions
}

// --- What's saved, and how it loads ---

const first_save =
  `{"decisions":[{"cook":"sigga","recipe":{"flour":"moss","sweet":"sugar","leaven":"soda",`
    + `"extra":"salt","liquid":"sour_milk","vessel":"pot","heat":"ground","time":"overnight"},`
    + `"writing":{"reason":"flour"}}]}`

test "a turn is saved in the form that players' browsers already hold" {
  expect json.decode<Saved>(first_save).decisions == up_to(:sigga, sample_game())
  expect json.encode(Saved { decisions: up_to(:sigga, sample_game()) }) == first_save
}

test "finished turns outlast a reload, and a half-made one starts again" {
  tab = open_with(up_to(:sigga, sample_game()))
  click_each(tab, ["Rye meal", "A low oven", "Heat: the change", "Hand it down", "Saccharin"])
  tab.reload()
  expect heading(tab) == "Einar, Hull, 1949" and not tab.is_checked("Saccharin")
}

test "a saved turn that breaks the rules is played again, and the other branch is kept" {
  // Einar changed two things, so he has to write about one.
  game = game_with_unfair(up_to(:carol, sample_game()), move(:einar, [:carrot, :steamer], :nothing))
  tab = open_with(game)
  expect heading(tab) == "Einar, Hull, 1949"
  click_each(tab, ["Saccharin", "A low oven", "Heat: the change", "Hand it down"])
  tab.reload()
  expect heading(tab) == "Peter, Leeds, 1976" and tab.count(css(".tiny-slice")) == 5
}

test "the player is told when their save can't be read, and its text is kept" {
  notice = "Your saved story couldn't be read, so it begins again."
  tab = open_with([])
  expect not tab.is_visible(notice)
  tab.store(:local, "family", `{"decisions":[{"cook":"nobody"}]}`)
  tab.reload()
  expect tab.is_visible(notice) and not has_no_notice(tab)

  leave_opening(tab)
  click_each(tab, ["White flour", "Flour: the change", "Hand it down"])
  expect tab.stored(:local, "family.unread") == `{"decisions":[{"cook":"nobody"}]}`
}

test "a save that can't be read starts the story from the beginning" {
  tab = open_with(sample_game())
  tab.store(:local, "family", `{"decisions":[{"cook":"nobody"}]}`)
  tab.reload()
  expect tab.is_visible("Bury the pot")
}

test "a save whose recipe has a way in the wrong part can't be read either" {
  tab = open_with(up_to(:sigga, sample_game()))
  saved = tab.stored(:local, "family") else panic("it was just saved")
  expect heading(tab) == "Helga, Winnipeg, 1946"
  tab.store(:local, "family", saved.replace(`"flour":"moss"`, `"flour":"sugar"`))
  tab.reload()
  expect tab.is_visible("Bury the pot")
}

test "clearing the site's data takes a saved game back to the opening, with no notice" {
  tab = open_with(up_to(:peter, first_game()))
  tab.store(:local, "family", none)
  expect tab.is_visible("Bury the pot") and has_no_notice(tab)
}

// --- Asking before turns are lost ---

test "looking at an old turn and leaving it as it was loses nothing" {
  tab = open_with(up_to(:peter, sample_game()))
  tab.click("Sigga, 1918")
  expect tab.is_checked("Iceland moss") and tab.is_checked("Flour: the reason")
  click_each(tab, ["White flour", "Iceland moss", "Hand it down"])
  expect heading(tab) == "David, Tucson, 1995"
  click_each(tab, ["Guðrún, 1894", "Back to the family"])
  expect heading(tab) == "David, Tucson, 1995"
}

test "changing an old turn asks first, and takes back only that cook's descendants" {
  tab = open_with(sample_game())
  click_each(tab, ["Peter, 1976", "Cocoa", "Hand it down"])
  expect tab.is_visible("Joanne, Theo and Hana will have to bake again.")
  tab.click("Cancel")
  expect tab.count(css(".tiny-slice")) == 13 and tab.is_checked("Cocoa")

  click_each(tab, ["Hand it down", "Change it"])
  expect heading(tab) == "Joanne, Singapore, 2001" and tab.count(css(".tiny-slice")) == 10
  expect tab.has_text(css(".memory"), "cocoa")
}

test "Escape puts the question away, and leaves both the half-made turn and the save alone" {
  tab = open_with(first_game())
  click_each(tab, ["Peter, 1976", "Cocoa", "Hand it down"])
  expect tab.is_visible("Change what Peter did?")
  tab.press("escape")
  expect not tab.is_visible("Change what Peter did?")
  expect tab.is_checked("Cocoa") and cooks_with_loaves(tab).size == 13

  tab.reload()
  expect heading(tab) == "The reunion"
  tab.click("Peter, 1976")
  expect tab.is_checked("Raisins")
  click_each(tab, ["Guðrún, 1894", "Back to the family"])
  expect heading(tab) == "The reunion"
}

test "starting over asks first, and goes back to the unbaked loaf" {
  tab = open_with(up_to(:einar, sample_game()))
  click_each(tab, ["Start over", "Cancel"])
  expect heading(tab) == "Carol, Duluth, 1972"
  click_each(tab, ["Start over", "Forget them"])
  expect tab.is_visible("Bury the pot")
  tab.reload()
  expect tab.is_visible("Bury the pot")
}

test "changing Sigga's flour in a finished game names all eleven who come after her" {
  tab = open_with(sample_game())
  click_each(tab, ["Sigga, 1918", "White flour", "Hand it down"])
  expect tab.is_visible(
    "Helga, Einar, Carol, Peter, David, Kristin, Joanne, Mateo, Wren, Theo and Hana "
      + "will have to bake again."
  )
}

// Every set of a cook's descendants who can have baked, given that each needs their parent to have.
fn possible_heirs(cook: Cook) -> List<List<Cook>> {
  var sets: List<List<Cook>> = [[]]
  for child in cook.children() {
    branches = possible_heirs(child).map(heirs => heirs + [child])
    sets = sets + sets.flat_map(others => branches.map(branch => others + branch))
  }

  sets
}

// Helga's branch can stand in 11 ways, and Einar's in 7.
expect Set.of(possible_heirs(:sigga)).size == 77

test "whoever is changed, and whoever has baked since, the question names just those who lose out" {
  set_time_limit(120s)
  cook = Cook.all[each(1..Cook.all.size)]
  game = sample_game()

  // Opening the page takes longer than a case does, so one tab goes through all of a cook's.
  tab = open_with(up_to(cook, game))
  for heirs in possible_heirs(cook) {
    save_elsewhere(
      tab,
      game.filter(it => it.cook == cook or heirs.has(it.cook) or not it.cook.comes_from(cook)),
    )
    before = replay(saved_in(tab))

    tab.click("{cook.called}, {cook.year}")
    choose_last_options(tab)
    tab.click(css("footer button"))
    expect tab.is_visible("Change it") == not heirs.is_empty()
    asked = tab.texts(css("dialog p")).join(" ")
    if not heirs.is_empty() { tab.click("Change it") }

    after = replay(saved_in(tab))
    for other in Cook.all.filter(other => other != cook) {
      expect asked.contains(other.called) == heirs.has(other)
      expect after.turns.get(other) == if heirs.has(other) { none } else { before.turns.get(other) }
    }
  }
}

// --- Two tabs at once ---

test "two tabs that each finish a turn on their own branch lose neither" {
  tab = open_with(up_to(:sigga, sample_game()))
  other = open_tab("/")
  click_each(tab, ["Helga, 1946", "Rye meal", "A low oven", "Heat: the change"])
  click_each(other, ["Einar, 1949", "Saccharin", "A pan of steam", "Heat: the reason"])
  other.click("Hand it down")
  tab.click("Hand it down")
  tab.reload()
  expect heading(tab) == "Carol, Duluth, 1972" and not tab.is_disabled("Peter, 1976")
}

test "a cook's own turn from another tab is replaced without a question" {
  tab = open_with(up_to(:joanne, first_game()))
  other = open_tab("/")
  click_each(tab, ["Egg whites", "Leaven: the reason"])
  click_each(other, ["Sourdough", "Leaven: the change", "Pack it for the reunion"])
  tab.click("Pack it for the reunion")
  expect not tab.is_visible("Change it") and has_no_notice(tab) and has_no_notice(other)

  other.reload()
  expect heading(other) == "Wren, Portland, 2022"
  other.click("Mateo, 2020")
  expect other.is_checked("Egg whites") and other.is_checked("Leaven: the reason")
}

test "a yes doesn't cover a turn that another tab takes while the question is up" {
  tab = open_with(up_to(:carol, sample_game()))
  click_each(tab, ["Helga, 1946", "A pan of steam", "Hand it down"])
  expect tab.is_visible("Carol will have to bake again.")

  other = open_tab("/")
  click_each(other, ["David, 1995", "A coffee can", "Vessel: the change", "Hand it down"])
  tab.click("Change it")
  expect other.count(css(".tiny-slice")) == 6
  expect tab.is_visible("Carol and David will have to bake again.")
  tab.click("Change it")
  expect other.count(css(".tiny-slice")) == 4 and heading(tab) == "Carol, Duluth, 1972"
}

test "a tab that slept through the rest of the game asks before it takes any of that back" {
  tab = open_with(up_to(:sigga, sample_game()))
  save_elsewhere(tab, sample_game(), is_heard: false)
  click_each(tab, ["Rye meal", "A pan of steam", "Heat: the change", "Hand it down"])
  expect tab.is_visible("Carol, David, Kristin, Mateo and Wren will have to bake again.")
  tab.click("Cancel")
  tab.reload()
  expect heading(tab) == "The reunion"
}

test "a change that another tab overtakes while it's being confirmed takes nothing back" {
  tab = open_with(up_to(:carol, sample_game()))
  click_each(tab, ["Helga, 1946", "A pan of steam", "Hand it down"])
  expect tab.is_visible("Carol will have to bake again.")

  // Helga's moss is now unknown to her, and she has baked again without it.
  other = open_tab("/")
  click_each(other, [
    "Sigga, 1918", "White flour", "Flour: the change", "Hand it down", "Change it",
  ])
  click_each(other, ["A moderate oven", "Heat: the change", "Hand it down"])
  tab.click("Change it")
  expect heading(other) == "Einar, Hull, 1949" and other.count(css(".tiny-slice")) == 3
  expect heading(tab) == "Helga, Winnipeg, 1946"
}

test "the player is told when their turn is dropped because another tab overtook it" {
  notice = "Another tab changed what Helga inherits, so that turn wasn't kept."
  tab = open_with(up_to(:carol, sample_game()))
  click_each(tab, ["Helga, 1946", "A pan of steam", "Hand it down"])
  changed = play([move(:sigga, [:moss], :change(:flour))])
  save_elsewhere(tab, each(changed, []))
  expect not tab.is_visible(notice)
  tab.click("Change it")
  expect tab.is_visible(notice)
}

// How many cooks after Guðrún have baked.
type Progress = Int where 0 <= it <= 12

test "whatever another tab saves, and whenever, a turn is only lost if a question named it" (
  seed: u64,
  here: Progress,
  there: Progress,
  is_same_game: Bool,
  is_heard: Bool,
  cook: Cook,
) {
  set_time_limit(120s)
  if cook == :gudrun { return }
  (mine, theirs) = (random_game(seed), random_game(if is_same_game { seed } else { seed +% 1 }))
  tab = open_with(mine[..max(here, Int(cook))])
  tab.click("{cook.called}, {cook.year}")
  choose_last_options(tab)

  // This tab either sleeps through the other's save, or hears of it just after the button's
  // pressed.
  if not is_heard { save_elsewhere(tab, theirs[..there], is_heard: false) }
  tab.click(css("footer button"))
  if is_heard { save_elsewhere(tab, theirs[..there]) }

  var asked = ""
  while tab.is_visible("Change it") {
    asked += tab.texts(css("dialog")).join(" ")
    tab.click("Change it")
  }

  (before, after) = (replay(theirs[..there]), replay(saved_in(tab)))
  expect after.turns.has(cook) or not before.turns.has(cook)
  for other in Cook.all {
    if other == cook or after.turns.get(other) == before.turns.get(other) { continue }
    expect asked.contains(other.called) and other.comes_from(cook) and not after.turns.has(other)
  }
}

// --- A browser with no room ---

// A tab in the first game, where Helga's turn couldn't be saved and the notice was dismissed.
fn open_with_helga_unsaved() -> BrowserTab {
  tab = open_with(up_to(:sigga, first_game()))
  tab.set_storage_full(true)
  finish_turn(tab, decision_of(:helga, first_game()))
  expect times_said(tab, not_saved) == 1
  dismiss(tab, not_saved)
  tab
}

test "each turn that can't be saved brings the notice back, until a save works" {
  tab = open_with_helga_unsaved()
  for cook in [Cook.einar, :carol] {
    finish_turn(tab, decision_of(cook, first_game()))
    expect times_said(tab, not_saved) == 1
  }

  tab.set_storage_full(false)
  finish_turn(tab, decision_of(:peter, first_game()))
  expect times_said(tab, not_saved) == 0
  tab.reload()
  expect heading(tab) == "David, Tucson, 1995"
}

test "starting over brings the notice back too, if that can't be saved" {
  tab = open_with_helga_unsaved()
  click_each(tab, ["Start over", "Forget them"])
  expect times_said(tab, not_saved) == 1
}

test "a tab goes on saving, and says nothing, after another tab saves the turn that it couldn't" {
  tab = open_with_helga_unsaved()
  tab.set_storage_full(false)
  other = open_tab("/")
  expect heading(other) == "Helga, Winnipeg, 1946"
  finish_turn(other, decision_of(:helga, first_game()))
  other.close()
  expect times_said(tab, not_saved) == 0 and times_said(tab, not_kept) == 0

  for decision in first_game().filter(it => it.cook is not :sigga | :helga) {
    finish_turn(tab, decision)
  }

  tab.reload()
  expect heading(tab) == "The reunion"
}

test "another tab's turn stands in place of an unsaved one, and the page says so" {
  tab = open_with_helga_unsaved()
  tab.set_storage_full(false)
  other = open_tab("/")
  click_each(other, ["Rye meal", "A pan of steam", "Heat: the change", "Hand it down"])
  other.close()
  expect times_said(tab, not_kept) == 1

  finish_turn(tab, decision_of(:einar, first_game()))
  expect tab.texts(css(".recipe-card .line"))[6] == "Steam it over simmering water"
  tab.reload()
  expect heading(tab) == "Carol, Duluth, 1972"
}

test "another tab's turn on the other branch stands, and the unsaved one can be taken again" {
  tab = open_with_helga_unsaved()
  tab.set_storage_full(false)
  other = open_tab("/")
  other.click("Einar, 1949")
  finish_turn(other, decision_of(:einar, first_game()))
  other.close()
  expect times_said(tab, not_kept) == 1
  expect cooks_with_loaves(tab) == ["Guðrún", "Sigga", "Einar"]

  tab.click("Helga, 1946")
  finish_turn(tab, decision_of(:helga, first_game()))
  tab.reload()
  expect heading(tab) == "Carol, Duluth, 1972"
  expect saved_in(tab) == [Cook.sigga, :einar, :helga].map(cook => decision_of(cook, first_game()))
}

test "a tab that slept through another's save takes it up with its next turn" {
  tab = open_with_helga_unsaved()
  tab.set_storage_full(false)
  save_elsewhere(tab, up_to(:helga, sample_game()), is_heard: false)
  finish_turn(tab, decision_of(:einar, first_game()))
  expect saved_in(tab) == up_to(:helga, sample_game()) + [decision_of(:einar, first_game())]

  // The player may be a long time in the other tab.
  wait(10m)
  expect times_said(tab, not_kept) == 1
}

test "an unsaved game outlasts a save that's cleared to make room, or that can't be read" {
  tab = open_with_helga_unsaved()
  text: Text? = each(none, `{"decisions":[{"cook":"nobody"}]}`)
  tab.store(:local, "family", text, is_heard: each(true, false))
  tab.set_storage_full(false)
  finish_turn(tab, decision_of(:einar, first_game()))
  expect saved_in(tab) == up_to(:einar, first_game()) and times_said(tab, not_kept) == 0
  expect tab.stored(:local, "family.unread") == text
}

test "in a browser that has never saved, another tab's first save stands, even if it's empty" {
  tab = open_tab("/")
  tab.set_storage_full(true)
  leave_opening(tab)
  finish_turn(tab, decision_of(:sigga, first_game()))
  expect times_said(tab, not_saved) == 1
  save_elsewhere(tab, [])
  expect times_said(tab, not_saved) == 0 and times_said(tab, not_kept) == 1
  expect heading(tab) == "The Way Grandmother Made It"
}

// A tab that was in David's kitchen, and has started over with no room to save that.
fn open_with_unsaved_start_over() -> BrowserTab {
  tab = open_with(up_to(:peter, first_game()))
  tab.set_storage_full(true)
  click_each(tab, ["Start over", "Forget them"])
  expect tab.is_visible("Bury the pot") and tab.is_visible(not_saved) and not has_no_notice(tab)
  tab
}

test "a reload undoes a start over that couldn't be saved" {
  tab = open_with_unsaved_start_over()
  tab.reload()
  expect heading(tab) == "David, Tucson, 1995" and has_no_notice(tab)
}

test "another tab's save undoes a start over that couldn't be saved, with no notice" {
  tab = open_with_unsaved_start_over()
  tab.set_storage_full(false)
  finish_turn(open_tab("/"), decision_of(:david, first_game()))
  expect heading(tab) == "The Way Grandmother Made It" and has_no_notice(tab)
  tab.click("Back to the family")
  expect heading(tab) == "Kristin, Seattle, 1998"
}

test "both notices stay on the screen, and neither covers the button that finishes a turn" {
  set_time_limit(120s)
  (width, height) = each((390, 740), (1280, 800))
  tab = open_with_helga_unsaved()
  tab.resize(width, height)
  save_elsewhere(tab, up_to(:helga, sample_game()))
  finish_turn(tab, decision_of(:einar, first_game()))
  click_each(tab, ["Rye meal", "Three hours", "Time: the change"])
  wait(2s)
  (button, boxes) = (tab.bounding_box("Hand it down"), tab.bounding_boxes(css(".notice")))
  expect boxes.size == 2 and not boxes[0].overlaps(boxes[1])
  expect boxes.all(box => box.y >= 0.0 and not box.overlaps(button))
}

// --- Drawn runs against a model ---

// A turn for any cook whose parent has baked, whether or not they've had one already.
fn random_turn(edit rng: random.Rng, game: [Decision]) -> Decision {
  played = replay(game)
  ready = Cook.all.filter(cook => played.knowledge_of(cook) is not none)
  cook = ready[rng.below(ready.size)]
  random_decision(edit rng, cook, played.knowledge_of(cook) else panic("this cook is ready"))
}

fn after_turn(game: [Decision], turn: Decision) -> List<Decision> {
  if game.has(turn) {
    game
  } else {
    game.filter(it => not it.cook.comes_from(turn.cook)) + [turn]
  }
}

// What a player can expect of a tab, by README.md's rules.
data Expected {
  shown: List<Decision>,
  saved: List<Decision>,
  known: List<Decision>,  // The save, as this tab last saw it.
  is_full: Bool = false,
  says_not_saved: Bool = false,
  says_not_kept: Bool = false,
}

fn Expected.take_up_save(edit self) {
  if @saved == @known { return }
  (before, kept) = (replay(@known).turns.values(), replay(@saved).turns.values())
  only_here = replay(@shown).turns.values().filter(turn => not before.has(turn))
  if not only_here.all(turn => kept.has(turn)) { @says_not_kept = true }
  (@shown, @known, @says_not_saved) = (@saved, @saved, false)
}

fn Expected.save(edit self, game: List<Decision>) {
  if not @is_full { @saved = game }
  (@shown, @known, @says_not_saved) = (game, @saved, game != @saved)
}

fn Expected.finish(edit self, turn: Decision) {
  knew = replay(@shown).knowledge_of(turn.cook)
  @take_up_save()
  if replay(@shown).knowledge_of(turn.cook) == knew { @save(after_turn(@shown, turn)) }
}

fn Expected.check(self, tab: BrowserTab) {
  expect saved_in(tab) == @saved
  expect cooks_with_loaves(tab)
    == Cook.all.filter(cook => replay(@shown).turns.has(cook)).map(cook => copy cook.called)
  expect times_said(tab, not_saved) == if @says_not_saved { 1 } else { 0 }
  expect times_said(tab, not_kept) == if @says_not_kept { 1 } else { 0 }
}

// Another tab may start over, take just the turns that this one has, or take a turn of its own.
fn random_save(edit rng: random.Rng, expected: Expected) -> List<Decision> {
  match rng.below(8) {
    0 => []
    1 | 2 => expected.shown
    3 => after_turn(expected.shown, random_turn(edit rng, expected.shown))
    else => after_turn(expected.saved, random_turn(edit rng, expected.saved))
  }
}

test "whatever any tab does, and whenever there's room, a turn is saved or the page says it isn't" {
  set_time_limit(120s)
  var rng = random.new(each(0..10))
  start = up_to(:helga, first_game())
  var expected = Expected { shown: start, saved: start, known: start }
  tab = open_with(start)
  for _ in 0..30 {
    expected.is_full = rng.below(3) > 0
    tab.set_storage_full(expected.is_full)
    match rng.below(15) {
      0 => {
        click_each(tab, ["Start over", "Forget them"])
        expected.save([])
      }
      1..=5 => {
        (theirs, is_heard) = (random_save(edit rng, expected), rng.below(2) == 0)
        if theirs == expected.saved { continue }
        save_elsewhere(tab, theirs, is_heard)
        expected.saved = theirs
        if is_heard { expected.take_up_save() }
      }
      else => {
        turn = random_turn(edit rng, expected.shown)
        tab.click("{turn.cook.called}, {turn.cook.year}")
        finish_turn(tab, turn)
        expected.finish(turn)
      }
    }

    // The opening has no tree to check.
    if tab.is_visible("Bury the pot") { leave_opening(tab) }
    expected.check(tab)
    if expected.says_not_kept and rng.below(4) > 0 {
      dismiss(tab, not_kept)
      expected.says_not_kept = false
    }

    if expected.says_not_saved and rng.below(2) == 0 {
      dismiss(tab, not_saved)
      expected.says_not_saved = false
    }
  }
}
