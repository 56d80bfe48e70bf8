import json
import test_tabs { BrowserTab, css, open_tab, wait }
import ./family { Family, replay }
import ./helpers { random_game, sample_game }
import ./playing { choose_last_options, click_each, heading, open_with, save_elsewhere }
import ./saving { Saved }

with test_tabs

test "a yes doesn't cover a turn that another tab takes while the question is up" {
  tab = open_with(sample_game()[..4])
  click_each(tab, ["Helga, 1946", "A pan of steam", "Hand it down"])
  expect tab.is_visible("Carol will have to bake again.")

  other = open_tab("/")
  click_each(other, ["David, 1995", "A coffee can", "Vessel: the change", "Hand it down"])
  tab.click("Change it")
  expect other.count(css(".tiny-slice")) == 6
  expect tab.is_visible("Carol and David will have to bake again.")
  tab.click("Change it")
  expect other.count(css(".tiny-slice")) == 4 and heading(tab) == "Carol, Duluth, 1972"
}

test "a tab that slept through the rest of the game asks before it takes any of that back" {
  tab = open_with(sample_game()[..1])
  save_elsewhere(tab, sample_game(), is_heard: false)
  click_each(tab, ["Rye meal", "A pan of steam", "Heat: the change", "Hand it down"])
  expect tab.is_visible("Carol, David, Kristin, Mateo and Wren will have to bake again.")
  tab.click("Cancel")
  tab.reload()
  expect heading(tab) == "The reunion"
}

test "a full browser says so, and the turns that it couldn't save are saved once there's room" {
  tab = open_with(sample_game()[..1])
  tab.set_storage_full(true)
  click_each(tab, ["Rye meal", "A low oven", "Heat: the change", "Hand it down"])
  expect tab.is_visible("Your changes couldn't be saved on this device.")
  click_each(tab, ["Saccharin", "A low oven", "Heat: the change", "Hand it down"])
  tab.set_storage_full(false)
  click_each(tab, ["Three hours", "Time: the change", "Hand it down"])
  tab.reload()
  expect heading(tab) == "Peter, Leeds, 1976"
}

fn saved_family(tab: BrowserTab) -> Family {
  replay(json.decode<Saved>(tab.stored(:local, "family") else panic("nothing is saved")).decisions)
}

// How many cooks after Guðrún have baked.
type Progress = Int where 0 <= it <= 12

test "whatever another tab saves, and whenever, a turn is only lost if a question named it" (
  seed: u64,
  here: Progress,
  there: Progress,
  is_same_game: Bool,
  is_heard: Bool,
  cook: Cook,
) {
  set_time_limit(120s)
  if cook == :gudrun { return }
  (mine, theirs) = (random_game(seed), random_game(if is_same_game { seed } else { seed +% 1 }))
  tab = open_with(mine[..max(here, Int(cook))])
  tab.click("{cook.called}, {cook.year}")
  choose_last_options(tab)

  // This tab either sleeps through the other's save, or hears of it just after the button's
  // pressed.
  if not is_heard { save_elsewhere(tab, theirs[..there], is_heard: false) }
  tab.click(css("footer button"))
  if is_heard { save_elsewhere(tab, theirs[..there]) }

  var asked = ""
  while tab.is_visible("Change it") {
    asked += tab.texts(css("dialog")).join(" ")
    tab.click("Change it")
  }

  (before, after) = (replay(theirs[..there]), saved_family(tab))
  expect after.turns.has(cook) or not before.turns.has(cook)
  for other in Cook.all {
    if other == cook or after.turns.get(other) == before.turns.get(other) { continue }
    expect asked.contains(other.called) and other.comes_from(cook) and not after.turns.has(other)
  }
}

test "changing Sigga's flour in a finished game names all eleven who come after her" {
  tab = open_with(sample_game())
  click_each(tab, ["Sigga, 1918", "White flour", "Hand it down"])
  expect tab.is_visible(
    "Helga, Einar, Carol, Peter, David, Kristin, Joanne, Mateo, Wren, Theo and Hana "
      + "will have to bake again."
  )
}

// Every set of a cook's descendants who can have baked, given that each needs their parent to have.
fn possible_heirs(cook: Cook) -> List<List<Cook>> {
  var sets: List<List<Cook>> = [[]]
  for child in cook.children() {
    branches = possible_heirs(child).map(heirs => heirs + [child])
    sets = sets + sets.flat_map(others => branches.map(branch => others + branch))
  }

  sets
}

// Helga's branch can stand in 11 ways, and Einar's in 7.
expect Set.of(possible_heirs(:sigga)).size == 77

test "whoever is changed, and whoever has baked since, the question names just those who lose out" {
  set_time_limit(120s)
  cook = Cook.all[each(1..Cook.all.size)]
  heirs = possible_heirs(cook)[each(0..possible_heirs(cook).size)]
  tab = open_with(
    sample_game()
      .filter(it => it.cook == cook or heirs.has(it.cook) or not it.cook.comes_from(cook))
  )
  before = saved_family(tab)

  tab.click("{cook.called}, {cook.year}")
  choose_last_options(tab)
  tab.click(css("footer button"))
  expect tab.is_visible("Change it") == not heirs.is_empty()
  asked = tab.texts(css("dialog p")).join(" ")
  if not heirs.is_empty() { tab.click("Change it") }

  after = saved_family(tab)
  for other in Cook.all.filter(other => other != cook) {
    expect asked.contains(other.called) == heirs.has(other)
    expect after.turns.get(other) == if heirs.has(other) { none } else { before.turns.get(other) }
  }
}

test "the player is told when their turn is dropped because another tab overtook it" {
  notice = "Another tab changed what Helga inherits, so that turn wasn't kept."
  tab = open_with(sample_game()[..4])
  click_each(tab, ["Helga, 1946", "A pan of steam", "Hand it down"])
  var changed = sample_game()[..1].list()
  changed[0].writing = :change(:flour)
  save_elsewhere(tab, each(changed, []))
  expect not tab.is_visible(notice)
  tab.click("Change it")
  expect tab.is_visible(notice)
}

test "the player is told when their save can't be read, and its text is kept" {
  notice = "Your saved story couldn't be read, so it begins again."
  tab = open_with([])
  expect not tab.is_visible(notice)
  tab.store(:local, "family", `{"decisions":[{"cook":"nobody"}]}`)
  tab.reload()
  expect tab.is_visible(notice)

  tab.click("Bury the pot")
  wait(4s)
  click_each(tab, ["Hand the card to Sigga", "White flour", "Flour: the change", "Hand it down"])
  expect tab.stored(:local, "family.unread") == `{"decisions":[{"cook":"nobody"}]}`
}

const first_save =
  `{"decisions":[{"cook":"sigga","recipe":{"flour":"moss","sweet":"sugar","leaven":"soda",`
    + `"extra":"salt","liquid":"sour_milk","vessel":"pot","heat":"ground","time":"overnight"},`
    + `"writing":{"reason":"flour"}}]}`

test "a turn is saved in the form that players' browsers already hold" {
  expect json.decode<Saved>(first_save).decisions == sample_game()[..1]
  expect json.encode(Saved { decisions: sample_game()[..1] }) == first_save
}
