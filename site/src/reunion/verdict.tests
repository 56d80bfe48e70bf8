import test_tabs { BrowserTab, css, open_tab }
import ../family { Decision }
import ../games {
  first_game, hot_ground_game, moss_game, sample_game, steam_game, three_ovens_game, tied_heat_game,
}
import ../helpers { guests_of, random_game, recipe_with }
import ../playing { click_each, open_with, save_elsewhere }
import ../recipe { Way, parts_from }
import ../tasting { taste }
import ./vote { fifth_recipe }

test "the first loaf is shown after a verdict, with how near each cousin came" with test_tabs {
  tab = open_with(sample_game())
  expect not tab.is_visible("Guðrún's loaf, 1894")
  tab.click("Theo's")
  expect tab.is_visible("Guðrún's loaf, 1894")
  expect tab.texts(css(".tally")) == [4, 4, 5, 7].map(n => "{n} of her 8 steps")
  expect tab.count(css(".pips .kept")) == 20
  expect tab.texts(css(".response"))
    == ["Theo will be telling people for years. In fact Hana came nearer to the first loaf."]
  tab.click("Hana's")
  expect tab.has_text(css(".response"), "Nobody came nearer to the first loaf than Hana.")
  tab.click("All of them")
  expect tab.has_text(css(".response"), "Hana came nearest")
  expect tab.texts(css(".goals .done")) == ["{Goal.hearsay.words} Done"]
}

test "going back to Einar can bring the first loaf home" with test_tabs {
  tab = open_with(sample_game())
  click_each(tab, ["Einar, 1949", "Sweetening: the reason", "Hand it down", "Change it"])
  click_each(tab, ["Grated carrot", "Cocoa", "A low oven", "Extras: the reason", "Hand it down"])
  click_each(tab, ["Brown sugar", "Cocoa", "A slow cooker", "Heat: the reason", "Hand it down"])
  click_each(tab, [
    "Only salt",
    "Dates",
    "A low oven",
    "Heat: the change",
    "Pack it for the reunion",
  ])
  click_each(tab, ["Pack it for the reunion", "Hana's"])
  expect tab.has_text(css(".response"), "Hana's is the first loaf exactly.")
  expect tab.texts(css(".goals .done")) == ["{Goal.homecoming.words} Done"]
}

test "a tie names everyone in it" {
  guests = guests_of(sample_game())[..2]
  expect response(guests, none, :all).ends_with("Mateo and Wren came nearest to the first loaf.")
  expect response(guests, none, :one(:wren)).starts_with("Nobody came nearer")
}

// The fifth loaf, if the player breaks each tie in Guðrún's favor.
fn nearest_fifth(guests: [Turn]) -> Recipe? {
  fifth_recipe(guests, parts_from(part => first_recipe.get(part)))
}

test "every goal can be done, and none is done by every family" {
  games = List.filled_by(400, seed => guests_of(random_game(u64(seed))))
  for goal in Goal.all {
    expect 0 < games.count(guests => goal.is_done(guests, nearest_fifth(guests))) < games.size
  }
}

test "a disaster takes both a raw loaf and a burnt one" (seed: u64) {
  guests = guests_of(random_game(seed))
  tastings = guests.map(guest => taste(guest.recipe()))
  expect Goal.disaster.is_done(guests, none)
    == (tastings.any(it => it.color == "Charred black")
      and tastings.any(it => it.crumb.starts_with("Raw")))
}

// Whether a cousin bakes this way, and had it from their card or their memory.
fn follows(guest: Turn, way: Way) -> Bool {
  guest.recipe().get(way.part) == way
    and (guest.knew.card.lines.get(way.part).way == way
      or guest.knew.memory.get(way.part)?.way == way)
}

// Only a few games in a hundred have a workaround that was thought of twice, so this plays many.
test "a majority takes three cousins who follow the same workaround" {
  set_time_limit(120s)
  workarounds = Way.all.filter(way => way != first_recipe.get(way.part))
  for seed in 0..500 {
    guests = guests_of(random_game(u64(seed)))
    expect Goal.majority.is_done(guests, none)
      == workarounds.any(way => guests.count(guest => follows(guest, way)) >= 3)
  }
}

fn is_marked_done(game: List<Decision>, words: Str) -> Bool {
  tab = open_with(game)
  tab.click("All of them")
  tab.texts(css(".goals .done")).has("{words} Done")
}

const five_lines = "Cover five of the eight lines on one card"
const three_cousins = "Have three cousins inherit the same workaround"

test "Sigga's moss covers a fifth line of Mateo's, and comes down to three cousins who bake it"
    with test_tabs {
  goal = each(five_lines, three_cousins)
  expect not is_marked_done(first_game(), goal) and is_marked_done(moss_game(), goal)
}

test "a cousin who inherits a workaround but can't bake it isn't one of the three" with test_tabs {
  guests = guests_of(three_ovens_game())
  expect guests
      .filter(guest => guest.knew.card.lines.heat.way == :low_oven)
      .map(guest => guest.cook)
    == [:wren, :theo, :hana]
  expect not is_marked_done(three_ovens_game(), three_cousins)
}

fn verdicts(tab: BrowserTab) -> List<Text> { tab.texts(css(".verdicts .option")) }

test "the fifth loaf is a verdict, and has a tally under any verdict, while it's there"
    with test_tabs {
  tab = open_with(first_game())
  five: List<Text> = ["Mateo's", "Wren's", "Theo's", "Hana's", "All of them"]
  expect verdicts(tab) == five
  tab.click("Theo's")
  expect tab.texts(css(".likeness strong")) == ["Mateo", "Wren", "Theo", "Hana"]

  tab.click("Twelve hours")
  expect verdicts(tab) == five + ["The fifth loaf"] and tab.is_checked("Theo's")
  for verdict in verdicts(tab) {
    tab.click(verdict)
    expect tab.texts(css(".likeness strong")) == ["Mateo", "Wren", "Theo", "Hana", "The fifth loaf"]
    expect tab.texts(css(".tally")) == [4, 4, 5, 7, 7].map(n => "{n} of her 8 steps")
  }

  expect tab.texts(css(".response")) == ["It isn't hers, but no cousin came nearer."]
}

test "a cousin can come nearer than the fifth loaf" with test_tabs {
  tab = open_with(steam_game())
  click_each(tab, ["Three hours", "The fifth loaf"])
  expect tab.texts(css(".tally")).last() == "6 of her 8 steps"
  expect tab.texts(css(".response"))
    == ["They were surer together, but Hana came nearer to the first loaf."]
}

test "all of the nearest cousins are named against the fifth loaf" {
  guests = guests_of(first_game())[..2]
  expect response(guests, recipe_with([:moss, :carrot, :water, :low_oven, :all_day]), :fifth)
    == "They were surer together, but Mateo and Wren came nearer to the first loaf."
}

test "putting the first loaf back together is the sixth goal, and no other" with test_tabs {
  tab = open_with(hot_ground_game())
  click_each(tab, ["Twelve hours", "The fifth loaf"])
  expect tab.texts(css(".response")) == ["Between them, they had it all along."]
  expect tab.texts(css(".goals .done")) == [
    "{Goal.hearsay.words} Done",
    "Put Guðrún's loaf back together, when no cousin brought it Done",
  ]

  tab.click("Hana's")
  expect tab.has_text(css(".response"), "Nobody came nearer to the first loaf than Hana.")

  click_each(tab, ["The fifth loaf", "Three hours"])
  expect tab.texts(css(".response")) == ["It isn't hers, but no cousin came nearer."]
  expect tab.texts(css(".goals .done")) == ["{Goal.hearsay.words} Done"]
  expect tab.count(css(".goals li")) == 6
}

test "the sixth goal isn't done if a cousin brought the first loaf" {
  games = List.filled_by(400, seed => guests_of(random_game(u64(seed))))
  brought = games.filter(guests => Goal.homecoming.is_done(guests, none))
  expect not brought.is_empty()
  expect brought.all(guests => not Goal.restoration.is_done(guests, first_recipe))
}

test "a new tie from another tab takes the loaf and its verdict, but no other choice"
    with test_tabs {
  tab = open_with(hot_ground_game())
  click_each(tab, ["Twelve hours", "The fifth loaf"])
  click_each(open_tab("/"), ["Hana, 2025", "Heat: the reason", "Pack it for the reunion"])

  expect tab.texts(css("#pooling-heat .standing"))
    == ["Hot ground and a rice cooker are tied, with two voices each."]
  expect tab.texts(css("#pooling-heat q"))
    == ["The ground is cold in Winnipeg.", "My room has no kitchen."]
  expect tab.is_visible("They can't bake until you break the tie.")
  expect verdicts(tab).size == 5 and tab.count(css(".response")) == 0
  expect tab.texts(css(".option:has(:checked)")) == ["Twelve hours"]

  tab.click("Hot ground")
  expect tab.count(css("#fifth-loaf .loaf")) == 1
  expect verdicts(tab).size == 6 and tab.count(css(".response")) == 0
  expect tab.texts(css(".option:has(:checked)")) == ["Hot ground", "Twelve hours"]
}

test "a verdict for a cousin outlasts the fifth loaf, and a choice only counts in a tie"
    with test_tabs {
  tab = open_with(hot_ground_game())
  click_each(tab, ["Twelve hours", "Hana's"])
  save_elsewhere(tab, tied_heat_game())
  expect tab.is_checked("Hana's") and tab.count(css(".tally")) == 4

  tab.click("A rice cooker")
  expect tab.texts(css(".tally")).last() == "7 of her 8 steps"
  save_elsewhere(tab, hot_ground_game())
  expect tab.texts(css(".tally")).last() == "8 of her 8 steps"
  save_elsewhere(tab, tied_heat_game())
  expect tab.is_checked("A rice cooker")
}
