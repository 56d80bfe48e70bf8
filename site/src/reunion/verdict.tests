import test_tabs { css }
import ../helpers { guests_of, random_game, sample_game }
import ../playing { click_each, open_with }
import ../recipe { Way }
import ../tasting { taste }

test "the first loaf is shown after a verdict, with how near each cousin came" with test_tabs {
  tab = open_with(sample_game())
  expect not tab.is_visible("Guðrún's loaf, 1894")
  tab.click("Theo's")
  expect tab.is_visible("Guðrún's loaf, 1894")
  expect tab.texts(css(".tally")) == [4, 4, 5, 7].map(n => "{n} of her 8 steps")
  expect tab.count(css(".pips .kept")) == 20
  expect tab.texts(css(".response"))
    == ["Theo will be telling people for years. In fact Hana came nearer to the first loaf."]
  tab.click("Hana's")
  expect tab.has_text(css(".response"), "Nobody came nearer to the first loaf than Hana.")
  tab.click("All of them")
  expect tab.has_text(css(".response"), "Hana came nearest")
  expect tab.texts(css(".feats .done")) == ["{Feat.hearsay.goal} Done"]
}

test "going back to Einar can bring the first loaf home" with test_tabs {
  tab = open_with(sample_game())
  click_each(tab, ["Einar, 1949", "Sweetening: the reason", "Hand it down", "Change it"])
  click_each(tab, ["Grated carrot", "Cocoa", "A low oven", "Extras: the reason", "Hand it down"])
  click_each(tab, ["Brown sugar", "Cocoa", "A slow cooker", "Heat: the reason", "Hand it down"])
  click_each(tab, [
    "Only salt",
    "Dates",
    "A low oven",
    "Heat: the change",
    "Pack it for the reunion",
  ])
  click_each(tab, ["Pack it for the reunion", "Hana's"])
  expect tab.has_text(css(".response"), "Hana's is the first loaf exactly.")
  expect tab.texts(css(".feats .done")) == ["{Feat.homecoming.goal} Done"]
}

test "a tie names everyone in it" {
  guests = guests_of(sample_game())[..2]
  expect response(guests, :all).ends_with("Mateo and Wren came nearest to the first loaf.")
  expect response(guests, :one(:wren)).starts_with("Nobody came nearer")
}

test "every feat can be done, and none is done by every family" {
  games = List.filled_by(400, seed => guests_of(random_game(u64(seed))))
  for feat in Feat.all {
    expect 0 < games.count(guests => feat.is_done(guests)) < games.size
  }
}

test "a disaster takes both a raw loaf and a burnt one" (seed: u64) {
  guests = guests_of(random_game(seed))
  tastings = guests.map(guest => taste(guest.recipe()))
  expect Feat.disaster.is_done(guests)
    == (tastings.any(it => it.color == "Charred black")
      and tastings.any(it => it.texture.starts_with("Raw")))
}

// Whether a cousin bakes this way, and had it from their card or their memory.
fn follows(guest: Turn, way: Way) -> Bool {
  guest.recipe().get(way.part) == way
    and (guest.knew.card.lines.get(way.part).way == way
      or guest.knew.memory.get(way.part)?.way == way)
}

// Only a few games in a hundred have a workaround that was thought of twice, so this plays many.
test "a majority takes three cousins who follow the same workaround" {
  set_time_limit(120s)
  workarounds = Way.all.filter(way => way != first_recipe.get(way.part))
  for seed in 0..500 {
    guests = guests_of(random_game(u64(seed)))
    expect Feat.majority.is_done(guests)
      == workarounds.any(way => guests.count(guest => follows(guest, way)) >= 3)
  }
}
