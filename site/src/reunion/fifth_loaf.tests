import test_tabs { BrowserTab, css }
import ../games {
  covered_note_game, first_game, hot_ground_game, lost_rye_game, steam_game, two_notes_game,
  two_ovens_game,
}
import ../helpers { choosing, guests_of, random_game }
import ../playing { click_each, open_with }
import ../tasting { taste }

with test_tabs

// All that a part says, in order, apart from its question.
fn round(tab: BrowserTab, part: Part) -> List<Text> {
  tab.texts(css("#pooling-{part.name} :is(.remark strong, p > span, q, .standing, .aside)"))
}

fn tasting(tab: BrowserTab) -> List<Text> { tab.texts(css("#fifth-loaf dd")) }

const unbaked = "They can't bake until you break the tie."

test "the cousins go through the card in order, between the cards and the verdict" {
  tab = open_with(first_game())
  expect tab.texts(css(".reunion h2"))[2..]
    == ["Out come the cards", "The fifth loaf", "The verdict"]
  expect tab.texts(css(".pooling h3"))
    == ["Flour", "Sweetening", "Leaven", "Extras", "Liquid", "Vessel", "Heat", "Time"]
}

test "a part is short where nobody differs, but has its notes and any habit that's given up" {
  tab = open_with(first_game())
  expect round(tab, :flour) == [
    "All four speak for rye meal, and that settles it.",
    "No rye to be had, with the war.",
    "Sam can't have gluten.",
  ]
  expect round(tab, :sweet)
    == ["All four speak for brown sugar, and that settles it.", "No sugar for the baby."]
  expect round(tab, :leaven) == [
    "Mateo covered this line, and so says nothing.",
    "Wren, Theo and Hana speak for baking soda, and that settles it.",
  ]
  expect round(tab, :extra) == [
    "Theo",
    "We always used raisins, but it says here: “Joanne won't eat it plain.”",
    "All four speak for only salt, and that settles it.",
    "Joanne won't eat it plain.",
  ]
  expect round(tab, :liquid) == [
    "Wren",
    "We always used tap water, but it says here: “Wren can't have milk.”",
    "All four speak for soured milk, and that settles it.",
    "Wren can't have milk.",
  ]
}

test "where they differ, each side speaks, and the narrator explains a workaround that wins" {
  tab = open_with(first_game())
  expect round(tab, :vessel) == [
    "Mateo",
    "I say a coffee can.",
    "Wren, Theo and Hana",
    "We say a lidded pot.",
    "They settle on a lidded pot, by three voices to one.",
  ]
  expect round(tab, :heat) == [
    "Mateo and Wren",
    "We say a low oven.",
    "Theo",
    "I say a rice cooker.",
    "Hana covered this line, and so says nothing.",
    "They settle on a low oven, by two voices to one.",
    "Helga used a low oven in 1946, because the ground in Winnipeg is cold.",
  ]
}

test "there's no loaf until the tie is broken, and the choice can be changed but isn't saved" {
  tab = open_with(first_game())
  expect round(tab, :time) == [
    "Mateo and Wren",
    "We say three hours.",
    "Theo and Hana",
    "We say twelve hours.",
    "Three hours and twelve hours are tied, with two voices each.",
  ]
  expect tab.texts(css(".pooling .option")) == ["Three hours", "Twelve hours"]
  expect tab.count(css(".pooling :checked")) == 0
  expect tab.is_visible(unbaked) and tab.count(css("#fifth-loaf .loaf")) == 0

  tab.click("Three hours")
  expect not tab.is_visible(unbaked) and tab.count(css("#fifth-loaf .loaf")) == 1
  expect tasting(tab)[0] == "Hazel brown" and tasting(tab)[2] == "Moist, with no crust"
  expect round(tab, :time)[5..] == [
    "They take your word, and settle on three hours.",
    "Carol gave it three hours in 1972, because she worked nights.",
  ]

  tab.click("Twelve hours")
  expect tasting(tab)[0] == "Chestnut brown" and tasting(tab)[2] == "Firm, with a thin crust"
  expect round(tab, :time)[5..] == ["They take your word, and settle on twelve hours."]

  tab.reload()
  expect tab.is_visible(unbaked) and tab.count(css(".pooling :checked")) == 0
}

test "a tie doesn't offer a way that has as many voices, but no note" {
  tab = open_with(two_notes_game())
  expect tab.texts(css("#pooling-heat .remark strong")) == ["Mateo", "Wren", "Theo"]
  expect tab.texts(css("#pooling-heat .remark span"))
    == ["I say hot ground.", "I say a low oven.", "I say a pan of steam."]
  expect tab.texts(css("#pooling-heat .option")) == ["Hot ground", "A pan of steam"]
}

test "a choice is forgotten on leaving the reunion" {
  tab = open_with(first_game())
  click_each(tab, ["Three hours", "Hana, 2025", "The reunion, 2026"])
  expect tab.is_visible(unbaked) and tab.count(css(".pooling :checked")) == 0
}

test "in any game, the loaf waits for the last of its ties, and is then the one that was chosen" {
  game = random_game(u64(each(0..25)))
  (tab, guests) = (open_with(game), guests_of(game))
  var chosen = List<Way>()
  for part in Part.all {
    [_, second, ..] = leaders(guests, part) else continue
    expect tab.is_visible(unbaked)
    tab.click(capitalized(second.way.label))
    chosen.push(second.way)
  }

  notes = taste(fifth_recipe(guests, choosing(chosen)) else panic("every tie was broken"))
  expect tasting(tab) == [notes.color, notes.rise, notes.crumb, notes.taste]
  expect tab.count(css(".pooling .outcome")) == 8
}

test "a workaround that two cooks thought of has all its voices, and both are named" {
  expect round(open_with(two_ovens_game()), :heat) == [
    "Hana covered this line, and so says nothing.",
    "Mateo, Wren and Theo speak for a low oven, and that settles it.",
    "This flat has no stove.",
    "Helga used a low oven in 1946, because the ground in Winnipeg is cold. "
      + "Einar used a low oven in 1949, because the ground in Hull is cold.",
  ]
}

test "a note can carry a workaround against more voices, even if the loaf comes out raw" {
  tab = open_with(steam_game())
  expect round(tab, :heat)[..7] == [
    "Mateo and Wren",
    "We say a low oven.",
    "Theo",
    "I say a pan of steam.",
    "This flat has no stove.",
    "Hana covered this line, and so says nothing. No note vouches for a low oven.",
    "They go by the margin, and settle on a pan of steam.",
  ]
  tab.click("Three hours")
  expect tasting(tab)[2].starts_with("Raw and gummy in the middle")
}

test "a note whose line was covered is still on the card, but isn't brought up" {
  tab = open_with(covered_note_game())
  tab.click("Theo's card")
  expect tab.texts(css(".recipe-card li:nth-child(7) span"))
    == ["Shut it in the rice cooker", "The ground is cold in Hull."]
  expect round(tab, :heat) == round(open_with(first_game()), :heat)
}

test "a note wins Wren back to the hot ground" {
  expect round(open_with(hot_ground_game()), :heat) == [
    "Wren",
    "We always used a low oven, but it says here: “The ground is cold in Winnipeg.”",
    "Mateo and Wren",
    "We say hot ground.",
    "The ground is cold in Winnipeg.",
    "Theo",
    "I say a rice cooker.",
    "Hana covered this line, and so says nothing. No note vouches for a rice cooker.",
    "They go by the margin, and settle on hot ground.",
  ]
}

test "nobody speaks for a lost way, a habit with no note is kept, and the latest note is quoted" {
  tab = open_with(lost_rye_game())
  expect round(tab, :flour) == [
    "All four speak for Iceland moss, and that settles it.",
    "Sam can't have gluten.",
    "Sigga used Iceland moss in 1918, because the war had stopped the rye ships.",
  ]
  expect round(tab, :liquid) == [
    "Mateo, Theo and Hana",
    "We say soured milk.",
    "Wren",
    "We always used tap water.",
    "They settle on soured milk, by three voices to one.",
  ]
  expect round(tab, :heat)[1]
    == "We always used a low oven, but it says here: “The ground is cold in Seattle.”"
}

test "breaking a tie changes nothing that's saved, and nothing further up the page" {
  tab = open_with(first_game())
  earlier = css(".spread, .talk, .comparison, #final-cards")
  (saved, shown) = (tab.stored(:local, "family"), tab.texts(earlier))
  tab.click("Three hours")
  expect tab.stored(:local, "family") == saved and tab.texts(earlier) == shown
}

test "the fifth loaf fits a phone" {
  set_time_limit(120s)
  tab = open_with(lost_rye_game())
  tab.resize(320, 740)
  tab.click("Three hours")
  expect not tab.overflows_horizontally(css("html"))
}
