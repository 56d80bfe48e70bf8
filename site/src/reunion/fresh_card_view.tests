import test_tabs { BrowserTab, css, open_tab }
import ../cooks { cousins }
import ../family { Decision }
import ../games {
  first_game, game_with, hot_ground_game, late_oven_game, moss_game, move, three_ovens_game,
  tied_heat_game, two_notes_game, two_ovens_game,
}
import ../helpers { guests_of, random_game }
import ../playing { click_each, open_with, save_elsewhere }
import ../recipe { first_recipe }
import ./vote { leaders }

with test_tabs

fn lines(tab: BrowserTab) -> List<Text> { tab.texts(css("#fresh-card .recipe-card li")) }

fn press(tab: BrowserTab, line: Str) { tab.click(css("#fresh-card button", text: line)) }

// All that the panel says, apart from its rows.
fn panel(tab: BrowserTab) -> List<Text> { tab.texts(css("#fresh-card .trace :is(p, h3)")) }

// Each row's names and years.
fn rows(tab: BrowserTab) -> List<Text> { tab.texts(css("#fresh-card .trace-row")) }

const to_mateo = "Carol 1972 David 1995 Mateo 2020"
const to_wren = "Carol 1972 Kristin 1998 Wren 2022"
const to_joanne = "Einar 1949 Peter 1976 Joanne 2001"
const to_sigga = "Guðrún 1894 Sigga 1918"
const by_gudrun = "Guðrún first wrote this in Laugarvatn, in 1894."

test "the card comes with the loaf, with no slips or notes, and shows its oldest workaround" {
  tab = open_with(first_game())
  expect not tab.is_visible("A card to take home") and lines(tab).is_empty()

  tab.click("Three hours")
  expect tab.texts(css(".reunion h2"))[3..]
    == ["The fifth loaf", "A card to take home", "The verdict"]
  expect lines(tab) == [
    "Six cups of rye meal",
    "A cup of brown sugar",
    "A spoon of soda",
    "Salt, and nothing else",
    "Wet it with soured milk",
    "Into the pot, lid tied down",
    "Bake in the lowest oven, 110°C",
    "Three hours is enough",
  ]

  slips_and_notes = ":is([class*=hand-], .note)"
  expect tab.count(css("#fresh-card {slips_and_notes}")) == 0
  expect tab.count(css("#final-cards {slips_and_notes}")) == 9

  expect tab.texts(css("#fresh-card [aria-pressed=true]")) == ["Bake in the lowest oven, 110°C"]
  expect panel(tab) == [
    "Bake in the lowest oven, 110°C",
    "Helga first wrote this in Winnipeg, in 1946.",
    "That was because the ground in Winnipeg is cold.",
  ]
  expect rows(tab) == ["Helga 1946 {to_mateo}", "Helga 1946 {to_wren}"]
  expect tab.count(css("#fresh-card .trace-row .portrait")) == 8
}

test "a pressed part stays pressed when a choice changes its line" {
  tab = open_with(first_game())
  tab.click("Three hours")
  press(tab, "Three hours is enough")
  expect panel(tab) == [
    "Three hours is enough",
    "Carol first wrote this in Duluth, in 1972.",
    "That was because she worked nights.",
  ]
  expect rows(tab) == [to_mateo, to_wren]

  tab.click("Twelve hours")
  expect lines(tab)[7] == "Leave it overnight, twelve hours"
  expect panel(tab) == ["Leave it overnight, twelve hours", by_gudrun]
  expect rows(tab) == ["{to_sigga} {to_joanne} Theo 2024", "{to_sigga} {to_joanne} Hana 2025"]
}

test "there's a row for each voice, and each card keeps its own selection" {
  tab = open_with(first_game())
  tab.click("Twelve hours")
  row_ends = css("#fresh-card .trace-row li:last-child")
  press(tab, "A spoon of soda")
  expect tab.texts(row_ends) == ["Wren 2022", "Theo 2024", "Hana 2025"]
  press(tab, "Salt, and nothing else")
  expect tab.texts(row_ends) == ["Mateo 2020", "Wren 2022", "Theo 2024", "Hana 2025"]

  traced = css("#final-cards .trace :is(.eyebrow, h3)")
  expect tab.texts(traced)
    == ["Bake in the lowest oven, 110°C", "Helga wrote this in Winnipeg, in 1946."]
  tab.click(css("#final-cards button", text: "Six cups of rye meal"))
  expect tab.texts(traced)[0] == "Six cups of rye meal"
  expect panel(tab) == ["Salt, and nothing else", by_gudrun]
}

test "a workaround that reached all four cousins has four rows" {
  tab = open_with(moss_game())
  tab.click("Three hours")
  expect lines(tab)[0] == "Half rye, half ground Iceland moss"
  expect panel(tab) == [
    "Half rye, half ground Iceland moss",
    "Sigga first wrote this in Reykjavík, in 1918.",
    "That was because the war had stopped the rye ships.",
  ]
  expect rows(tab) == [
    "Sigga 1918 Helga 1946 {to_mateo}",
    "Sigga 1918 Helga 1946 {to_wren}",
    "Sigga 1918 {to_joanne} Theo 2024",
    "Sigga 1918 {to_joanne} Hana 2025",
  ]
}

test "with no workaround the flour is shown, and a tie from another tab takes the card away" {
  tab = open_with(hot_ground_game())
  tab.click("Twelve hours")
  expect lines(tab) == Part.all.map(part => copy first_recipe.get(part).line)
  expect panel(tab) == ["Six cups of rye meal", by_gudrun]

  click_each(open_tab("/"), ["Hana, 2025", "Heat: the reason", "Pack it for the reunion"])
  expect tab.texts(css("#pooling-heat .option")) == ["Hot ground", "A rice cooker"]
  expect not tab.is_visible("A card to take home") and lines(tab).is_empty()

  tab.click("A rice cooker")
  expect panel(tab) == [
    "Shut it in the rice cooker",
    "Joanne first wrote this in Singapore, in 2001.",
    "That was because her flat had no stove.",
  ]
  expect rows(tab) == ["Joanne 2001 Theo 2024", "Joanne 2001 Hana 2025"]
}

test "a cousin who covered the line has no row, and one who gave up a habit has the line's" {
  game = game_with(hot_ground_game(), [move(:mateo, [:low_oven, :sourdough], :change(:heat))])
  tab = open_with(game)
  expect tab.texts(css("#pooling-heat .standing"))
    == ["Mateo and Hana covered this line, and so say nothing. No note vouches for a rice cooker."]

  tab.click("Twelve hours")
  press(tab, "Bury it in the hot ground")
  expect panel(tab) == ["Bury it in the hot ground", by_gudrun]
  expect rows(tab) == ["{to_sigga} Helga 1946 {to_wren}"]
}

test "a workaround with one voice has one row" {
  tab = open_with(two_notes_game())
  click_each(tab, ["A pan of steam", "Twelve hours"])
  expect panel(tab) == [
    "Steam it over simmering water",
    "Einar first wrote this in Hull, in 1949.",
    "That was because the ground in Hull is cold.",
  ]
  expect rows(tab) == ["{to_joanne} Theo 2024"]
}

test "the earlier cook is credited, though the first cousin to speak had the line from the later" {
  tab = open_with(late_oven_game())
  tab.click("Three hours")
  expect panel(tab) == [
    "Bake in the lowest oven, 110°C",
    "Einar first wrote this in Hull, in 1949.",
    "That was because the ground in Hull is cold.",
  ]
  expect rows(tab) == ["{to_joanne} Theo 2024"]
}

test "a line that two cooks wrote is credited to the earlier, though the talk names both" {
  tab = open_with(two_ovens_game())
  tab.click("Three hours")
  expect panel(tab) == [
    "Bake in the lowest oven, 110°C",
    "Helga first wrote this in Winnipeg, in 1946.",
    "That was because the ground in Winnipeg is cold.",
  ]
  expect rows(tab) == ["Helga 1946 {to_mateo}", "Helga 1946 {to_wren}"]
  expect tab.texts(css("#pooling-heat :is(.outcome, .aside)")) == [
    "Mateo, Wren and Theo speak for a low oven, and that settles it.",
    "Helga used a low oven in 1946, because the ground in Winnipeg is cold. "
      + "Einar used a low oven in 1949, because the ground in Hull is cold.",
  ]

  tab.click("Theo's card")
  expect tab.texts(css("#final-cards .trace :is(.eyebrow, h3)"))
    == ["Bake in the lowest oven, 110°C", "Einar wrote this in Hull, in 1949."]
}

test "a cousin who had the line from a later cook has a voice, but no row" {
  tab = open_with(three_ovens_game())
  tab.click("Twelve hours")
  expect panel(tab) == [
    "Bake in the lowest oven, 110°C",
    "Einar first wrote this in Hull, in 1949.",
    "That was because the ground in Hull is cold.",
  ]
  expect rows(tab) == ["{to_joanne} Theo 2024", "{to_joanne} Hana 2025"]
  expect tab.has_text(css("#pooling-heat .reply"), "Wren, Theo and Hana")
  expect tab.is_visible("They settle on a low oven, by three voices to one.")
}

fn has_rival_authors(game: [Decision]) -> Bool {
  Part.all.any(part => leaders(guests_of(game), part)[0].sources().size > 1)
}

test "in drawn games where two cooks wrote the same words, every line traces to just one" {
  set_time_limit(120s)
  var seed: u64 = each(0, 1000, 2000, 3000)
  while not has_rival_authors(random_game(seed)) { seed += 1 }
  (tab, guests) = (open_with(random_game(seed)), guests_of(random_game(seed)))
  for part in Part.all {
    first_tied = css("#pooling-{part.name} .option:first-child input")
    if tab.count(first_tied) == 1 { tab.click(first_tied) }
  }

  for part in Part.all {
    side = leaders(guests, part)[0]
    author = side.voices.map(voice => voice.step.by).sorted_by(cook => cook.year)[0]
    heirs = side.voices.filter(voice => voice.step.by == author).map(voice => voice.cook)
    press(tab, side.way.line)
    expect panel(tab)[1] == "{author.called} first wrote this in {author.place}, in {author.year}."
    expect panel(tab).size == if author == :gudrun { 2 } else { 3 }
    expect tab.texts(css("#fresh-card .trace-row li:is(:first-child, :last-child)"))
      == heirs.flat_map(heir => ["{author.called} {author.year}", "{heir.called} {heir.year}"])
  }
}

test "until a line is pressed, the panel moves with the oldest workaround" {
  tab = open_with(hot_ground_game())
  tab.click("Twelve hours")
  expect panel(tab)[0] == "Six cups of rye meal"
  tab.click("Three hours")
  expect panel(tab)[0] == "Three hours is enough"
}

test "a pressed part outlasts a tie from another tab, but not a visit to a kitchen" {
  tab = open_with(hot_ground_game())
  tab.click("Twelve hours")
  press(tab, "A spoon of soda")
  save_elsewhere(tab, tied_heat_game())
  expect lines(tab).is_empty()
  tab.click("A rice cooker")
  expect panel(tab)[0] == "A spoon of soda"

  click_each(tab, ["Hana, 2025", "The reunion, 2026", "A rice cooker", "Twelve hours"])
  expect panel(tab)[0] == "Shut it in the rice cooker"
}

test "pressing the fresh card's lines changes nothing that's saved, and nothing else on the page" {
  tab = open_with(first_game())
  click_each(tab, ["Three hours", "The fifth loaf", "Theo's card"])
  others = css(".spread, .reunion > section:not(#fresh-card), .option:has(:checked)")
  (saved, shown) = (tab.stored(:local, "family"), tab.texts(others))
  for line in lines(tab) {
    press(tab, line)
    expect panel(tab)[0] == line
    expect tab.stored(:local, "family") == saved and tab.texts(others) == shown
  }
}

test "four rows of six fit inside the panel on a phone" {
  set_time_limit(120s)
  tab = open_with(hot_ground_game())
  tab.click("Twelve hours")
  expect tab.count(css("#fresh-card .trace-row li")) == 24
  for width in [320, 360, 390, 430] {
    tab.resize(width, 740)
    expect not tab.overflows_horizontally(css("html"))
    frame = tab.bounding_box(css("#fresh-card .trace"))
    for cousin in cousins {
      row = tab.bounding_box(css("[aria-label='How it came down to {cousin.called}']"))
      expect row.x - frame.x == frame.x + frame.width - (row.x + row.width)
    }
  }
}
