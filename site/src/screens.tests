// What becomes of the screen that's showing when another tab changes the game.
import test_tabs { css, open_tab }
import ./family { replay }
import ./games { sample_game, up_to }
import ./playing { choose_last_options, click_each, heading, open_with, save_elsewhere }

with test_tabs

test "a half-made turn stays when another tab takes back a turn on the other branch" {
  tab = open_with(up_to(:peter, sample_game()))
  tab.click("A coffee can")
  click_each(open_tab("/"), ["Einar, 1949", "Saccharin", "Hand it down", "Change it"])
  expect heading(tab) == "David, Tucson, 1995" and tab.is_checked("A coffee can")
}

test "whatever another tab saves, a half-made turn stays if its cook inherits the same" {
  set_time_limit(120s)
  cook = each(Cook.helga, :einar, :david, :wren)
  knew = replay(sample_game()).turns[cook].knew
  earlier = sample_game().filter(decision => decision.cook.year < cook.year)

  // This tab either opens in the kitchen, or falls back to it when the reunion is taken back.
  tab = open_with(if each(true, false) { sample_game() } else { earlier })
  if heading(tab) == "The reunion" { tab.click("The reunion, 2026") }
  save_elsewhere(tab, earlier)
  choose_last_options(tab)
  chosen = tab.texts(css(".option:has(:checked) strong"))
  expect not chosen.is_empty()

  for left_out in Cook.all {
    theirs = sample_game().filter(decision => decision.cook != left_out)
    if replay(theirs).knowledge_of(cook) != knew { continue }
    save_elsewhere(tab, theirs)
    expect heading(tab) == "{cook.called}, {cook.place}, {cook.year}"
    expect tab.texts(css(".option:has(:checked) strong")) == chosen
  }
}

test "a half-made turn starts again when another tab changes what the cook inherits" {
  tab = open_with(up_to(:sigga, sample_game()))
  click_each(tab, ["Helga, 1946", "Iceland moss", "A low oven", "Heat: the change"])
  other = open_tab("/")
  click_each(other, ["Sigga, 1918", "White flour", "Flour: the change", "Hand it down"])
  expect tab.texts(css(".recipe-card .line"))[0] == "Half rye, half white flour"
  expect not tab.is_checked("A low oven")

  click_each(other, ["Start over", "Forget them"])
  expect tab.is_visible("Bury the pot")
}

test "the reunion closes cleanly when another tab takes back a cousin's turn" {
  tab = open_with(sample_game())
  click_each(tab, ["Theo's card", "Theo's"])
  (last, next) = each((Cook.gudrun, "The Way Grandmother Made It"), (:wren, "Theo, Lisbon, 2024"))
  save_elsewhere(tab, up_to(last, sample_game()))
  expect heading(tab) == next
}
