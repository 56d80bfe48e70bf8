import test_tabs { css, open_tab }
import ./games { sample_game, up_to }
import ./playing { click_each, heading, leave_opening, open_with }

with test_tabs

test "a cook can be visited once their parent has baked" {
  tab = open_with(up_to(:helga, sample_game()))
  expect tab.texts(css(".relative:enabled")) == ["Guðrún", "Sigga", "Helga", "Einar", "Carol"]
  expect tab.texts(css(".relative[aria-current]")) == ["Einar"]
  expect tab.count(css(".tiny-slice")) == 3 and tab.is_disabled("The reunion, 2026")

  click_each(tab, ["Carol, 1972", "Rye meal", "Three hours", "Time: the change", "Hand it down"])
  expect heading(tab) == "Einar, Hull, 1949" and not tab.is_disabled("David, 1995")
}

test "each cook stands over their own descendants" {
  expect [Cook.gudrun, :carol, :kristin, :einar, :hana].map(across)
    == [50.0, 25.0, 37.5, 75.0, 87.5]
}

test "the reunion can be left for a kitchen, and come back to" {
  tab = open_with(sample_game())
  click_each(tab, ["Wren, 2022", "The reunion, 2026"])
  expect heading(tab) == "The reunion"
}

test "the slice beside a cook has the color of their own loaf" {
  tab = open_with(up_to(:sigga, sample_game()))

  // Moss makes the darkness 74, and takes 22 from the saturation.
  expect tab.attribute(css("[aria-label='Sigga, 1918'] .tiny-slice g"), "fill") == "hsl(25 28% 29%)"
}

test "looking back from Sigga's kitchen doesn't unbake the first loaf" {
  tab = open_tab("/")
  leave_opening(tab)
  tab.click("Guðrún, 1894")
  expect tab.is_visible("The first loaf") and not tab.is_visible("Bury the pot")
  tab.click("Hand the card to Sigga")
  expect heading(tab) == "Sigga, Reykjavík, 1918"
}

test "however far the story has got, a cook whose slice is in the tree shows their loaf at once" {
  set_time_limit(120s)
  tab = open_with(up_to(each(:gudrun, :sigga, :david, :hana), sample_game()))
  if tab.is_visible("Bury the pot") { leave_opening(tab) }

  // Guðrún comes last, since her screen has no tree.
  for cook in Cook.all[..tab.count(css(".tiny-slice"))].reversed() {
    tab.click("{cook.called}, {cook.year}")
    expect tab.count(css(".tasting")) == 1
  }
}
