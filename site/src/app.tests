import test_tabs { css, open_tab, wait }
import ./cooks { Cook }
import ./games { sample_game, up_to }
import ./playing { choose_last_options, heading, leave_opening, open_with }

with test_tabs

test "the first loaf bakes overnight, and is drawn, described and written down" {
  tab = open_tab("/")
  tab.click("Bury the pot")
  expect tab.is_visible("Twelve hours pass…") and tab.count(css(".loaf")) == 0
  wait(4s)
  expect tab.texts(css(".recipe-card li")) == [
    "Six cups of rye meal",
    "A cup of brown sugar",
    "A spoon of soda",
    "Salt, and nothing else",
    "Wet it with soured milk",
    "Into the pot, lid tied down",
    "Bury it in the hot ground",
    "Leave it overnight, twelve hours",
  ]
  expect tab.texts(css(".tasting dd")) == [
    "Chestnut brown",
    "Well risen, up 60%",
    "Moist, with no crust",
    "Sweet and tangy, with rye, a breath of sulfur and toffee",
  ]

  // The pot's dough stands 56 high, and 60% more is 89.6.
  expect tab.attribute(css(".rise-mark path"), "d") == "M5 -56H0V-89.6H5"
  expect tab.attribute(css(".risen .crumb"), "fill") == "hsl(26 50% 34%)"
}

test "the first turn goes as README.md shows it" {
  tab = open_tab("/")
  leave_opening(tab)
  tab.click("Iceland moss")
  expect tab.is_visible("Peat brown") and tab.is_visible("Low and dense, up 37%")
  tab.click("Flour: the reason")
  expect tab.texts(css(".recipe-card li:first-child span"))
    == ["Six cups of rye meal", "No rye to be had, with the war."]
  tab.click("Hand it down")
  expect heading(tab) == "Helga, Winnipeg, 1946"
  expect tab.texts(css(".option:has([name=part-flour]) strong")) == ["Rye meal", "Iceland moss"]
}

test "a family that only ever writes reasons gets to the reunion with Guðrún's eight lines" {
  tab = open_tab("/")
  leave_opening(tab)
  for cook in Cook.all[1..] {
    expect heading(tab) == "{cook.called}, {cook.place}, {cook.year}"
    expect tab.is_focused(css("h1"))
    choose_last_options(tab)
    tab.click(css("footer button"))
  }

  expect heading(tab) == "The reunion"
  for (cousin, notes) in [("Mateo", 5), ("Wren", 5), ("Theo", 5), ("Hana", 4)] {
    tab.click("{cousin}'s card")
    expect tab.count(css(".line.hand-1")) == 8 and tab.count(css(".recipe-card .note")) == notes
  }
}

test "the opening, a kitchen and the reunion all fit a phone" {
  set_time_limit(120s)
  tab = open_with(sample_game())
  tab.resize(360, 740)
  for stop in ["All of them", "Theo, 2024", "Guðrún, 1894"] {
    tab.click(stop)
    expect not tab.overflows_horizontally(css("html"))
  }
}

test "clicking about at random breaks nothing" {
  set_time_limit(120s)
  open_with(up_to(each(:gudrun, :peter, :hana), sample_game())).run_random_steps(60)
}
