import test_tabs { css, open_tab, wait }

with test_tabs

test "the first loaf bakes overnight, and is drawn, described and written down" {
  tab = open_tab("/")
  tab.click("Bury the pot")
  expect tab.is_visible("Twelve hours pass…") and tab.count(css(".loaf")) == 0
  wait(4s)
  expect tab.texts(css(".recipe-card li")) == [
    "Six cups of rye meal",
    "A cup of brown sugar",
    "A spoon of soda",
    "Salt, and nothing else",
    "Wet it with soured milk",
    "Into the pot, lid tied down",
    "Bury it in the hot ground",
    "Leave it overnight, twelve hours",
  ]
  expect tab.texts(css(".tasting dd")) == [
    "Chestnut brown",
    "Well risen, up 60%",
    "Moist, with no crust",
    "Sweet and tangy, with rye, a breath of sulfur and toffee",
  ]

  // The pot's dough stands 56 high, and 60% more is 89.6.
  expect tab.attribute(css(".rise-mark path"), "d") == "M5 -56H0V-89.6H5"
  expect tab.attribute(css(".risen .crumb"), "fill") == "hsl(26 50% 34%)"
}
