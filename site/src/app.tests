import test_tabs { css, open_tab }

with test_tabs

test "the first loaf is drawn and described" {
  tab = open_tab("/")
  expect tab.texts(css(".tasting dd")) == [
    "Chestnut brown",
    "Well risen, up 60%",
    "Moist, with no crust",
    "Sweet and tangy, with rye, a breath of sulfur and toffee",
  ]

  // The pot's dough stands 56 high, and 60% more is 89.6.
  expect tab.attribute(css(".rise-mark path"), "d") == "M5 -56H0V-89.6H5"
  expect tab.attribute(css(".risen .crumb"), "fill") == "hsl(26 50% 34%)"
}
