import test_tabs { BrowserTab, becomes_true, css, open_tab }
import ./cooks { Cook }
import ./family { Decision }
import ./games { first_game, game_with, move, sample_game, up_to }
import ./helpers { recipe_with }
import ./playing { click_each, heading, leave_opening, open_with }
import ./recipe { Way }
import ./story
import ./turn { Writing }

with test_tabs

test "a cook chooses a way, sees the loaf, writes on the card and hands it down" {
  tab = open_tab("/")
  leave_opening(tab)
  expect heading(tab) == "Sigga, Reykjavík, 1918" and tab.count(css(".tasting")) == 0

  tab.click("White flour")
  expect tab.texts(css(".tasting dd"))[..2] == ["Hazel brown", "Tall and springy, up 93%"]
  tab.click("Iceland moss")
  expect tab.texts(css(".tasting dd"))[..2] == ["Peat brown", "Low and dense, up 37%"]
  expect tab.attribute(css(".risen .bits"), "data-of") == "moss"
  expect not tab.is_visible("Hand it down")

  tab.click("Flour: the change")
  expect tab.texts(css(".recipe-card .line"))[0] == "Half rye, half ground Iceland moss"
  expect tab.count(css(".recipe-card .note")) == 0
  tab.click("Hand it down")
  expect heading(tab) == "Helga, Winnipeg, 1946"
  expect tab.texts(css(".recipe-card .line"))[0] == "Half rye, half ground Iceland moss"
  expect tab.texts(css(".option strong")) == ["A low oven", "A moderate oven", "A pan of steam"]
}

test "the loaf waits for the last choice, and the card is the inherited one until it's written on" {
  tab = open_with(up_to(:sigga, first_game()))
  (inherits, waiting) = ("The card Helga inherits", "Choose, and Helga's loaf will come out here.")
  expect tab.is_visible(inherits) and tab.is_visible(waiting)

  click_each(tab, ["Rye meal", "A low oven"])
  expect tab.is_visible(inherits) and not tab.is_visible(waiting)
  expect tab.texts(css(".tasting dt")) == ["Color", "Rise", "Crumb", "Taste"]
  expect tab.texts(css(".tasting dd")) == [
    "Chestnut brown",
    "Well risen, up 60%",
    "Firm, with a thin crust",
    "Sweet and tangy, with rye and toffee",
  ]

  tab.click("Heat: the change")
  expect tab.is_visible("The card Helga leaves") and not tab.is_visible(inherits)
}

test "a reason goes in the margin in place of the change, and the page says who will know what" {
  tab = open_with([])
  leave_opening(tab)
  click_each(tab, ["Iceland moss", "Flour: the change", "Flour: the reason"])
  expect tab.texts(css(".recipe-card .line"))[0] == "Six cups of rye meal"
  expect tab.texts(css(".recipe-card .note")) == ["No rye to be had, with the war."]
  expect tab.texts(css(".legacy li")) == [
    "Helga will remember “Iceland moss”, though it isn't on the card.",
    "Einar won't see that part done, and won't learn “Iceland moss” from Sigga.",
  ]
}

test "the child who watched can follow her memory, and the one who didn't can't" {
  tab = open_with(up_to(:sigga, sample_game()))
  expect tab.texts(css(".seen")) == ["Flour: saw Iceland moss, which isn't on the card."]
  expect tab.is_visible("It's what Sigga did. The margin says: “No rye to be had, with the war.”")
  tab.click("A low oven")
  expect tab.count(css(".tasting")) == 0
  click_each(tab, ["Iceland moss", "Heat: the change", "Hand it down"])
  expect heading(tab) == "Einar, Hull, 1949"
  expect not tab.has_text(css("main"), "moss")
}

test "a memory is backed by the margin only if the note is about that very step" {
  game =
    game_with(up_to(:kristin, sample_game()), [move(:peter, [:raisins, :hot_oven], :reason(:heat))])
  expect open_with(game).is_visible("It's what Peter did. Nothing on the card says why.")
}

test "each kitchen tells its own cook's childhood, and only the memories that the card lacks" {
  tab = open_with(sample_game())
  remembered = Cook.all[1..].flat_map(cook => {
    tab.click("{cook.called}, {cook.year}")
    expect tab.texts(css(".memory p"))[0] == story.childhood(cook)
    tab.texts(css(".seen strong")).map(way => "{cook.called}: {way}")
  })

  expect remembered == [
    "Helga: Iceland moss",
    "Carol: Iceland moss",
    "Kristin: Iceland moss",
    "Joanne: raisins",
    "Wren: Iceland moss",
    "Theo: raisins",
    "Hana: a rice cooker",
  ]
}

test "each kitchen offers all of its cook's ways, and the change and the reason for each idea" {
  tab = open_with(sample_game())
  offered = Cook.all[1..].map(cook => {
    tab.click("{cook.called}, {cook.year}")
    tab.texts(css(".option strong")).join(", ")
  })

  expect offered == [
    "Iceland moss, White flour, Mashed potato, Flour: the change, Flour: the reason",
    "Rye meal, Iceland moss, A low oven, A moderate oven, A pan of steam, "
      + "Heat: the change, Heat: the reason",
    "Black treacle, Grated carrot, Saccharin, A low oven, A moderate oven, A pan of steam, "
      + "Sweetening: the change, Sweetening: the reason, Heat: the change, Heat: the reason",
    "Rye meal, Iceland moss, Three hours, Seven hours, A day and a night, "
      + "Time: the change, Time: the reason",
    "Raisins, Cocoa, Marmalade, A low oven, A moderate oven, A pan of steam, "
      + "Extras: the change, Extras: the reason, Heat: the change, Heat: the reason",
    "A coffee can, An open loaf pan, A milk carton, Vessel: the change, Vessel: the reason",
    "Rye meal, Iceland moss, Tap water, Cold coffee, Apple juice, "
      + "Liquid: the change, Liquid: the reason",
    "Only salt, Raisins, A rice cooker, A slow cooker, A toaster oven, "
      + "Heat: the change, Heat: the reason",
    "Sourdough, Egg whites, No leaven, Leaven: the change, Leaven: the reason",
    "Buckwheat, Teff, Cornmeal, Flour: the change, Flour: the reason",
    "Only salt, Raisins, Dates, Banana, No sweetening, A low oven, A moderate oven, A pan of steam, "
      + "Sweetening: the change, Sweetening: the reason, Heat: the change, Heat: the reason",
    "",
  ]
}

test "changing the loaf after choosing what to write changes what's written" {
  tab = open_with(up_to(:helga, sample_game()))
  click_each(tab, [
    "Saccharin",
    "A low oven",
    "Sweetening: the change",
    "Black treacle",
    "Hand it down",
  ])
  click_each(tab, ["Rye meal", "Seven hours", "Time: the change", "Hand it down"])
  expect heading(tab) == "Peter, Leeds, 1976"
  expect tab.texts(css(".recipe-card .line"))[1] == "Half a tin of black treacle"
}

test "a cook who saw the oven used doesn't have to guess" {
  game = game_with(up_to(:einar, sample_game()), [move(:helga, [:moss, :low_oven], :reason(:heat))])
  expect open_with(game).texts(css(".settled")) == [
    "The card says to bury it, but the ground here is cold. So Carol uses a low oven, as Helga did.",
  ]
}

test "Hana buries her loaf if the card still says to" {
  tab = open_with(up_to(:theo, sample_game()))
  expect tab.attribute(css(".postcard"), "aria-label") == "A postcard of Hveragerði"
  expect tab.has_text(css(".settled"), "borrow a spade") and tab.count(css(".option")) == 0
  expect tab.is_visible("Pack it for the reunion")
}

test "Hana has to improvise indoors once the hot ground has been covered" {
  game = game_with(up_to(:theo, sample_game()), [
    move(:joanne, [:raisins, :rice_cooker], :change(:heat)),
    move(:theo, [:banana, :raisins], :change(:sweet)),
  ])
  tab = open_with(game)
  expect tab.count(css(".settled")) == 0
  expect tab.texts(css(".option strong")) == ["The greenhouse pipes", "The lab's water bath"]
}

fn bottom_of(tab: BrowserTab, target: Str) -> F64 {
  box = tab.bounding_box(target)
  box.y + box.height
}

test "on a short screen the page keeps up with each choice, and the next turn begins at the top" {
  set_time_limit(120s)
  tab = open_with(up_to(:helga, sample_game()))
  tab.resize(1100, 620)
  click_each(tab, ["Saccharin", "A low oven"])
  expect becomes_true(5s, () => bottom_of(tab, css("#loaf")) <= 620.0)
  tab.click("Heat: the reason")
  expect becomes_true(5s, () => bottom_of(tab, "Hand it down") <= 620.0)
  tab.click("Hand it down")
  expect becomes_true(5s, () => tab.bounding_box(css(".postcard")).y >= 0.0)
}

test "each question is the cook's own, and each note sits under its own line" {
  tab = open_with(up_to(:kristin, sample_game()))
  expect tab.texts(css("legend")) == [
    "Extras The card says one thing, but Joanne remembers another.",
    "Heat The flat has no oven, no stove and no ground. It has one socket.",
  ]

  click_each(tab, ["Raisins", "A rice cooker", "Heat: the change"])
  expect tab.texts(css(".recipe-card li:nth-child(4) .note")) == ["Joanne won't eat it plain."]
  expect tab.texts(css(".legacy li")) == [
    "Theo will remember “raisins”, though it isn't on the card.",
    "Theo will read “a rice cooker”, and take it for the way it's always been.",
    "Hana won't see that part done, and won't learn “raisins” from Joanne.",
    "Hana will read “a rice cooker”, and take it for the way it's always been.",
  ]
}

test "a raw loaf is drawn with a wet middle, and a burnt one with a black crust" {
  tab = open_with(up_to(:sigga, sample_game()))
  click_each(tab, [
    "Rye meal", "A pan of steam", "Heat: the change", "Hand it down", "Carol, 1972", "Three hours",
  ])
  expect tab.count(css(".risen .raw-middle")) == 1

  click_each(tab, [
    "Helga, 1946", "A moderate oven", "Hand it down", "Carol, 1972", "A day and a night",
  ])
  expect tab.count(css(".risen .raw-middle")) == 0
  expect tab.attribute(css(".risen .crumb"), "stroke") == "hsl(20 14% 10%)"
}

test "a child isn't said to never know a way that their own kitchen then offers" {
  tab = open_with(up_to(:einar, sample_game()))
  tab.click("Einar, 1949")
  expect tab.texts(css(".legacy li"))[1]
    == "Peter won't see that part done, and won't learn “a pan of steam” from Einar."
  tab.click("Peter, 1976")
  expect tab.is_visible("A pan of steam")
}

const jar = "Marmalade is mostly sugar, but Theo hasn't read the jar."

// A game up to Theo's turn, in which Peter thinks of marmalade and Joanne keeps it.
fn marmalade_game(peter_writes: Writing) -> List<Decision> {
  game_with(up_to(:wren, sample_game()), [
    move(:einar, [:carrot, :low_oven], :change(:heat)),
    move(:peter, [:marmalade], peter_writes),
    move(:joanne, [:marmalade, :slow_cooker], :change(:heat)),
  ])
}

fn mentions_jar(tab: BrowserTab) -> Bool { tab.screen().contains("read the jar") }

test "the narrator notices the marmalade on Theo's card, once there's a loaf" {
  tab = open_with(marmalade_game(:change(:extra)))
  expect heading(tab) == "Theo, Lisbon, 2024" and not mentions_jar(tab)
  tab.click("No sweetening")
  expect tab.texts(css("#loaf .aside")) == [jar]
  expect tab.texts(css(".tasting dd"))[3] == "Barely sweet and tangy, with rye and orange peel"
  expect not tab.has_text(css(".tasting"), "jar")
}

test "the narrator notices the marmalade that Theo remembers, for as long as he uses it" {
  tab = open_with(marmalade_game(:reason(:extra)))
  expect tab.texts(css(".option:has([name=part-extra]) strong")) == ["Only salt", "Marmalade"]
  tab.click("Marmalade")
  expect not mentions_jar(tab)
  tab.click("No sweetening")
  expect tab.texts(css("#loaf .aside")) == [jar]
  tab.click("Only salt")
  expect tab.count(css(".tasting")) == 1 and not mentions_jar(tab)
}

test "Theo's marmalade is saved with his turn, and only his own kitchen mentions the jar" {
  tab = open_with(marmalade_game(:change(:extra)))
  click_each(tab, [each("Dates", "Banana", "No sweetening"), "Sweetening: the change"])
  click_each(tab, ["Pack it for the reunion", "The greenhouse pipes", "Heat: the change"])
  tab.click("Pack it for the reunion")
  tab.reload()
  expect heading(tab) == "The reunion" and not mentions_jar(tab)

  // Guðrún comes last, since her screen has no tree.
  for cook in Cook.all.reversed() {
    tab.click("{cook.called}, {cook.year}")
    expect tab.has_text(css(".tasting"), "orange peel")
      == (cook is :peter | :joanne | :theo | :hana)
    expect mentions_jar(tab) == (cook == :theo)
  }
}

test "of all the ways of making Theo's loaf, only marmalade gets an aside" {
  for way in Way.all {
    expect (story.aside_on_loaf(:theo, recipe_with([way])) is not none) == (way == :marmalade)
  }
}
