import test_tabs { css }
import ../games { move, play, sample_game, up_to }
import ../playing { heading, open_with }

with test_tabs

test "the last loaf leads to the reunion, where each cousin has their own" {
  tab = open_with(up_to(:theo, sample_game()))
  tab.click("Pack it for the reunion")
  expect heading(tab) == "The reunion"
  expect tab.texts(css(".spread strong")) == ["Mateo", "Wren", "Theo", "Hana"]

  // Sourdough gives 65 of gas, of which rye holds 80%. Soda with no acid gives 15, of which corn
  // holds 35%. Soda and soured milk give 75.
  expect tab.texts(css(".spread .rise-mark")) == ["+52%", "+5%", "+60%", "+60%"]
  expect tab.count(css(".spread .risen .bits")) == 3
}

test "the table says what each cousin really baked, whatever their card says" {
  tab = open_with(sample_game())
  expect tab.texts(css(".comparison mark")) == [
    "Cornmeal", "Banana", "Grated carrot", "Sourdough", "Raisins", "Tap water", "A coffee can",
    "A pan of steam", "Hot ground",
  ]
  cells = tab.texts(css(".comparison td"))
  expect cells.chunks(5).map(row => row.join(" | ")) == [
    "Color | Nearly black | Amber | Hazel brown | Amber",
    "Rise | Well risen, up 52% | Flat as a brick, up 5% | Well risen, up 60% | Well risen, up 60%",
    "Crumb | Crumbly, with a thick crust | Crumbly, with a thick crust | Sticky as pudding, with no crust | Moist, with no crust",
    "Taste | Sweet and sharp, with rye and toffee | Sweet and soapy, with corn and toffee | Sweet and tangy, with rye, banana and raisins | Barely sweet and tangy, with rye, carrot and a breath of sulfur",
    "Flour | Rye meal | Cornmeal | Rye meal | Rye meal",
    "Sweetening | Brown sugar | Brown sugar | Banana | Grated carrot",
    "Leaven | Sourdough | Baking soda | Baking soda | Baking soda",
    "Extras | Only salt | Only salt | Raisins | Only salt",
    "Liquid | Soured milk | Tap water | Soured milk | Soured milk",
    "Vessel | A coffee can | A lidded pot | A lidded pot | A lidded pot",
    "Heat | A low oven | A low oven | A pan of steam | Hot ground",
    "Time | A day and a night | A day and a night | Twelve hours | Twelve hours",
  ]
}

test "the cousins argue from their own cards and memories" {
  tab = open_with(sample_game())
  expect tab.texts(css(".talk .remark strong"))
    == ["Mateo", "Wren", "Wren", "Mateo", "Theo", "Hana", "Hana", "Theo", "Mateo"]
  said = tab.texts(css(".talk .remark span"))
  expect said[0]
    == "Wren, yours tastes of soap. And a lidded pot? Grandmother used a coffee can. It's on the card."
  expect said[1] == "Then explain my card: “Into the pot, lid tied down.”"
  expect said[4]
    == "Hana, yours isn't sweet enough. And only salt? Grandmother used raisins. I saw it done at home."
  expect said[8] == "Well, Wren and I agree that she used a low oven. So that much is certain."
  expect tab.texts(css(".talk .aside"))[4]
    == "She never did. Helga used a low oven in 1946, because the ground in Winnipeg is cold."
}

test "a complaint fits the tasting notes further down the page" {
  // Everyone writes a reason, so the cousins' loaves differ only by their own troubles.
  game = play([
    move(:sigga, [:moss], :reason(:flour)),
    move(:helga, [:steamer], :reason(:heat)),
    move(:einar, [:carrot, :steamer], :reason(:heat)),
    move(:carol, [:steamer, :all_day], :reason(:time)),
    move(:peter, [:cocoa, :steamer], :reason(:heat)),
    move(:david, [:steamer, :carton], :reason(:vessel)),
    move(:kristin, [:steamer, :water], :reason(:heat)),
    move(:joanne, [:rice_cooker], :reason(:heat)),
    move(:mateo, [:unleavened, :low_oven], :reason(:heat)),
    move(:wren, [:buckwheat, :steamer], :reason(:flour)),
    move(:theo, [:dates, :low_oven], :reason(:sweet)),
    move(:hana, [], :nothing),
  ])
  tab = open_with(game)
  expect tab.texts(css(".comparison td"))[5..8]
    == ["Rise", "Flat as a brick, up 0%", "Low and dense, up 33%"]
  expect tab.texts(css(".talk .remark strong"))[0] == "Mateo"
  expect tab.texts(css(".talk .remark span"))[0].starts_with("Wren, yours is taller than mine. ")
}
