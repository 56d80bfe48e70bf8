import ./helpers { recipe_with }

fn loaf_with(ways: [Way]) -> Loaf { bake(recipe_with(ways)) }

test "the first loaf is dark and moist, with no crust" {
  // Twelve hours at a pace of 9 is 108, which browns it by 51. The soda makes 75 of gas.
  expect loaf_with([]) == Loaf {
    darkness: 26 + 12 + 28,
    warmth: 0,
    rise: 60,
    moisture: 70,
    crust: 0,
    sweetness: 6,
    sourness: 4,
    caramel: 28,
    is_raw: false,
    is_burnt: false,
    is_soapy: false,
  }
}

test "soda needs something sour" {
  expect loaf_with([:water]).rise == 12 and loaf_with([:water]).is_soapy
  expect loaf_with([:water, :treacle]).rise == 31 and not loaf_with([:water, :treacle]).is_soapy
  expect loaf_with([:water, :sourdough]).rise == 52 and not loaf_with([:water, :sourdough]).is_soapy
}

test "saccharin sweetens a loaf without browning it" {
  expect loaf_with([:saccharin]).sweetness == 7
  expect loaf_with([:saccharin]).darkness == loaf_with([:unsweetened]).darkness
}

test "the right time depends on the heat and the vessel" {
  expect loaf_with([:steamer, :three_hours]).is_raw
  expect loaf_with([:steamer, :three_hours]).rise == 30
  expect not loaf_with([:hot_oven, :three_hours]).is_raw
  expect not loaf_with([:hot_oven]).is_burnt
  expect loaf_with([:hot_oven, :all_day]).is_burnt and loaf_with([:hot_oven, :loaf_pan]).is_burnt
  expect not loaf_with([:low_oven, :all_day, :loaf_pan]).is_burnt
}

test "a longer bake is never paler or wetter" (ways: List<Way>) {
  times: List<Way> = [:three_hours, :seven_hours, :overnight, :all_day]
  loaves = times.map(time => loaf_with(ways + [time]))
  for i in 1..loaves.size {
    expect loaves[i].darkness >= loaves[i - 1].darkness
    expect loaves[i].moisture <= loaves[i - 1].moisture
  }
}

test "a loaf rises if it has leaven, and only then" (ways: List<Way>) {
  expect (loaf_with(ways).rise > 0) == (recipe_with(ways).leaven != :unleavened)
}

test "no loaf is both raw and burnt" (ways: List<Way>) {
  expect not (loaf_with(ways).is_raw and loaf_with(ways).is_burnt)
}

test "every substitution makes a different loaf in an oven" (way: Way) {
  oven: List<Way> = [:low_oven]
  if recipe_with(oven).get(way.part) != way { expect loaf_with(oven + [way]) != loaf_with(oven) }
}

test "each time lasts as long as the card says" {
  times = Way.all.filter(way => way.part == :time)
  expect times.map(way => (way.label, traits(way).hours))
    == [("twelve hours", 12), ("three hours", 3), ("seven hours", 7), ("a day and a night", 24)]
}

// The substitutions at the bowl that raise one figure of the first loaf.
fn raising(figure: fn(Loaf) -> Int) -> List<Way> {
  Way.all.filter(way => way.part.is_at_bowl and figure(loaf_with([way])) > figure(loaf_with([])))
}

test "dark, sweet and wet ingredients make a darker, sweeter and wetter loaf, and no others do" {
  expect raising(loaf => loaf.darkness)
    == [:moss, :buckwheat, :teff, :treacle, :raisins, :cocoa, :marmalade, :coffee, :apple_juice]
  expect raising(loaf => loaf.sweetness) == [:saccharin, :raisins, :marmalade, :apple_juice]
  expect raising(loaf => loaf.moisture) == [:moss, :potato, :carrot, :banana]
  expect raising(loaf => loaf.rise) == [:wheat]
}
