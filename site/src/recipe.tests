// The word by which a player would know a way, whether in a sentence or on a card.
table keyword(way: Way) -> Str {
  :sugar       => "brown sugar"
  :rye         => "rye meal"
  :wheat       => "white flour"
  :unsweetened => "no sweetening"
  :unleavened  => "no leaven"
  :sour_milk   => "soured milk"
  :ground      => "hot ground"
  :low_oven    => "low"
  :hot_oven    => "moderate"
  :steamer     => "steam"
  :overnight   => "twelve hours"
  :all_day     => "a day and a night"
  else         => way.name
}

test "a way's label and its line on the card both name that way, and no two lines are alike" {
  for way in Way.all {
    word = keyword(way).replace("_", " ")
    expect way.label.lower_ascii().contains(word) and way.line.lower_ascii().contains(word)
  }

  expect Set.of(Way.all.map(way => way.line)).size == Way.all.size
}
