import test_tabs { css }
import ../family { Decision, replay }
import ../games { first_game, game_with, move, sample_game }
import ../helpers { random_game }
import ../playing { click_each, open_with }
import ../recipe { first_recipe }

with test_tabs

test "a changed line traces to its cook and year, and says how long it has outlived its reason" {
  tab = open_with(sample_game())
  tab.click("Hana's card")
  expect tab.texts(css(".trace h3")) == ["Einar wrote this in Hull, in 1949."]
  expect tab.texts(css(".trace-row small")) == ["1949", "1976", "2001", "2025"]
  expect tab.texts(css(".trace .prose")) == [
    "It covers “A cup of brown sugar”. The card had no room to say that it was because sugar was rationed.",
    "Sugar came off the ration in 1953. The line has outlived its reason by 73 years.",
  ]
}

test "a line that has been covered twice traces to the last cook who wrote it" {
  tab = open_with(sample_game())
  click_each(tab, ["Theo's card", "Two black bananas"])
  expect tab.texts(css(".trace h3")) == ["Theo wrote this in Lisbon, in 2024."]
  expect tab.has_text(css(".trace"), "It covers “Three carrots, grated”.")
  expect tab.has_text(css(".trace"), "by 1 year.")
}

test "a line that its owner doesn't follow says what they do instead" {
  tab = open_with(sample_game())
  click_each(tab, ["Theo's card", "Salt, and nothing else"])
  expect tab.texts(css(".trace h3")) == ["Guðrún wrote this in Laugarvatn, in 1894."]
  expect tab.count(css(".trace-row li")) == 6
  expect tab.texts(css(".unwritten")) == [
    "But that isn't what Theo does. “Salt, and two fistfuls of raisins” never reached this card. Peter began it in 1976, because a five-year-old wouldn't eat it.",
  ]

  // The same part stays selected, so that it can be compared from card to card.
  tab.click("Mateo's card")
  expect tab.texts(css(".trace .eyebrow")) == ["Salt, and nothing else"]
  expect tab.count(css(".unwritten")) == 0
}

test "the same part can trace to a late cook on one card, and to Guðrún on another" {
  tab = open_with(first_game())
  tab.click("Into a coffee can, foil on top")
  expect tab.texts(css(".trace h3")) == ["David wrote this in Tucson, in 1995."]
  expect tab.texts(css(".trace-row li")) == ["David 1995", "Mateo 2020"]
  expect tab.texts(css(".trace .prose")).last()
    == "The pot turned up in the garage in 1996. The line has outlived its reason by 30 years."

  tab.click("Hana's card")
  expect tab.count(css(".trace-row li")) == 6
  expect tab.texts(css(".trace .prose"))
    == ["It's one of the first eight lines, and on this card nobody has covered it."]
}

test "a reason that hasn't ended isn't said to have" {
  tab = open_with(sample_game())
  expect tab.texts(css(".trace h3")) == ["Helga wrote this in Winnipeg, in 1946."]
  expect tab.is_visible("That's still so.")
}

// The decisions of a cook and their ancestors, latest first. The test below works from these alone.
fn ancestry(game: [Decision], cook: Cook) -> List<Decision> {
  parent = cook.parent else return [Decision { cook, recipe: first_recipe, writing: :nothing }]
  game.filter(decision => decision.cook == cook) + ancestry(game, parent)
}

// A habit began with the latest cook who didn't get it by watching their parent.
fn beginner(elders: [Decision], part: Part) -> Cook {
  [child, parent, ..] = elders else panic("no habit goes back to Guðrún")
  is_copied =
    child.cook.watched.includes(part) and child.recipe.get(part) == parent.recipe.get(part)
  if is_copied { beginner(elders[1..], part) } else { child.cook }
}

test "every line of every final card shows the author, hands and habit that the decisions gave it" {
  set_time_limit(120s)
  game = random_game(each(1, 2, 3))
  tab = open_with(game)
  for cousin in cousins {
    tab.click("{cousin.called}'s card")
    elders = ancestry(game, cousin)
    for part in Part.all {
      written_at = elders.find_where(it => it.writing == :change(part)) else elders.size - 1
      author = elders[written_at].cook
      (line, baked) = (elders[written_at].recipe.get(part), elders[0].recipe.get(part))
      tab.click(css("#final-cards button", text: line.line))
      expect tab.texts(css("#final-cards .trace h3"))
        == ["{author.called} wrote this in {author.place}, in {author.year}."]
      expect tab.texts(css("#final-cards .trace-row small"))
        == elders[..=written_at].reversed().map(it => "{it.cook.year}")
      if author != :gudrun {
        expect tab.has_text(
          css("#final-cards .trace"),
          "because {cause(Step { way: line, by: author })}.",
        )
      }

      if baked == line {
        expect tab.count(css("#final-cards .unwritten")) == 0
      } else {
        by = beginner(elders, part)
        expect tab.texts(css("#final-cards .unwritten")) == [
          "But that isn't what {cousin.called} does. “{baked.line}” never reached this card. "
            + "{by.called} began it in {by.year}, because {cause(Step { way: baked, by })}.",
        ]
      }
    }
  }
}

test "a habit isn't said to have never been written down while it's on the next card" {
  // Theo thinks of a low oven for himself, and writes about his bananas.
  game = game_with(sample_game(), [move(:theo, [:banana, :raisins, :low_oven], :change(:sweet))])
  tab = open_with(game)
  expect tab.is_visible("Helga wrote this in Winnipeg, in 1946.")
  click_each(tab, ["Bake in the lowest oven, 110°C", "Theo's card"])
  expect tab.texts(css(".unwritten")) == [
    "But that isn't what Theo does. “Bake in the lowest oven, 110°C” never reached this card. "
      + "Theo began it in 2024, because the ground in Lisbon is cold.",
  ]
}

test "what's said of a habit is true of its words, whoever else thought of them" (seed: u64) {
  family = replay(random_game(seed))
  for cousin in cousins {
    for part in Part.all {
      (card, habit) = (family.turns[cousin].card, family.turns[cousin].made.get(part).step)
      if habit == card.lines.get(part) { continue }
      holders = Cook.all.filter(cook => family.turns[cook].card.lines.get(part).way == habit.way)
      expect unwritten(cousin, habit).contains("“{habit.way.line}” never reached this card.")
      expect not holders.any(holder => cousin.comes_from(holder))
    }
  }
}
