import ./helpers { recipe_with }

fn sigga_with(writing: Writing) -> Turn {
  take_turn(:sigga, first_turn().hand_down(:sigga), recipe_with([:moss]), writing)
}

fn ways_for(child: Cook, parent: Turn, part: Part) -> List<Way> {
  choices(child, parent.hand_down(child), part).map(choice => choice.step.way)
}

test "a change replaces the line for both children, and says nothing of why" {
  sigga = sigga_with(:change(:flour))
  expect sigga.card.lines.flour == Step { way: :moss, by: :sigga } and sigga.card.notes.is_empty()
  expect ways_for(:helga, sigga, :flour) == [:moss]
  expect ways_for(:einar, sigga, :flour) == [:moss]
}

test "a reason keeps the line, and only the child at the bowl knows the change" {
  sigga = sigga_with(:reason(:flour))
  expect sigga.card.lines == first_card().lines
  expect sigga.card.reason_for(sigga.made.flour.step) == Note { trouble: :no_rye, by: :sigga }
  expect sigga.card.reason_for(sigga.card.lines.flour) is none
  expect ways_for(:helga, sigga, :flour) == [:rye, :moss]
  expect ways_for(:einar, sigga, :flour) == [:rye]
}

test "two changes still leave room for only one thing, and the other can be lost" {
  knew = sigga_with(:reason(:flour)).hand_down(:einar)
  einar = take_turn(:einar, knew, recipe_with([:carrot, :steamer]), :change(:sweet))
  expect writings(einar.made) == [:change(:sweet), :reason(:sweet), :change(:heat), :reason(:heat)]
  expect einar.card.lines.heat.way == :ground

  // Peter never saw the steamer, so he has to think of something himself.
  expect ways_for(:peter, einar, :heat) == [:low_oven, :hot_oven, :steamer]
  expect choices(:peter, einar.hand_down(:peter), :heat).all(choice => choice.step.by == :peter)
}

test "a cook can't use a way that they don't know, or that their trouble rules out" {
  knew = sigga_with(:change(:flour)).hand_down(:helga)
  expect take_turn(:helga, knew, recipe_with([:low_oven]), :change(:heat)) fails :unknown_way(
    :flour
  )
  expect take_turn(:helga, knew, recipe_with([:moss]), :nothing) fails :unknown_way(:heat)
}

test "a cook writes about their own change, and nothing else" {
  expect sigga_with(:nothing) fails :cannot_write
  expect sigga_with(:change(:heat)) fails :cannot_write
  expect sigga_with(:reason(:sweet)) fails :cannot_write
}
