import ./family { replay }
import ./games { sample_game }
import ./helpers { recipe_with }

fn draft_for(cook: Cook) -> Draft {
  Draft(cook, replay(sample_game()).knowledge_of(cook) else panic("everyone has baked"), none)
}

test "a draft has a loaf once every question is answered, and a turn once it's written" {
  var draft = draft_for(:helga)
  expect draft.questions() == [:flour, :heat]
  draft.pick(:steamer)
  draft.write(:reason(:heat))
  expect draft.recipe() is none and draft.turn() is none
  draft.pick(:rye)
  expect draft.recipe() == recipe_with([:steamer]) and draft.turn()?.writing == :reason(:heat)
}

test "what a cook knows is asked about before what they have to invent" {
  expect draft_for(:theo).questions() == [:extra, :sweet, :heat]
}

test "a cook with nothing to decide is ready at once" {
  expect draft_for(:hana).questions().is_empty() and draft_for(:hana).turn()?.writing == :nothing
}

test "a turn that's opened again is as it was left" (cook: Cook) {
  family = replay(sample_game())
  knew = family.knowledge_of(cook) else return
  expect Draft(cook, knew, family.turns[cook]).turn() == family.turns[cook]
}
