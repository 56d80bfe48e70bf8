// Finishing a turn and starting over, and the question that's asked before either loses a turn.
// Their tests are with the rest of saving's, in saving.tests.
import widgets/dialog
import ./cooks { Cook }
import ./saving
import ./screens
import ./turn { Turn }
import ./words { listed }

// Keeps a cook's turn, and goes on to the next cook who's waiting.
pub action finish(take turn: Turn) {
  skip if running

  // Another tab may take more turns while the player is being asked, and then they're asked again.
  var outcome = saving.keep(turn, [])
  while outcome is :would_unsettle(heirs) {
    if not await may_unsettle(turn.cook, heirs) { return }
    outcome = saving.keep(turn, heirs)
  }

  if outcome == :kept { screens.visit(screens.latest) }
}

spec fn names_all(question: Str, cooks: [Cook]) -> Bool {
  every cook in cooks { question.contains(cook.called) }
}

fn may_unsettle(cook: Cook, heirs: List<Cook>) -> Bool {
  // A yes is only ever to a question that named everyone on the list.
  claim if result {
    any dialog.confirm(_, detail) returned is_yes { is_yes and names_all(detail, heirs) }
  }

  await dialog.confirm(
    "Change what {cook.called} did?",
    detail: "{listed(heirs.map(heir => heir.called))} will have to bake again.",
    accept: "Change it",
  )
}

pub action start_over() {
  skip if running

  detail = "Every loaf and card since Guðrún's will be forgotten."
  if await dialog.confirm("Start over?", detail, accept: "Forget them", is_destructive: true) {
    saving.forget_all()
    screens.visit(:opening)
  }
}
