import ./cooks { Cook }
import ./helpers { possible_turns }
import ./recipe { Part }

// The kitchen's sentences about the heat are fixed, so they have to fit every game.
test "the kitchen says that the card has the loaf buried only when it does" {
  set_time_limit(120s)
  for cook in Cook.all[1..] {
    for knew in Set.of(possible_turns(cook).map(turn => turn.knew)) {
      draft = Draft(cook, knew, none)
      says_to_bury = knew.card.lines.heat.way == :ground
      match draft.offered(:heat) {
        [only] if only.source == :memory =>
          expect says_to_bury and trouble_with(cook, :heat) == :cold_ground
        [_] => expect says_to_bury or cook != :hana
        [first, ..] if first.source == :idea(:cold_ground) => expect says_to_bury
        [first, ..] if first.source == :idea(:no_kitchen) => expect not says_to_bury
        else => {}
      }

      // Only the heat is explained if it's settled, so nothing else may leave the card unasked.
      for part in Part.all {
        if part != :heat and draft.offered(part) is [only] { expect only.source == :card }
      }
    }
  }
}
