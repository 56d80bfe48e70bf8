import ../family { Decision, Family, replay }
import ../cooks { cousins }
import ../games { covered_note_game, first_game, hot_ground_game, lost_rye_game, steam_game }
import ../helpers { guests_of, random_game }

fn spoken_for(game: [Decision], part: Part) -> List<Way?> {
  guests_of(game).map(guest => voice_of(guest, part)?.step.way)
}

fn stance_of(game: [Decision], cousin: Cook, part: Part) -> Stance? {
  voice_of(replay(game).turns[cousin], part)?.stance
}

test "a cousin speaks for their card's line, even if their own trouble ruled it out" {
  expect spoken_for(first_game(), :flour) == [:rye, :rye, :rye, :rye]
  expect spoken_for(first_game(), :vessel) == [:coffee_can, :pot, :pot, :pot]
  expect stance_of(hot_ground_game(), :mateo, :heat) == :reads
}

test "a cousin who covered a line says nothing about it" {
  expect spoken_for(first_game(), :leaven) == [none, :soda, :soda, :soda]
  expect spoken_for(first_game(), :heat) == [:low_oven, :low_oven, :rice_cooker, none]
}

test "a habit is given up for the latest note, and kept if there's none" {
  expect spoken_for(first_game(), :extra) == [:salt, :salt, :salt, :salt]
  expect stance_of(first_game(), :theo, :extra)
    == :gives_up(:raisins, Note { trouble: :fussy_child, by: :peter })
  expect stance_of(lost_rye_game(), :wren, :heat)
    == :gives_up(:low_oven, Note { trouble: :cold_ground, by: :kristin })
  expect spoken_for(lost_rye_game(), :liquid) == [:sour_milk, :water, :sour_milk, :sour_milk]
  expect stance_of(lost_rye_game(), :wren, :liquid) == :remembers
}

test "a note vouches for a workaround too, but not for a line that was pasted on later" {
  expect vouching_notes(replay(steam_game()).turns[:theo].card, :heat)
    == [Note { trouble: :no_stove, by: :joanne }]

  card = replay(covered_note_game()).turns[:theo].card
  expect card.notes.has(Note { trouble: :cold_ground, by: :einar })
  expect vouching_notes(card, :heat).is_empty()
}

// Goes through what each ancestor wrote, and never looks at a year.
fn uncovered_notes(family: Family, cook: Cook, part: Part) -> List<Cook> {
  parent = cook.parent else return []
  writing = family.turns[cook].writing
  if writing == :change(part) { return [] }
  earlier = uncovered_notes(family, parent, part)
  if writing == :reason(part) { earlier + [cook] } else { earlier }
}

test "the notes that vouch are those that were written since the last change" (seed: u64) {
  family = replay(random_game(seed))
  for cousin in cousins {
    for part in Part.all {
      expect vouching_notes(family.turns[cousin].card, part).map(note => note.by)
        == uncovered_notes(family, cousin, part)
    }
  }
}
