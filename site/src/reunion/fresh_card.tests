import ../card { Step, first_card }
import ../family { Decision, replay }
import ../games { first_game, hot_ground_game, late_oven_game, two_ovens_game }
import ../helpers { choosing, guests_of, random_game }
import ../recipe { Part, Parts }
import ./voices { voice_of }
import ./vote { leaders }

fn fresh_card_of(game: [Decision], chosen: [Way]) -> Card? {
  fresh_card(guests_of(game), choosing(chosen))
}

fn rows(game: [Decision], line: Step) -> List<List<Cook>> {
  trace_rows(replay(game), guests_of(game), line).map(row => row.hands.map(turn => turn.cook))
}

test "there's no card until there's a loaf, and then it has the winning ways and no notes" {
  expect fresh_card_of(first_game(), []) is none

  usual = first_card().lines
  lines = Parts { ..usual, heat: Step { way: :low_oven, by: :helga } }
  expect fresh_card_of(first_game(), [:overnight]) == Card { lines, notes: [] }
  expect fresh_card_of(first_game(), [:three_hours])
    == Card { lines: Parts { ..lines, time: Step { way: :three_hours, by: :carol } }, notes: [] }
  expect fresh_card_of(hot_ground_game(), [:overnight]) == first_card()
}

test "a line comes down to each cousin who spoke for it and had it from its cook" {
  expect rows(two_ovens_game(), Step { way: :low_oven, by: :helga })
    == [[:helga, :carol, :david, :mateo], [:helga, :carol, :kristin, :wren]]
  expect rows(late_oven_game(), Step { way: :low_oven, by: :einar })
    == [[:einar, :peter, :joanne, :theo]]
}

test "a workaround is as old as its earliest source, whichever cousin speaks first" {
  // Wren has the low oven from 1998 and Theo from 1949, while the three hours are from 1972.
  card = fresh_card_of(late_oven_game(), [:three_hours]) else panic("no tie is left")
  expect card.lines.heat == Step { way: :low_oven, by: :einar }
  expect card.oldest_change() == :heat
}

// The cooks from the last who wrote this part of a card down to its owner, by the decisions alone.
fn handed_down(game: [Decision], cook: Cook, part: Part) -> List<Cook> {
  parent = cook.parent else return [cook]
  is_author = game.any(it => it.cook == cook and it.writing == :change(part))
  if is_author { [cook] } else { handed_down(game, parent, part) + [cook] }
}

test "in any game, the card is the loaf, and each row starts with the line's earliest cook" (
  seed: u64,
  pick: u8,
) {
  game = random_game(seed)
  guests = guests_of(game)
  chosen = Part.all.map(part => {
    leading = leaders(guests, part)
    leading[pick % leading.size].way
  })

  card = fresh_card_of(game, chosen) else panic("every tie was broken")
  expect Part.all.map(part => card.lines.get(part).way) == chosen and card.notes.is_empty()
  for way in chosen {
    holders = guests.filter(guest => guest.card.lines.get(way.part).way == way)
    speakers = holders.filter(guest => voice_of(guest, way.part)?.step.way == way)
    all_rows = speakers.map(guest => handed_down(game, guest.cook, way.part))
    line = card.lines.get(way.part)
    expect line.by == all_rows.map(row => row[0]).min_by(cook => cook.year)
    expect rows(game, line) == all_rows.filter(row => row[0] == line.by)
  }
}
