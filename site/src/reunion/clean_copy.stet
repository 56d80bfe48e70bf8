// Writes the fifth loaf out as a card, and works out how each line came down to the cousins.
import ../card { Card }
import ../cooks { Cook }
import ../family { Family }
import ../recipe { Way, parts_from }
import ../turn { Turn }
import ./vote { TieBreaks, fifth_recipe, side_for }

// Returns none while there's no fifth loaf. A line that has several sources goes by the earliest.
pub fn clean_copy(guests: [Turn], breaks: TieBreaks) -> Card? {
  recipe = try fifth_recipe(guests, breaks)
  Card { lines: parts_from(part => side_for(guests, recipe.get(part)).sources()[0]), notes: [] }
}

// The hands that a way passed through, on its way to one of the cousins who spoke for it.
pub data Descent { cousin: Cook, hands: List<Turn> }

pub fn descents(family: Family, guests: [Turn], way: Way) -> List<Descent> {
  side_for(guests, way).voices
    .map(voice => Descent { cousin: voice.cook, hands: family.trace(voice.cook, voice.step) })
}
