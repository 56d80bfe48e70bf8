// How the cousins' loaves measure up to the first, and which goals the family has done.
import ../loaf { bake }
import ../recipe { Part, Recipe, first_recipe }
import ../turn { Turn }
import ./disputes { alliance }

// How many of the eight parts are done as Guðrún did them.
pub fn likeness(recipe: Recipe) -> Int {
  claim (result == 8) == (recipe == first_recipe)

  Part.all.count(part => not recipe.get(part).is_workaround())
}

pub table Goal | words: Str {
  homecoming   | "Bring Guðrún's loaf to the reunion, with nothing changed"
  hearsay      | "Bring a habit that was handed down, but never reached the card"
  majority     | "Have three cousins inherit the same workaround"
  patchwork    | "Cover five of the eight lines on one card"
  disaster     | "Serve one loaf burnt and another raw"
  restoration  | "Put Guðrún's loaf back together, when no cousin brought it"
}

pub fn Goal.is_done(self, guests: [Turn], fifth: Recipe?) -> Bool {
  match self {
    :homecoming => guests.any(guest => guest.recipe() == first_recipe)
    :hearsay => guests.any(guest => Part.all.any(part => guest.made.get(part).source == :memory))
    :majority =>
      alliance(guests) is some(found) and found.way.is_workaround() and found.members.size >= 3
    :patchwork =>
      guests.any(guest => Part.all.count(part => guest.card.lines.get(part).by != :gudrun) >= 5)
    :disaster => guests.any(guest => bake(guest.recipe()).is_burnt)
      and guests.any(guest => bake(guest.recipe()).is_raw)
    :restoration => fifth == first_recipe and guests.all(guest => guest.recipe() != first_recipe)
  }
}
