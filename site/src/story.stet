// The words of the family's story. None of them changes what a cook can do.
import ./card { Note }
import ./cooks { Trouble }

// A reason, as it's squeezed into the margin.
pub fn margin_text(note: Note) -> Text {
  match note.trouble {
    :no_rye => "No rye to be had, with the war."
    :cold_ground => "The ground is cold in {note.by.place}."
    :rationing => "Sugar is still on the ration."
    :night_shift => "Twelve hours won't fit round my shifts."
    :fussy_child => "Joanne won't eat it plain."
    :lost_pot => "The movers lost the pot."
    :milk_allergy => "Wren can't have milk."
    :no_stove => "This flat has no stove."
    :empty_shelves => "No soda in any store."
    :celiac => "Sam can't have gluten."
    :weaning => "No sugar for the baby."
    :no_kitchen => "My room has no kitchen."
  }
}
