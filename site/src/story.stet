// The words of the family's story. None of them changes what a cook can do.
import ./card { Note, Step }
import ./cooks { Cook, Trouble, reunion_year, trouble_with }
import ./recipe { Part, Recipe, Way }

// A reason, as it's squeezed into the margin.
pub fn margin_text(note: Note) -> Text {
  match note.trouble {
    :no_rye => "No rye to be had, with the war."
    :cold_ground => "The ground is cold in {note.by.place}."
    :rationing => "Sugar is still on the ration."
    :night_shift => "Twelve hours won't fit round my shifts."
    :fussy_child => "Joanne won't eat it plain."
    :lost_pot => "The movers lost the pot."
    :milk_allergy => "Wren can't have milk."
    :no_stove => "This flat has no stove."
    :empty_shelves => "No soda in any store."
    :celiac => "Sam can't have gluten."
    :weaning => "No sugar for the baby."
    :no_kitchen => "My room has no kitchen."
  }
}

pub table introduction(cook: Cook) -> Str {
  :gudrun  => "Guðrún farms beside a lake whose shore is too hot to stand on."
  :sigga   => "Guðrún's daughter has moved to town, and buries her loaves by the springs where she does other people's washing. It's the last winter of the war."
  :helga   => "Sigga's daughter has married a Canadian airman. She crosses the ocean with one trunk, and the card in her hymn book."
  :einar   => "Sigga's son came ashore from a trawler, met Doreen, and missed the boat home. He's asked his mother for a copy of the card."
  :carol   => "Helga's daughter is a nurse, over the border in Minnesota. She has two small children, and sleeps when they let her."
  :peter   => "Einar's son teaches geography, and has never been to Iceland. Since his father died, he's been trying to make the bread."
  :david   => "Carol's son has taken a job in the desert. It's December, nothing smells like Christmas, and he has phoned home for a copy of the card."
  :kristin => "Carol's daughter got the card, because she asked first. She bakes it on wet Sundays, with her own child on a stool beside her."
  :joanne  => "Peter's daughter has been posted to the tropics, and lives on the nineteenth floor. She's surprised by what she misses."
  :mateo   => "David's son is shut in his apartment, like everyone else. His father has sent a photo of the card, and one word: “Try.”"
  :wren    => "Kristin's daughter has just moved in with Sam, and wants to make the one thing that her family is known for."
  :theo    => "Joanne's son works from a kitchen table, with a baby who wants whatever he's eating. He keeps a copy of the card on the fridge."
  :hana    => "Joanne's daughter has a summer job in Iceland, studying tomatoes. Steam comes out of the ground behind her dormitory."
}

pub table childhood(cook: Cook) -> Str {
  :gudrun  => "Nobody knows who taught her."
  :sigga   => "She followed her mother everywhere, and saw it all."
  :helga   => "She stirred the bowl, but was in bed before the pot went out."
  :einar   => "He carried the pot to the springs, but was never let near the bowl."
  :carol   => "She did her homework at the kitchen table, and saw it all."
  :peter   => "He licked the spoon, and was asleep before the baking began."
  :david   => "He was in charge of the timer, and took no interest in the mixing."
  :kristin => "She measured things into the bowl, and then went out to play."
  :joanne  => "She watched the bowl like a customs officer, and ignored the rest."
  :mateo   => "He grew up at his mother's, and never saw it made."
  :wren    => "She stood on a stool from start to finish."
  :theo    => "He helped with the mixing, and wasn't allowed near anything hot."
  :hana    => "She sat up to watch it cook, but always missed the mixing."
}

pub table predicament(trouble: Trouble) -> Str {
  :no_rye        => "The rye ships haven't come, and there's half a bag to last until spring."
  :cold_ground   => "The card says to bury it, but the ground here is just ground."
  :rationing     => "Sugar is rationed, and Doreen needs all of it for her tea."
  :night_shift   => "On night shifts, she's never home and awake twelve hours after she starts."
  :fussy_child   => "Joanne is five, and says that the bread tastes like a doormat."
  :lost_pot      => "The movers have lost one box, and the pot was in it."
  :milk_allergy  => "Little Wren comes out in hives at a drop of milk."
  :no_stove      => "The flat has no oven, no stove and no ground. It has one socket."
  :empty_shelves => "The whole city is baking, and there's no soda or yeast in any store."
  :celiac        => "Sam has celiac disease, so there can't be any rye or wheat in the house."
  :weaning       => "The baby can't have sugar or sweeteners, and throws vegetables on the floor."
  :no_kitchen    => "Her room has no kitchen, and nothing that she knows says to look outside."
}

// What might put an idea into a cook's head. Guðrún's own ways are nobody's new idea.
pub table inspiration(way: Way) -> Str {
  :moss         => "Free on the heath, and the old people swear by it."
  :wheat        => "A sack has come from America."
  :potato       => "The cellar has plenty."
  :buckwheat    => "It's dark, so it should look right."
  :teff         => "The Ethiopian grocer recommends it."
  :cornmeal     => "It's already in the cupboard."
  :treacle      => "A tin can be had on points."
  :carrot       => "The Ministry of Food has a leaflet."
  :saccharin    => "The chemist has all you want."
  :dates        => "They're fruit, technically."
  :banana       => "Two are going soft anyway."
  :unsweetened  => "Perhaps it never needed any."
  :sourdough    => "A neighbor left a jar at the door."
  :egg_whites   => "It works for a soufflé."
  :unleavened   => "It was only a spoonful."
  :raisins      => "She'll eat anything with raisins."
  :cocoa        => "He could tell her it's cake."
  :marmalade    => "She admires Paddington."
  :water        => "Wet is wet."
  :coffee       => "This is Seattle."
  :apple_juice  => "The fridge is full of it."
  :coffee_can   => "It's what he keeps his screws in."
  :loaf_pan     => "It's what other people use."
  :carton       => "Rinsed out, it's about the right size."
  :low_oven     => "As gentle as an oven gets."
  :hot_oven     => "It's how the neighbors bake."
  :steamer      => "Like a Christmas pudding."
  :rice_cooker  => "It keeps things warm all night."
  :slow_cooker  => "A colleague has a spare."
  :toaster_oven => "Small, but fierce."
  :pipes        => "They're warm enough for tomatoes."
  :water_bath   => "Nobody uses it at night."
  :three_hours  => "Between supper and the bus."
  :seven_hours  => "One good day's sleep."
  :all_day      => "Until the same time tomorrow."
  else          => ""
}

// What the narrator adds to a loaf in a cook's kitchen. A trouble stays on its own line, so a baby
// who can't have sugar doesn't rule out marmalade.
pub fn aside_on_loaf(cook: Cook, recipe: Recipe) -> Str? {
  if cook != :theo or recipe.extra != :marmalade { return none }
  "Marmalade is mostly sugar, but Theo hasn't read the jar."
}

// Why a step was first taken, as the narrator tells it. The words follow "because".
pub fn cause(step: Step) -> Text {
  match trouble_with(step.by, step.way.part) {
    some(:no_rye) => "the war had stopped the rye ships"
    some(:cold_ground) => "the ground in {step.by.place} is cold"
    some(:rationing) => "sugar was rationed"
    some(:night_shift) => "she worked nights"
    some(:fussy_child) => "a five-year-old wouldn't eat it"
    some(:lost_pot) => "the movers had lost the pot"
    some(:milk_allergy) => "her daughter couldn't have milk"
    some(:no_stove) => "her flat had no stove"
    some(:empty_shelves) => "the stores had no soda"
    some(:celiac) => "Sam can't have gluten"
    some(:weaning) => "the baby couldn't have sugar"
    some(:no_kitchen) => "her room had no kitchen"
    none => panic("only a workaround has a cause")
  }
}

// The year in which a trouble went away, and how. Two of them never do.
pub table ending(trouble: Trouble) -> (Int, Str)? {
  :no_rye                 => (1919, "The rye ships came back")
  :rationing              => (1953, "Sugar came off the ration")
  :night_shift            => (1979, "Carol moved to day shifts")
  :fussy_child            => (1981, "Joanne began to eat anything")
  :lost_pot               => (1996, "The pot turned up in the garage")
  :milk_allergy           => (2003, "Wren outgrew the allergy")
  :no_stove               => (2009, "Joanne moved to a flat with an oven")
  :empty_shelves          => (2020, "The stores had soda again")
  :weaning                => (2025, "The baby discovered cake")
  :no_kitchen             => (2025, "The summer job ended")
  :cold_ground or :celiac => none
}

// No trouble ends before it began or after the reunion, where its age is worked out.
claim every cook: Cook {
  every part: Part {
    if trouble_with(cook, part) is some(trouble) and ending(trouble) is some((year, _)) {
      cook.year <= year < reunion_year
    }
  }
}
