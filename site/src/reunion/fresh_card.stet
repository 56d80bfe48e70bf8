// The fifth loaf's own card, on which any line can be traced to the cousins who spoke for it.
import ../card { Card }
import ../family { Family }
import ../recipe { Part, Way }
import ../story { cause }
import ../turn { Turn }
import ./clean_copy { descents }
import ./tracing { Chain, Tracing }
import ./vote { side_for }

pub view FreshCard(family: Family, guests: [Turn], card: Card, edit pressed: Part?) {
  <Tracing card={card} is_clean={true} pressed={edit @pressed}>
    view history(part) {
      <Pedigree family={family} guests={guests} way={card.lines.get(part).way}/>
    }
  </Tracing>
}

view Pedigree(family: Family, guests: [Turn], way: Way) {
  for step in side_for(guests, way).sources() key step.by {
    <h3>"{step.by.called} first wrote this in {step.by.place}, in {step.by.year}."</h3>
    if way.is_workaround() { <p class="prose">"That was because {cause(step)}."</p> }
  }
  for row in descents(family, guests, way) key row.cousin {
    <Chain hands={row.hands} label="How it came down to {row.cousin.called}"/>
  }
}
