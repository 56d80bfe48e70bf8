// The fifth loaf's own card, on which any line can be traced from its cook to the cousins.
import ../card { Card, Step }
import ../family { Family }
import ../recipe { Part }
import ../story { cause }
import ../turn { Turn }
import ./clean_copy { descents }
import ./tracing { Chain, Tracing }

pub view FreshCard(family: Family, guests: [Turn], card: Card, edit pressed: Part?) {
  <Tracing id="fresh-tracing" card={card} is_clean={true} pressed={edit @pressed}>
    view history(part) {
      <Pedigree family={family} guests={guests} line={card.lines.get(part)}/>
    }
  </Tracing>
}

view Pedigree(family: Family, guests: [Turn], line: Step) {
  <h3>"{line.by.called} first wrote this in {line.by.place}, in {line.by.year}."</h3>
  if line.way.is_workaround() { <p class="prose">"That was because {cause(line)}."</p> }
  for row in descents(family, guests, line) key row.cousin {
    <Chain hands={row.hands} label="How it came down to {row.cousin.called}"/>
  }
}
