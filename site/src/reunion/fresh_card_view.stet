// The fifth loaf's own card, on which any line can be traced from its cook to the cousins.
import ../card { Card, Step }
import ../family { Family }
import ../recipe { Part }
import ../story { cause }
import ../turn { Turn }
import ./fresh_card { trace_rows }
import ./tracing { Row, Tracing }

pub view FreshCard(family: Family, guests: [Turn], card: Card, edit pressed: Part?) {
  <Tracing id="fresh-tracing" card={card} is_fresh={true} pressed={edit @pressed}>
    view trace_of(part) {
      <FreshTrace family={family} guests={guests} line={card.lines.get(part)}/>
    }
  </Tracing>
}

view FreshTrace(family: Family, guests: [Turn], line: Step) {
  <h3>"{line.by.called} first wrote this in {line.by.place}, in {line.by.year}."</h3>
  if line.way.is_workaround() { <p class="prose">"That was because {cause(line)}."</p> }
  for row in trace_rows(family, guests, line) key row.cousin {
    <Row hands={row.hands} label="How it came down to {row.cousin.called}"/>
  }
}
