// The four final cards, on which any line can be traced to the cook who wrote it.
import widgets/tabs
import ../card { Step }
import ../cooks { Cook, cousins, reunion_year, trouble_with }
import ../family { Family }
import ../recipe { Part }
import ../story { cause, ending }
import ../turn { Turn }
import ./tracing { Row, Tracing }

pub view Cards(family: Family) {
  var owner = Cook.mateo
  var pressed: Part? = none

  turn = family.turns[@owner]

  <tabs.Tabs
    id="cards"
    aria-label="Cards"
    items={cousins}
    selected={@owner}
    on.select={@owner = value}
  >
    view label(cousin) {
      <span>"{cousin.called}'s" <span class="wide-only">" card"</span></span>
    }
  </tabs.Tabs>
  <tabs.Panel id="cards">
    <Tracing id="cousin-tracing" card={turn.card} pressed={edit @pressed}>
      view trace_of(part) { <Trace family={family} turn={turn} part={part}/> }
    </Tracing>
  </tabs.Panel>
}

view Trace(family: Family, turn: Turn, part: Part) {
  live line = turn.card.lines.get(part)
  live made = turn.made.get(part).step

  <h3>"{@line.by.called} wrote this in {@line.by.place}, in {@line.by.year}."</h3>
  <Row hands={family.trace(turn.cook, @line)} label="The hands that it passed through"/>
  if @line.by == :gudrun {
    <p class="prose">
      "It's one of the first eight lines, and on this card nobody has covered it."
    </p>
  } else {
    author = family.turns[@line.by]
    <p class="prose">
      "It covers “{author.knew.card.lines.get(part).way.line}”. The card had no room to say that "
      "it was because {cause(@line)}."
    </p>
    <p class="prose">{aftermath(@line)}</p>
  }
  if @made != @line {
    <p class="prose unwritten">{unwritten(turn.cook, @made)}</p>
  }
}

// Another cook may have thought of the same way and written it, so this speaks only of one card.
fn unwritten(cook: Cook, habit: Step) -> Text {
  "But that isn't what {cook.called} does. “{habit.way.line}” never reached this card. "
    + "{habit.by.called} began it in {habit.by.year}, because {cause(habit)}."
}

fn aftermath(step: Step) -> Text {
  trouble = trouble_with(step.by, step.way.part) else panic("every change comes from a trouble")
  (year, how) = ending(trouble) else return "That's still so."
  "{how} in {year}. The line has outlived its reason by {(reunion_year - year).with_noun("year", "years")}."
}
