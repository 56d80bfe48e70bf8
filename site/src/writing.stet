// The choice of what goes on the card, and what each child will make of it.
import ./card { Choice, Note }
import ./cooks { Cook }
import ./draft { Draft }
import ./option { Option }
import ./recipe { Part, Parts }
import ./story { margin_text }
import ./turn { Turn, Writing, writings }

pub view WritingQuestion(edit draft: Draft, made: Parts<Choice>) {
  live possible = writings(made)

  if @possible == [:nothing] {
    <p class="panel prose">
      "{@draft.cook.called} has changed nothing, so there's nothing to write."
    </p>
    return
  }

  <fieldset class="panel question">
    <legend>
      <span class="eyebrow">"The card "</span>
      "There's room for one thing. What does {@draft.cook.called} write?"
    </legend>
    <div class="options pairs">
      for writing in @possible key writing {
        (label, words, effect) = describe(writing, made) else continue
        <Option
          group="writing"
          label={label}
          is_chosen={@draft.turn()?.writing == writing}
          on.choose={@draft.write(writing)}
        >
          <q class="handwriting">{words}</q>
          <span>{effect}</span>
        </Option>
      }
    </div>
  </fieldset>
}

// Returns the option's label, the words that would be written, and what that does to the card.
fn describe(writing: Writing, made: Parts<Choice>) -> (Text, Text, Text)? {
  match writing {
    :change(part) =>
      ("{part.title}: the change", made.get(part).step.way.line, "It covers the old line for good.")
    :reason(part) => {
      choice = made.get(part)
      :idea(trouble) = choice.source else return none
      note = Note { trouble, by: choice.step.by }
      (
        "{part.title}: the reason",
        margin_text(note),
        "It goes in the margin, and the old line stays.",
      )
    }
    :nothing => none
  }
}

pub view Legacy(turn: Turn) {
  <ul class="legacy">
    for child in turn.cook.children() {
      for part in Part.all.filter(part => is_in_doubt(turn, part)) {
        <li>{fate(turn, child, part)}</li>
      }
    }
  </ul>
}

// Whether this is a part that the cook has just changed, or does from memory alone.
fn is_in_doubt(turn: Turn, part: Part) -> Bool { turn.made.get(part).source != :card }

fn fate(turn: Turn, child: Cook, part: Part) -> Text {
  knows = turn.hand_down(child)
  way = turn.made.get(part).step.way
  if knows.card.lines.get(part).way == way {
    "{child.called} will read “{way.label}”, and take it for the way it's always been."
  } else if knows.memory.get(part) is not none {
    "{child.called} will remember “{way.label}”, though it isn't on the card."
  } else {
    "{child.called} won't see that part done, and won't learn “{way.label}” "
      + "from {turn.cook.called}."
  }
}
