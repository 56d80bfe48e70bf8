// What a cook has to settle before they can bake.
import ./card { Choice }
import ./cooks { trouble_with }
import ./draft { Draft }
import ./option { Option }
import ./story { inspiration, margin_text, predicament }
import ./words { capitalized }

pub view Questions(edit draft: Draft) {
  <Settled draft={@draft}/>
  for part in @draft.questions() {
    offered = @draft.offered(part)
    <fieldset class="panel question">
      <legend>
        <span class="eyebrow">"{part.title} "</span>
        if offered[0].source is :idea(trouble) {
          {predicament(trouble)}
        } else {
          "The card says one thing, but {@draft.cook.called} remembers another."
        }
      </legend>
      <div class="options">
        for choice in offered key choice.step.way {
          <Option
            group="part-{part.name}"
            label={capitalized(choice.step.way.label)}
            is_chosen={@draft.chosen(part) == choice}
            on.choose={@draft.pick(choice.step.way)}
          >
            <span>{grounds(@draft, choice)}</span>
          </Option>
        }
      </div>
    </fieldset>
  }
}

fn grounds(draft: Draft, choice: Choice) -> Text {
  match choice.source {
    :idea(_) => inspiration(choice.step.way)
    :card => "It's what the card says."
    :memory => match draft.knew.card.reason_for(choice.step) {
      some(note) =>
        "It's what {draft.cook.parent_name()} did. The margin says: “{margin_text(note)}”"
      none => "It's what {draft.cook.parent_name()} did. Nothing on the card says why."
    }
  }
}

// Explains the heat, in the two cases where there's something to say and nothing to choose.
view Settled(draft: Draft) {
  [only] = draft.offered(:heat) else return

  if only.source == :memory {
    <p class="panel prose settled">
      "The card says to bury it, but the ground here is cold. So {draft.cook.called} uses "
      "{only.step.way.label}, as {draft.cook.parent_name()} did."
    </p>
  } else if trouble_with(draft.cook, :heat) == :no_kitchen {
    <p class="panel prose settled">
      "Her room has no kitchen. But the card says to bury it in the hot ground, which she had "
      "always taken for a joke. She goes to borrow a spade."
    </p>
  }
}
