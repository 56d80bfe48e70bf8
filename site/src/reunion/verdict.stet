// The player gives a verdict, and then sees the one loaf that nobody at the table has tasted.
import ../cooks { Cook }
import ../loaf_panel { LoafPanel }
import ../option { Option }
import ../recipe { Part, first_recipe }
import ../turn { Turn }
import ../words { listed }
import ./scores { Feat, is_as_first, likeness }

type Verdict = one(Cook) | all

pub view Judgment(guests: [Turn]) {
  var verdict: Verdict? = none

  <fieldset class="panel question">
    <legend>"They all turn to you. Which is the way Grandmother made it?"</legend>
    <div class="options verdicts">
      for guest in guests key guest.cook {
        <Option
          group="verdict"
          label="{guest.cook.called}'s"
          is_chosen={@verdict == :one(guest.cook)}
          on.choose={@verdict = :one(guest.cook)}
        />
      }
      <Option
        group="verdict"
        label="All of them"
        is_chosen={@verdict == :all}
        on.choose={@verdict = :all}
      />
    </div>
  </fieldset>
  if @verdict is some(verdict) {
    <Reckoning guests={guests} verdict={verdict}/>
    <Feats guests={guests}/>
  }
}

view Reckoning(guests: [Turn], verdict: Verdict) {
  task come_into_view { Window.scroll_into_view("reckoning") }

  <div class="panel reckoning" id="reckoning">
    <p class="prose response" role="status">{response(guests, verdict)}</p>
    <h3>"Guðrún's loaf, 1894"</h3>
    <LoafPanel recipe={first_recipe}/>
    <ul class="likeness">
      for guest in guests key guest.cook {
        <li>
          <strong>{guest.cook.called}</strong>
          <span class="pips" aria-hidden="true">
            for part in Part.all { <i class.kept={is_as_first(guest.recipe(), part)}></i> }
          </span>
          <span class="tally">"{likeness(guest.recipe())} of her 8 steps"</span>
        </li>
      }
    </ul>
    <p class="prose last-word">
      "Guðrún's own mother baked it in the embers, as everyone did. But the peat was wet in 1894, "
      "and wouldn't burn, so Guðrún tried the shore. She always thought it wasn't quite right. "
      "There was no room on the card to say so."
    </p>
  </div>
}

fn response(guests: [Turn], verdict: Verdict) -> Text {
  best = guests.map(guest => likeness(guest.recipe())).max() else panic("the reunion has guests")
  nearest = guests.filter(guest => likeness(guest.recipe()) == best).map(guest => guest.cook)
  names = listed(nearest.map(cook => cook.called))
  match verdict {
    :all =>
      "Nobody is satisfied, but the butter goes round. {names} came nearest to the first loaf."
    :one(cook) if not nearest.has(cook) => "{cook.called} will be telling people for years. In fact {names} came nearer to the first loaf."
    :one(cook) if best == Part.all.size =>
      "{cook.called}'s is the first loaf exactly. The others agree that it tastes wrong."
    :one(cook) =>
      "Nobody came nearer to the first loaf than {cook.called}. The others demand a recount."
  }
}

view Feats(guests: [Turn]) {
  <div class="panel feats">
    <h3>"It could have gone another way"</h3>
    <p class="prose">
      "Press anyone in the family tree to choose again from there. You might try to:"
    </p>
    <ul>
      for feat in Feat.all {
        is_done = feat.is_done(guests)
        <li class.done={is_done}>
          {feat.goal}
          if is_done { " " <span class="badge success">"Done"</span> }
        </li>
      }
    </ul>
  </div>
}
