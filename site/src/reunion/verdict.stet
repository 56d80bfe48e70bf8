// The player gives a verdict, and then sees the one loaf that nobody at the table has tasted.
import ../cooks { Cook }
import ../loaf_panel { LoafPanel }
import ../option { Option }
import ../recipe { Part, Recipe, first_recipe }
import ../turn { Turn }
import ../words { listed }
import ./scores { Goal, likeness }

type Verdict = one(Cook) | all | fifth

pub view VerdictSection(guests: [Turn], fifth: Recipe?) {
  var verdict: Verdict? = none

  // Another tab can open a new tie, and the loaf that comes of it has to be judged afresh.
  live is_void = @verdict == :fifth and fifth is none

  task forget_void_verdict {
    run while @is_void

    @verdict = none
  }

  <fieldset class="panel question">
    <legend>"They all turn to you. Which is the way Grandmother made it?"</legend>
    <div class="options verdicts">
      for guest in guests key guest.cook {
        <Option
          group="verdict"
          label="{guest.cook.called}'s"
          is_chosen={@verdict == :one(guest.cook)}
          on.choose={@verdict = :one(guest.cook)}
        />
      }
      <Option
        group="verdict"
        label="All of them"
        is_chosen={@verdict == :all}
        on.choose={@verdict = :all}
      />
      if fifth is not none {
        <Option
          group="verdict"
          label="The fifth loaf"
          is_chosen={@verdict == :fifth}
          on.choose={@verdict = :fifth}
        />
      }
    </div>
  </fieldset>
  if @verdict is some(verdict) and not @is_void {
    <Reckoning guests={guests} fifth={fifth} verdict={verdict}/>
    <Goals guests={guests} fifth={fifth}/>
  }
}

view Reckoning(guests: [Turn], fifth: Recipe?, verdict: Verdict) {
  task come_into_view { Window.scroll_into_view("reckoning") }

  <div class="panel reckoning" id="reckoning">
    <p class="prose response" role="status">{response(guests, fifth, verdict)}</p>
    <h3>"Guðrún's loaf, 1894"</h3>
    <LoafPanel recipe={first_recipe}/>
    <ul class="likeness">
      for guest in guests key guest.cook {
        <Tally name={guest.cook.called} recipe={guest.recipe()}/>
      }
      if fifth is some(recipe) { <Tally name="The fifth loaf" recipe={recipe}/> }
    </ul>
    <p class="prose last-word">
      "Guðrún's own mother baked it in the embers, as everyone did. But the peat was wet in 1894, "
      "and wouldn't burn, so Guðrún tried the shore. She always thought it wasn't quite right. "
      "There was no room on the card to say so."
    </p>
  </div>
}

view Tally(name: Str, recipe: Recipe) {
  <li>
    <strong>{name}</strong>
    <span class="pips" aria-hidden="true">
      for part in Part.all { <i class.kept={not recipe.get(part).is_workaround()}></i> }
    </span>
    <span class="tally">"{likeness(recipe)} of her 8 steps"</span>
  </li>
}

fn response(guests: [Turn], fifth: Recipe?, verdict: Verdict) -> Text {
  best = guests.map(guest => likeness(guest.recipe())).max() else panic("the reunion has guests")
  nearest = guests.filter(guest => likeness(guest.recipe()) == best).map(guest => guest.cook)
  names = listed(nearest.map(cook => cook.called))
  match verdict {
    :all =>
      "Nobody is satisfied, but the butter goes round. {names} came nearest to the first loaf."
    :one(cook) if not nearest.has(cook) => "{cook.called} will be telling people for years. In fact {names} came nearer to the first loaf."
    :one(cook) if best == Part.all.size =>
      "{cook.called}'s is the first loaf exactly. The others agree that it tastes wrong."
    :one(cook) =>
      "Nobody came nearer to the first loaf than {cook.called}. The others demand a recount."
    :fifth => {
      steps = likeness(fifth else panic("a verdict for the fifth loaf goes when the loaf does"))
      if steps == Part.all.size {
        "Between them, they had it all along."
      } else if steps >= best {
        "It isn't hers, but no cousin came nearer."
      } else {
        "They were surer together, but {names} came nearer to the first loaf."
      }
    }
  }
}

view Goals(guests: [Turn], fifth: Recipe?) {
  <div class="panel goals">
    <h3>"It could have gone another way"</h3>
    <p class="prose">
      "Press anyone in the family tree to choose again from there. You might try to:"
    </p>
    <ul>
      for goal in Goal.all {
        is_done = goal.is_done(guests, fifth)
        <li class.done={is_done}>
          {goal.words}
          if is_done { " " <span class="badge success">"Done"</span> }
        </li>
      }
    </ul>
  </div>
}
