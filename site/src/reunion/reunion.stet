// The reunion, where the four cousins put their loaves on one table.
import ../cooks { cousins, reunion_year }
import ../family { Family }
import ../pictures/loaf_picture { LoafPicture }
import ../pictures/portrait { Portrait }
import ../recipe { Part, parts_from }
import ../turn { Turn }
import ./cards { Cards }
import ./comparison { Comparison }
import ./fifth_loaf { FifthLoaf }
import ./fresh_card { fresh_card }
import ./fresh_card_view { FreshCard }
import ./table_talk { TableTalk }
import ./verdict { VerdictSection }
import ./vote { TieBreaks, fifth_recipe }

pub view Reunion(family: Family) {
  live guests = cousins.map(cousin => family.turns[cousin])
  var breaks: TieBreaks = parts_from(_ => none)

  // The fresh card's pressed part is kept here, so that it outlasts a tie that takes the card away.
  var pressed: Part? = none

  <article class="reunion">
    <header>
      <p class="eyebrow">"Laugarvatn, {reunion_year}"</p>
      <h1 tabindex="-1" autofocus>"The reunion"</h1>
      <p class="prose">
        "Four cousins meet beside the lake. Each was asked to bring a loaf of Grandmother's bread, "
        "and each of them has."
      </p>
    </header>
    <div class="spread">
      for guest in @guests key guest.cook { <PlaceSetting guest={guest}/> }
    </div>
    <section>
      <h2>"It starts politely"</h2>
      <TableTalk guests={@guests}/>
    </section>
    <section>
      <h2>"Side by side"</h2>
      <p class="prose">"What only one cousin does is marked."</p>
      <Comparison guests={@guests}/>
    </section>
    <section id="final-cards">
      <h2>"Out come the cards"</h2>
      <p class="prose">"Press any line to see who wrote it, when and why."</p>
      <Cards family={family}/>
    </section>
    <section>
      <h2>"The fifth loaf"</h2>
      <p class="prose">
        "Somebody suggests baking one together, and they go through it part by part. A way with a "
        "note to vouch for it beats any without. After that, it's a show of hands."
      </p>
      <FifthLoaf guests={@guests} breaks={edit @breaks}/>
    </section>
    if fresh_card(@guests, @breaks) is some(card) {
      <section id="fresh-card">
        <h2>"A card to take home"</h2>
        <p class="prose">
          "They write it out afresh. Press any line to see how it came down to them."
        </p>
        <FreshCard family={family} guests={@guests} card={card} pressed={edit @pressed}/>
      </section>
    }
    <section>
      <h2>"The verdict"</h2>
      <VerdictSection guests={@guests} fifth={fifth_recipe(@guests, @breaks)}/>
    </section>
  </article>
}

view PlaceSetting(guest: Turn) {
  <figure>
    <figcaption>
      <Portrait cook={guest.cook}/>
      <strong>{guest.cook.called}</strong>
      <span>"from {guest.cook.place}"</span>
    </figcaption>
    <LoafPicture recipe={guest.recipe()}/>
  </figure>
}
