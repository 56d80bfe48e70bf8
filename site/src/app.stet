import widgets/dialog
import ./family_tree { FamilyTree }
import ./game
import ./kitchen { Kitchen }
import ./opening { Opening }
import ./pictures/loaf_picture { LoafPaints }
import ./reunion/reunion { Reunion }

view Page() {
  <div class="app light" id="top">
    <LoafPaints/>
    <dialog.ConfirmDialog/>
    if game.screen == :opening {
      <main><Opening/></main>
    } else {
      <div class="chapter"><main><Chapter/></main><FamilyTree/></div>
    }
  </div>
}

view Chapter() {
  if game.screen is :kitchen(cook) and game.family.knowledge_of(cook) is some(knew) {
    // The key starts the draft afresh if another tab changes what this cook inherits.
    <Kitchen key={(cook, copy knew)} cook={cook} knew={knew}/>
  } else {
    <Reunion family={game.family}/>
  }
}
