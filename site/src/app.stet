import widgets/dialog
import widgets/toasts
import ./family
import ./family_tree { FamilyTree }
import ./game
import ./kitchen { Kitchen }
import ./opening { Opening }
import ./pictures/loaf_picture { LoafPaints }
import ./reunion/reunion { Reunion }

// No handler takes back a turn without the player's leave.
claim before game.forget_all() { dialog.confirm returned true }

claim before game.keep(turn, agreed) {
  agreed.is_empty() or game.may_unsettle(cook: turn.cook, heirs: agreed) returned true
}

claim before family.record(_, turn, agreed) {
  agreed.is_empty() or game.may_unsettle(cook: turn.cook, heirs: agreed) returned true
}

claim never uses Storage.set except [game.keep, game.forget_all]

view Page() {
  <div class="app light" id="top">
    <LoafPaints/>
    <dialog.ConfirmDialog/>
    <toasts.ToastList/>
    if game.screen is :opening | :first_loaf {
      <main><Opening/></main>
    } else {
      <div class="chapter"><main><Chapter/></main><FamilyTree/></div>
    }
    if game.says_not_saved { <NotSaved/> }
  </div>
}

view NotSaved() {
  <div class="not-saved" role="alert">
    <span>"Your changes couldn't be saved on this device."</span>
    <button class="link" on.click={game.dismiss_not_saved()}>"Dismiss"</button>
  </div>
}

view Chapter() {
  if game.screen is :kitchen(cook) and game.family.knowledge_of(cook) is some(knew) {
    // The key starts the draft afresh if another tab changes what this cook inherits.
    <Kitchen key={(cook, copy knew)} cook={cook} knew={knew}/>
  } else {
    <Reunion family={game.family}/>
  }
}
