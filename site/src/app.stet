import widgets/dialog
import widgets/toasts
import ./family
import ./family_tree { FamilyTree }
import ./game
import ./kitchen { Kitchen }
import ./opening { Opening }
import ./pictures/loaf_picture { LoafPaints }
import ./reunion/reunion { Reunion }
import ./saving { SavingNotices }
import ./screens

// No handler takes back a turn without the player's leave.
claim before saving.forget_all() { dialog.confirm returned true }

claim before saving.keep(turn, agreed) {
  agreed.is_empty() or game.may_unsettle(cook: turn.cook, heirs: agreed) returned true
}

claim before family.record(_, turn, agreed) {
  agreed.is_empty() or game.may_unsettle(cook: turn.cook, heirs: agreed) returned true
}

claim never uses Storage.set except [saving.keep, saving.forget_all]

view Page() {
  <div class="app light" id="top">
    <LoafPaints/>
    <dialog.ConfirmDialog/>
    <toasts.ToastList/>
    <SavingNotices/>
    if screens.screen is :opening | :first_loaf {
      <main><Opening/></main>
    } else {
      <div class="chapter"><main><Chapter/></main><FamilyTree/></div>
    }
  </div>
}

view Chapter() {
  if screens.screen is :kitchen(cook) and saving.family.knowledge_of(cook) is some(knew) {
    // The key starts the draft afresh if another tab changes what this cook inherits.
    <Kitchen key={(cook, copy knew)} cook={cook} knew={knew}/>
  } else {
    <Reunion family={saving.family}/>
  }
}
