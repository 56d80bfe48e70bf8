import widgets/dialog
import widgets/toasts
import ./family
import ./family_tree { FamilyTree }
import ./game
import ./kitchen { Kitchen }
import ./opening { Opening }
import ./pictures/loaf_picture { LoafPaints }
import ./reunion/reunion { Reunion }
import ./screens

// No handler takes back a turn without the player's leave.
claim before game.forget_all() { dialog.confirm returned true }

claim before game.keep(turn, agreed) {
  agreed.is_empty() or game.may_unsettle(cook: turn.cook, heirs: agreed) returned true
}

claim before family.record(_, turn, agreed) {
  agreed.is_empty() or game.may_unsettle(cook: turn.cook, heirs: agreed) returned true
}

claim never uses Storage.set except [game.keep, game.forget_all]

view Page() {
  <div class="app light" id="top">
    <LoafPaints/>
    <dialog.ConfirmDialog/>
    <toasts.ToastList/>
    <SavingNotices/>
    if screens.screen is :opening | :first_loaf {
      <main><Opening/></main>
    } else {
      <div class="chapter"><main><Chapter/></main><FamilyTree/></div>
    }
  </div>
}

// These don't go by themselves, since the player may be away in another tab.
view SavingNotices() {
  <div class="saving-notices">
    if game.says_not_saved {
      <Notice on.dismiss={game.dismiss_not_saved()}>
        "Your changes couldn't be saved on this device."
      </Notice>
    }
    if game.says_not_kept {
      <Notice on.dismiss={game.dismiss_not_kept()}>
        "Another tab saved first, so the turns that couldn't be saved here weren't kept."
      </Notice>
    }
  </div>
}

view Notice(children: view(), on.dismiss) {
  <div class="notice" role="alert">
    <span>children()</span><button class="link" on.click={on.dismiss()}>"Dismiss"</button>
  </div>
}

view Chapter() {
  if screens.screen is :kitchen(cook) and game.family.knowledge_of(cook) is some(knew) {
    // The key starts the draft afresh if another tab changes what this cook inherits.
    <Kitchen key={(cook, copy knew)} cook={cook} knew={knew}/>
  } else {
    <Reunion family={game.family}/>
  }
}
