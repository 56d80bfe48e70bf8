// Which screen is showing, and which others the player may visit.
import ./cooks { Cook }
import ./saving

// `first_loaf` is the opening as it's seen again later, with the loaf already dug up.
pub type Screen = opening | first_loaf | kitchen(Cook) | reunion

var visited: Screen? = none

// Where the story has got to.
pub live latest: Screen = match saving.family.next_cook() {
  some(:sigga) => :opening
  some(cook) => :kitchen(cook)
  none => :reunion
}

// Another tab can take back the turns that led to the screen that this one is visiting.
pub live screen = if @visited is some(wanted) and is_open(wanted) { wanted } else { @latest }

// Once a screen is showing it stays, so that another tab's turns don't carry off a half-made one.
task hold_screen {
  restart on @screen

  @visited = @screen
}

pub fn is_open(wanted: Screen) -> Bool {
  match wanted {
    :opening | :first_loaf => true
    :kitchen(cook) => saving.family.knowledge_of(cook) is not none
    :reunion => saving.family.next_cook() is none
  }
}

pub fn visit(wanted: Screen) {
  @visited = wanted
  Window.scroll_to("top")
}
