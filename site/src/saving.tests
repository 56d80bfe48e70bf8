// What's saved and what's said when the browser has no room.
import test_tabs { BrowserTab, css }
import ./playing { click_each, finish_turn, heading, open_with }
import ./reunion/games { first_game }

with test_tabs

const not_saved = "Your changes couldn't be saved on this device."

fn times_said(tab: BrowserTab, notice: Str) -> Int {
  tab.screen().split_text(notice).list().size - 1
}

// A tab in the first game, where Helga's turn couldn't be saved and the notice was dismissed.
fn open_with_helga_unsaved() -> BrowserTab {
  tab = open_with(first_game()[..1])
  tab.set_storage_full(true)
  finish_turn(tab, first_game()[1])
  expect times_said(tab, not_saved) == 1
  tab.click("Dismiss")
  expect times_said(tab, not_saved) == 0
  tab
}

test "each turn that can't be saved brings the notice back, until a save works" {
  tab = open_with_helga_unsaved()
  for decision in first_game()[2..4] {
    finish_turn(tab, decision)
    expect times_said(tab, not_saved) == 1
  }

  tab.set_storage_full(false)
  finish_turn(tab, first_game()[4])
  expect times_said(tab, not_saved) == 0
  tab.reload()
  expect heading(tab) == "David, Tucson, 1995"
}

test "starting over brings the notice back too, if that can't be saved" {
  tab = open_with_helga_unsaved()
  click_each(tab, ["Start over", "Forget them"])
  expect times_said(tab, not_saved) == 1
}
