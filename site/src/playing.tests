// Steps that the page tests share.
import json
import test_tabs { BrowserTab, css, open_blank_tab, wait }
import ./family { Decision }
import ./recipe { Part }
import ./words { capitalized }

// Saves these decisions as another tab would. A tab that's frozen doesn't hear of that.
pub fn save_elsewhere(tab: BrowserTab, decisions: List<Decision>, is_heard: Bool = true) {
  tab.store(:local, "family", "\{\"decisions\":{json.encode(decisions)}}", is_heard)
}

// Opens the page in a browser where these decisions were saved.
pub fn open_with(decisions: List<Decision>) -> BrowserTab {
  tab = open_blank_tab()
  save_elsewhere(tab, decisions)
  tab.visit("/")
  tab
}

pub fn click_each(tab: BrowserTab, labels: [Str]) {
  for label in labels { tab.click(label) }
}

// Bakes the first loaf, and goes on to Sigga's kitchen.
pub fn leave_opening(tab: BrowserTab) {
  tab.click("Bury the pot")
  wait(4s)
  tab.click("Hand the card to Sigga")
}

// Answers each question in a kitchen with its last option.
pub fn choose_last_options(tab: BrowserTab) {
  for group in ["flour", "sweet", "leaven", "extra", "liquid", "vessel", "heat", "time"] {
    option = css(".option:last-child [name=part-{group}]")
    if tab.count(option) == 1 { tab.click(option) }
  }

  writing = css(".option:last-child [name=writing]")
  if tab.count(writing) == 1 { tab.click(writing) }
}

pub fn heading(tab: BrowserTab) -> Text { tab.texts(css("main h1")).join(" ") }

// Takes this turn in the kitchen that's showing, and says yes if that takes back any others.
pub fn finish_turn(tab: BrowserTab, decision: Decision) {
  for part in Part.all {
    label = capitalized(decision.recipe.get(part).label)
    option = css("[name=part-{part.name}][aria-label=\"{label}\"]")
    if tab.count(option) == 1 { tab.click(option) }
  }

  match decision.writing {
    :change(part) => tab.click("{part.title}: the change")
    :reason(part) => tab.click("{part.title}: the reason")
    :nothing => {}
  }

  tab.click(css("footer button"))
  if tab.is_visible("Change it") { tab.click("Change it") }
}
