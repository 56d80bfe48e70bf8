import random
import test_tabs { BrowserTab, css, wait }
import ../games { first_game }
import ../playing { open_with }

with test_tabs

fn line_of(card: Str, number: Int) -> Text {
  css("{card} .recipe-card li:nth-child({number}) button")
}

fn sentence_of(card: Str) -> Text { css("{card} .trace h3") }

fn scrolled(tab: BrowserTab) -> F64 { -tab.bounding_box(css("#top")).y }

fn is_on_screen(tab: BrowserTab, target: Str, height: F64) -> Bool {
  box = tab.bounding_box(target)
  0.0 <= box.y and box.y + box.height <= height
}

// Scrolls until the target's middle is this far down the screen, or the page ends.
fn put(tab: BrowserTab, target: Str, middle: F64) {
  tab.hover(target)
  box = tab.bounding_box(target)
  tab.scroll_by(target, 0.0, box.y + box.height / 2.0 - middle)
  wait(1s)
}

// A click would first scroll its target into view.
fn press_where_it_is(tab: BrowserTab, line: Str) {
  tab.point_at(line, 40.0, tab.bounding_box(line).height / 2.0)
  tab.pointer_down()
  tab.pointer_up()
  wait(1s)
}

test "on a phone, pressing a line at the foot of the screen shows who wrote it" {
  set_time_limit(120s)
  (card, wrote) = each(("#final-cards", "wrote"), ("#fresh-card", "first wrote"))
  tab = open_with(first_game())
  tab.resize(390, 740)
  tab.click("Three hours")
  put(tab, line_of(card, 1), 720.0)
  press_where_it_is(tab, line_of(card, 1))
  expect tab.texts(sentence_of(card)) == ["Guðrún {wrote} this in Laugarvatn, in 1894."]
  expect is_on_screen(tab, sentence_of(card), 740.0)
  expect is_on_screen(tab, line_of(card, 1), 740.0) and tab.is_focused(line_of(card, 1))

  before = scrolled(tab)
  press_where_it_is(tab, line_of(card, 2))
  expect scrolled(tab) == before and tab.is_focused(line_of(card, 2))
}

test "in a wide window with a whole card on the screen, no press moves the page" {
  set_time_limit(120s)
  card = each("#final-cards", "#fresh-card")
  tab = open_with(first_game())
  tab.click("Three hours")

  // The salt has the fresh card's longest trace, so the page is at its longest here.
  tab.click(line_of(card, 4))
  put(tab, css("{card} .recipe-card"), 260.0)
  expect is_on_screen(tab, css("{card} .recipe-card"), 800.0)
  before = scrolled(tab)
  for number in 1..=8 {
    press_where_it_is(tab, line_of(card, number))
    expect tab.is_focused(line_of(card, number)) and scrolled(tab) == before
  }
}

test "arriving, switching cards and breaking a tie don't move the page to a trace" {
  set_time_limit(120s)
  tab = open_with(first_game())
  tab.resize(390, 740)
  wait(1s)
  expect scrolled(tab) == 0.0

  // It makes no difference that lines have been pressed.
  tab.click("Twelve hours")
  for card in ["#final-cards", "#fresh-card"] { tab.click(line_of(card, 8)) }
  for control in ["Wren's", "Three hours"] {
    target = if control == "Wren's" { css("[role=tab]", showing: control) } else { control }
    put(tab, target, 700.0)
    before = tab.bounding_box(target).y
    tab.click(target)
    wait(1s)
    expect tab.bounding_box(target).y == before
  }
}

test "wherever the page is, a press shows the sentence, and only moves the page if it has to" {
  set_time_limit(120s)
  (width, height) = each((320, 568), (390, 740), (740, 320), (900, 320), (1280, 800))
  (card, screen) = (each("#final-cards", "#fresh-card"), F64(height))
  var rng = random.new(width)
  tab = open_with(first_game())
  tab.resize(width, height)

  // Once there's a verdict, the page scrolls smoothly.
  tab.click("Three hours")
  if rng.below(2) == 0 { tab.click("All of them") }

  // With the keyboard, a line can be pressed even when it's off the screen.
  for _ in 0..12 {
    line = line_of(card, 1 + rng.below(8))
    tab.focus(line)
    put(tab, line, F64(rng.below(height + 200) - 100))
    before = scrolled(tab)
    tab.press("enter")
    wait(1s)

    (pressed, said) = (tab.bounding_box(line), tab.bounding_box(sentence_of(card)))
    moved = scrolled(tab) - before
    expect is_on_screen(tab, sentence_of(card), screen) and tab.is_focused(line)
    if 0.0 <= said.y + moved and said.y + moved + said.height <= screen {
      expect moved == 0.0
    } else {
      both = max(pressed.y + pressed.height, said.y + said.height) - min(pressed.y, said.y)
      expect both.ceil() >= screen or is_on_screen(tab, line, screen)
    }
  }
}
