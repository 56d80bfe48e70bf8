import test_tabs { css, open_tab }
import ./helpers { sample_game }
import ./playing { click_each, heading, open_with, save_elsewhere }

with test_tabs

test "a yes doesn't cover a turn that another tab takes while the question is up" {
  tab = open_with(sample_game()[..4])
  click_each(tab, ["Helga, 1946", "A pan of steam", "Hand it down"])
  expect tab.is_visible("Carol will have to bake again.")

  other = open_tab("/")
  click_each(other, ["David, 1995", "A coffee can", "Vessel: the change", "Hand it down"])
  tab.click("Change it")
  expect other.count(css(".tiny-slice")) == 6
  expect tab.is_visible("Carol and David will have to bake again.")
  tab.click("Change it")
  expect other.count(css(".tiny-slice")) == 4 and heading(tab) == "Carol, Duluth, 1972"
}

test "a tab that slept through the rest of the game asks before it takes any of that back" {
  tab = open_with(sample_game()[..1])
  save_elsewhere(tab, sample_game(), is_heard: false)
  click_each(tab, ["Rye meal", "A pan of steam", "Heat: the change", "Hand it down"])
  expect tab.is_visible("Carol, David, Kristin, Mateo and Wren will have to bake again.")
  tab.click("Cancel")
  tab.reload()
  expect heading(tab) == "The reunion"
}
