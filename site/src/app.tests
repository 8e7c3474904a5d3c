import test_tabs { css, open_tab, wait }
import ./reading { current_wheel, odds_after }

with test_tabs

test "the weather goes on while the wheels are put away" {
  tab = open_tab("/")
  tab.type("Climate", "Clockwork")
  tab.click("Just the view")
  expect tab.count(css(".wheel-card")) == 0
  wait(21s)
  tab.click("Back to the wheels")
  expect current_wheel(tab) == "After wind"
}

test "Undo and Redo wait until the wheels are back" {
  tab = open_tab("/")
  tab.type("Storm after sun", "0")
  for (keys, before, after) in [
    ("ctrl+z", "42 19 32 0 7", "40 18 30 5 7"),
    ("ctrl+shift+z", "40 18 30 5 7", "42 19 32 0 7"),
  ] {
    tab.click("Just the view")
    tab.press(keys)
    tab.click("Back to the wheels")
    expect odds_after(tab, :sun) == before
    tab.press(keys)
    expect odds_after(tab, :sun) == after
  }
}

test "the page fits a phone and a tablet" {
  tab = open_tab("/")
  tab.type("Climate", "Two fates")
  for width in [340, 390, 768, 1200] {
    tab.resize(width, 800)
    expect not tab.overflows_horizontally(css("html, .wheel-card, .forecast li"))
  }
}

test "after any fiddling, each wheel shows a total of a hundred" {
  set_time_limit(120s)
  tab = open_tab("/")
  tab.run_random_steps(60)
  tab.visit("/")
  for weather in Weather.all {
    sizes = tab.texts(css("#after-{weather.name} .slider b")).filter_map(text => text.to_int())
    expect sizes.sum() == 100
  }
}
