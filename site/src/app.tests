import test_tabs { css, open_tab, wait }
import ./reading { current_wheel, lengths, odds_after }

with test_tabs

test "the weather goes on while the wheels are put away" {
  tab = open_tab("/")
  tab.type("Climate", "Clockwork")
  tab.click("Just the view")
  expect tab.count(css(".wheel-card")) == 0
  wait(21s)
  tab.click("Back to the wheels")
  expect current_wheel(tab) == "After wind"
}

test "Undo and Redo wait until the wheels are back" {
  tab = open_tab("/")
  tab.type("Storm after sun", "0")
  for (keys, before, after) in [
    ("ctrl+z", "42 19 32 0 7", "40 18 30 5 7"),
    ("ctrl+shift+z", "40 18 30 5 7", "42 19 32 0 7"),
  ] {
    tab.click("Just the view")
    tab.press(keys)
    tab.click("Back to the wheels")
    expect odds_after(tab, :sun) == before
    tab.press(keys)
    expect odds_after(tab, :sun) == after
  }
}

test "no key changes the wheels or their history while they're put away" {
  set_time_limit(120s)
  tab = open_tab("/")
  tab.set_reduced_motion(true)
  tab.type("Storm after sun", "0")
  tab.type("Sun after wind", "84")
  tab.click("Undo")
  saved = tab.stored(:local, "wheels") else panic("the wheels have been changed")

  // On the button, Enter and Space would bring the wheels back.
  tab.click("Just the view")
  tab.focus("Volume")
  letters = "a b c d e f g h i j k l m n o p q r s t u v w x y z"
  for key in "{letters} up down left right home end escape enter space backspace delete".words() {
    for held in ["", "ctrl+", "ctrl+shift+"] {
      tab.press("{held}{key}")
      expect tab.stored(:local, "wheels") == saved
    }
  }

  tab.click("Back to the wheels")
  tab.click("Redo")
  expect odds_after(tab, :wind) == "84 3 5 5 3"
  for _ in 0..2 { tab.click("Undo") }
  expect tab.value("Climate") == "changeable"
}

test "no key changes a length while the wheels are put away" {
  tab = open_tab("/")
  tab.type("Length of sun", "6")
  tab.type("Length of wind", "9")
  tab.press("ctrl+z")
  tab.click("Just the view")
  for keys in ["ctrl+z", "ctrl+shift+z", "ctrl+shift+z", "right", "end"] { tab.press(keys) }
  tab.click("Back to the wheels")
  expect lengths(tab) == "6 1 1 1 1"
  tab.press("ctrl+shift+z")
  expect lengths(tab) == "6 9 1 1 1"
}

test "the page fits a phone and a tablet" {
  tab = open_tab("/")
  tab.type("Climate", "Two fates")
  for width in [340, 390, 768, 1200] {
    tab.resize(width, 800)
    expect not tab.overflows_horizontally(css("html, .wheel-card, .forecast li"))
  }
}

test "after any fiddling, each wheel shows a total of a hundred" {
  set_time_limit(120s)
  tab = open_tab("/")
  tab.run_random_steps(60)
  tab.visit("/")
  for weather in Weather.all {
    sizes = tab.texts(css("#after-{weather.name} .slider b")).filter_map(text => text.to_int())
    expect sizes.sum() == 100
  }
}
