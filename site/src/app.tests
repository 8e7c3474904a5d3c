import test_tabs { BrowserTab, css, open_tab, wait }
import ./page_helpers { current_wheel, gauges, lengths, odds_after, open_with, percents, wheel }

with test_tabs

test "README.md's example runs as shown" {
  tab = open_tab("/")
  expect percents(tab).ends_with(" 10.8%")
  tab.click("Paint snow")
  tab.point_at(wheel(:sun), -8.0, -40.0)
  tab.pointer_down()
  tab.point_at(wheel(:sun), 40.0, -1.0)
  tab.pointer_up()
  expect odds_after(tab, :sun) == "15 18 30 5 32"
  expect tab.texts(css(".forecast li"))[4] == "Snow 21.2% 21.0 times an hour · stays 0:36"

  tab.click("Listen")
  tab.click("Skip to drizzle")
  wait(10s)
  tab.click("Skip to sun")
  before = gauges(tab)[0]
  wait(2s)
  expect gauges(tab)[0] != before and tab.count(css(".drip")) > 0 and tab.is_visible("Mute")
  tab.click("Just the view")
  expect tab.count(css(".wheel-card")) == 0
}

test "the weather goes on while the wheels are put away" {
  tab = open_tab("/")
  tab.type("Climate", "Clockwork")
  tab.click("Just the view")
  expect tab.count(css(".wheel-card")) == 0
  wait(21s)
  tab.click("Back to the wheels")
  expect current_wheel(tab) == "After wind"
}

test "Just the view doesn't invite painting" {
  invitation = "Paint the odds of what follows what, and listen to the weather they make."
  tab = open_tab("/")
  tab.click("Just the view")
  expect not tab.is_visible(invitation) and tab.is_visible("The Forecaster’s Wheels")
  tab.click("Back to the wheels")
  expect tab.is_visible(invitation)
}

test "Undo and Redo wait until the wheels are back" {
  tab = open_tab("/")
  tab.type("Storm after sun", "0")
  for (keys, before, after) in [
    ("ctrl+z", "42 19 32 0 7", "40 18 30 5 7"),
    ("ctrl+shift+z", "40 18 30 5 7", "42 19 32 0 7"),
  ] {
    tab.click("Just the view")
    tab.press(keys)
    tab.click("Back to the wheels")
    expect odds_after(tab, :sun) == before
    tab.press(keys)
    expect odds_after(tab, :sun) == after
  }
}

test "no key changes the wheels or their history while they're put away" {
  set_time_limit(120s)
  tab = open_tab("/")
  tab.set_reduced_motion(true)
  tab.type("Storm after sun", "0")
  tab.type("Sun after wind", "84")
  tab.click("Undo")
  saved = tab.stored(:local, "wheels") else panic("the wheels have been changed")

  // On the button, Enter and Space would bring the wheels back.
  tab.click("Just the view")
  tab.focus("Volume")
  letters = "a b c d e f g h i j k l m n o p q r s t u v w x y z"
  for key in "{letters} up down left right home end escape enter space backspace delete".words() {
    for held in ["", "ctrl+", "ctrl+shift+"] {
      tab.press("{held}{key}")
      expect tab.stored(:local, "wheels") == saved
    }
  }

  tab.click("Back to the wheels")
  tab.click("Redo")
  expect odds_after(tab, :wind) == "84 3 5 5 3"
  for _ in 0..2 { tab.click("Undo") }
  expect tab.value("Climate") == "changeable"
}

test "no key changes a length while the wheels are put away" {
  tab = open_tab("/")
  tab.type("Length of sun", "6")
  tab.type("Length of wind", "9")
  tab.press("ctrl+z")
  tab.click("Just the view")
  for keys in ["ctrl+z", "ctrl+shift+z", "ctrl+shift+z", "right", "end"] { tab.press(keys) }
  tab.click("Back to the wheels")
  expect lengths(tab) == "6 1 1 1 1"
  tab.press("ctrl+shift+z")
  expect lengths(tab) == "6 9 1 1 1"
}

test "the page fits a phone and a tablet" {
  tab = open_tab("/")
  tab.type("Climate", "Two fates")
  for width in [340, 390, 768, 1200] {
    tab.resize(width, 800)
    expect not tab.overflows_horizontally(css("html, .wheel-card, .forecast li"))
  }
}

// Every card, stay and countdown is as wide as it can be.
fn open_with_longest_times() -> BrowserTab {
  tab = open_with("30_30_30_30_30-99.1.0.0.0-0.99.1.0.0-0.0.99.1.0-0.0.0.99.1-1.0.0.0.99")
  tab.type("One beat is", "5 minutes")
  tab.click("Skip to drizzle")
  tab
}

test "the longest times aren't cut off on a phone or a tablet" {
  tab = open_with_longest_times()
  for width in [340, 390, 768, 1200] {
    tab.resize(width, 800)
    expect not tab.overflows_horizontally(css("html, h1, .plaque, .wheel-card, .forecast li"))
  }
}

test "No way out is on the screen and by the spinner, in both views" {
  tab = open_tab("/")
  tab.type("Snow after snow", "100")
  tab.click("Skip to snow")
  if each(true, false) { tab.click("Just the view") }
  for (width, height) in [(340, 640), (390, 800), (844, 390), (1280, 810)] {
    tab.resize(width, height)
    top = tab.bounding_box(css("main")).y
    plaque = tab.bounding_box(css(".plaque"))
    label = tab.bounding_box(css(".spinner-stand .no-way-out"))
    expect 0.0 <= plaque.y - (label.y + label.height) < 10.0
    expect plaque.x <= label.x and label.x + label.width <= F64(width)
    expect label.y - top + label.height <= F64(height)
  }

  expect tab.bounding_box(css("main")).height <= 810.0
}

test "the scene, the cards and the forecast fit in 1280 by 810" {
  tab = if each(true, false) { open_tab("/") } else { open_with_longest_times() }
  tab.resize(1280, 810)
  expect tab.bounding_box(css("main")).height <= 810.0
  expect not tab.overflows_horizontally(css("html"))
}

test "after any fiddling, each wheel shows a total of a hundred" {
  set_time_limit(120s)
  tab = open_tab("/")
  tab.run_random_steps(60)
  tab.visit("/")
  for weather in Weather.all {
    sizes = tab.texts(css("#after-{weather.name} .slider b")).filter_map(text => text.to_int())
    expect sizes.sum() == 100
  }
}
