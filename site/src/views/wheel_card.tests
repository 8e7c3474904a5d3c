import test_tabs { css, open_tab }
import ../page_helpers { begin_sweep, lengths, odds_after, open_with, set_lengths, wheel }

with test_tabs

test "a slider resizes one wedge of one wheel, and the rest make room" {
  tab = open_tab("/")
  expect odds_after(tab, :sun) == "40 18 30 5 7"
  tab.type("Sun after wind", "84")
  expect odds_after(tab, :wind) == "84 3 5 5 3"
  expect odds_after(tab, :sun) == "40 18 30 5 7"
  expect tab.value("Storm after wind") == "5"
}

test "sliding to the end and back keeps the other wedges" {
  tab = open_tab("/")
  tab.type("Sun after sun", "100")
  expect odds_after(tab, :sun) == "100 0 0 0 0"
  tab.type("Sun after sun", "40")
  expect odds_after(tab, :sun) == "40 18 30 5 7"
}

test "each wedge is drawn at its size, and a wedge of zero isn't drawn" {
  tab = open_tab("/")
  tab.type("Snow after sun", "100")
  tab.type("Wind after sun", "50")
  expect tab.count(css("#after-sun .wedge")) == 2 and tab.count(css("#after-sun .peg")) == 2
  expect tab.count(css("#after-sun [transform='rotate(180)'] > .peg")) == 1
  expect tab.attribute(css("#after-sun [data-weather=wind] > .wedge"), "d")
    == "M0 0 L0 -50 A50 50 0 0 1 50 0 A50 50 0 0 1 0 50 Z"
  expect tab.attribute(css("#after-sun [data-weather=snow] > .wedge"), "d")
    == "M0 0 L0 50 A50 50 0 0 1 -50 0 A50 50 0 0 1 0 -50 Z"
}

test "the wheels outlast a reload, and saved wheels that don't add up are ignored" {
  tab = open_tab("/")
  tab.type("Sun after wind", "84")
  tab.reload()
  expect odds_after(tab, :wind) == "84 3 5 5 3"
  tab.store(:local, "wheels", "\"{"20.20.20.20.20-".repeat(4)}1.1.1.1.1\"")
  expect odds_after(tab, :wind) == "20 15 25 25 15"
}

test "dragging a peg resizes its wedges as it goes, and is saved when it ends" {
  tab = open_tab("/")
  begin_sweep(tab, :sun)
  expect odds_after(tab, :sun) == "15 18 30 5 32"
  tab.pointer_up()
  tab.point_at(wheel(:sun), 0.0, 50.0)
  expect odds_after(tab, :sun) == "15 18 30 5 32"
  tab.reload()
  expect odds_after(tab, :sun) == "15 18 30 5 32"
}

test "a brush paints a weather onto a wheel that had none of it" {
  tab = open_tab("/")
  tab.click("Paint snow")
  tab.point_at(wheel(:storm), 1.0, -40.0)
  tab.pointer_down()
  tab.point_at(wheel(:storm), 40.0, -1.0)
  tab.pointer_up()
  expect odds_after(tab, :storm) == "0 15 45 15 25"
}

test "Escape takes a stroke back" {
  tab = open_tab("/")
  begin_sweep(tab, :sun)
  tab.press("escape")
  tab.pointer_up()
  expect odds_after(tab, :sun) == "40 18 30 5 7"
}

test "putting the wheels away takes a stroke back" {
  tab = open_tab("/")
  begin_sweep(tab, :sun)
  tab.press_in("Just the view", "enter")
  tab.pointer_up()
  tab.click("Back to the wheels")
  expect odds_after(tab, :sun) == "40 18 30 5 7"
}

test "a second finger is ignored, and an interrupted touch changes nothing" {
  tab = open_tab("/")
  tab.finger_down(wheel(:sun), 0.0, -50.0)
  tab.finger_move(wheel(:sun), 50.0, 0.0)
  tab.finger_down(wheel(:wind), 0.0, -50.0, finger: 2)
  tab.finger_move(wheel(:wind), -50.0, 0.0, finger: 2)
  tab.finger_up(finger: 2)
  expect odds_after(tab, :sun) == "15 18 30 5 32" and odds_after(tab, :wind) == "20 15 25 25 15"
  tab.cancel_touch()
  expect odds_after(tab, :sun) == "40 18 30 5 7"
}

// Hiding a tab takes the focus from its window.
test "leaving the window takes a stroke back, each time" {
  tab = open_tab("/")
  for _ in 0..2 {
    begin_sweep(tab, :sun)
    expect odds_after(tab, :sun) == "15 18 30 5 32"
    tab.hide()
    tab.show()
    expect odds_after(tab, :sun) == "40 18 30 5 7"
    tab.point_at(wheel(:sun), 0.0, 50.0)
    tab.pointer_up()
    expect odds_after(tab, :sun) == "40 18 30 5 7" and tab.is_disabled("Undo")
  }
}

test "each card shows its length, and the time that it comes to at this beat" {
  tab = open_tab("/")
  expect lengths(tab) == "1 1 1 1 1" and tab.value("One beat is") == "gentle"
  set_lengths(tab, "30 2 12 1 11")
  expect tab.texts(css(".length span"))
    == ["Lasts 30 beats", "Lasts 2 beats", "Lasts 12 beats", "Lasts 1 beat", "Lasts 11 beats"]
  expect tab.texts(css(".length b")) == ["10:00", "0:40", "4:00", "0:20", "3:40"]
  tab.type("One beat is", "5 minutes")
  expect tab.texts(css(".length b")) == ["2:30:00", "10:00", "1:00:00", "5:00", "55:00"]
}

test "the keys set a length from 1 to 30" {
  tab = open_tab("/")
  for (key, length) in [("left", 1), ("right", 2), ("end", 30), ("right", 30), ("left", 29)] {
    tab.press_in("Length of wind", key)
    expect lengths(tab) == "1 {length} 1 1 1"
  }
}

test "a length leaves the wedges as they are, and a slide or a stroke leaves the lengths" {
  tab = open_tab("/")
  set_lengths(tab, "6 5 4 3 2")
  expect odds_after(tab, :sun) == "40 18 30 5 7"
  tab.type("Sun after wind", "84")
  begin_sweep(tab, :sun)
  expect lengths(tab) == "6 5 4 3 2"
  tab.pointer_up()
  tab.reload()
  expect lengths(tab) == "6 5 4 3 2" and odds_after(tab, :sun) == "15 18 30 5 32"
}

test "a saved climate with a bad length is ignored, wheels and all" {
  (saved, shown, climate) = each(
    ("6_1_1_1_1", "6 1 1 1 1", "own"),
    ("6_1_1_1_31", "1 1 1 1 1", "changeable"),
    ("6_1_1_1", "1 1 1 1 1", "changeable"),
  )
  tab = open_with("{saved}-{["20.20.20.20.20"; 5].join("-")}")
  expect lengths(tab) == shown and tab.value("Climate") == climate
}
