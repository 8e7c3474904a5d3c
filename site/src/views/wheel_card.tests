import test_tabs { css, open_tab }
import ../page_helpers { begin_sweep, lengths, odds_after, open_with, set_lengths }

with test_tabs

test "a slider resizes one wedge of one wheel, and the rest make room" {
  tab = open_tab("/")
  expect odds_after(tab, :sun) == "40 18 30 5 7"
  tab.type("Sun after wind", "84")
  expect odds_after(tab, :wind) == "84 3 5 5 3"
  expect odds_after(tab, :sun) == "40 18 30 5 7"
  expect tab.value("Storm after wind") == "5"
}

test "each wedge is drawn at its size, and a wedge of zero isn't drawn" {
  tab = open_tab("/")
  tab.type("Snow after sun", "100")
  tab.type("Wind after sun", "50")
  expect tab.count(css("#after-sun .wedge")) == 2 and tab.count(css("#after-sun .peg")) == 2
  expect tab.count(css("#after-sun [transform='rotate(180)'] > .peg")) == 1
  expect tab.attribute(css("#after-sun [data-weather=wind] > .wedge"), "d")
    == "M0 0 L0 -50 A50 50 0 0 1 50 0 A50 50 0 0 1 0 50 Z"
  expect tab.attribute(css("#after-sun [data-weather=snow] > .wedge"), "d")
    == "M0 0 L0 50 A50 50 0 0 1 -50 0 A50 50 0 0 1 0 -50 Z"
}

test "the wheels outlast a reload, and saved wheels that don't add up are ignored" {
  tab = open_tab("/")
  tab.type("Sun after wind", "84")
  tab.reload()
  expect odds_after(tab, :wind) == "84 3 5 5 3"
  tab.store(:local, "wheels", "\"{"20.20.20.20.20-".repeat(4)}1.1.1.1.1\"")
  expect odds_after(tab, :wind) == "20 15 25 25 15"
}

test "each card shows its length, and the time that it comes to at this beat" {
  tab = open_tab("/")
  expect lengths(tab) == "1 1 1 1 1" and tab.value("One beat is") == "gentle"
  set_lengths(tab, "30 2 12 1 11")
  expect tab.texts(css(".length span"))
    == ["Lasts 30 beats", "Lasts 2 beats", "Lasts 12 beats", "Lasts 1 beat", "Lasts 11 beats"]
  expect tab.texts(css(".length b")) == ["10:00", "0:40", "4:00", "0:20", "3:40"]
  tab.type("One beat is", "5 minutes")
  expect tab.texts(css(".length b")) == ["2:30:00", "10:00", "1:00:00", "5:00", "55:00"]
}

test "the keys set a length from 1 to 30" {
  tab = open_tab("/")
  for (key, length) in [("left", 1), ("right", 2), ("end", 30), ("right", 30), ("left", 29)] {
    tab.press_in("Length of wind", key)
    expect lengths(tab) == "1 {length} 1 1 1"
  }
}

test "a length leaves the wedges as they are, and a slide or a stroke leaves the lengths" {
  tab = open_tab("/")
  set_lengths(tab, "6 5 4 3 2")
  expect odds_after(tab, :sun) == "40 18 30 5 7"
  tab.type("Sun after wind", "84")
  begin_sweep(tab, :sun)
  expect lengths(tab) == "6 5 4 3 2"
  tab.pointer_up()
  tab.reload()
  expect lengths(tab) == "6 5 4 3 2" and odds_after(tab, :sun) == "15 18 30 5 32"
}

test "a saved climate with a bad length is ignored, wheels and all" {
  (saved, shown, climate) = each(
    ("6_1_1_1_1", "6 1 1 1 1", "own"),
    ("6_1_1_1_31", "1 1 1 1 1", "changeable"),
    ("6_1_1_1", "1 1 1 1 1", "changeable"),
  )
  tab = open_with("{saved}-{["20.20.20.20.20"; 5].join("-")}")
  expect lengths(tab) == shown and tab.value("Climate") == climate
}
