// Where a slide of a wedge or a length begins and ends, and that it's one step for Undo.
import test_tabs { open_tab }
import ../page_helpers { drag_slider, lengths, odds_after }

with test_tabs

test "sliding to the end and back keeps the other wedges" {
  tab = open_tab("/")
  tab.type("Sun after sun", "100")
  expect odds_after(tab, :sun) == "100 0 0 0 0"
  tab.type("Sun after sun", "40")
  expect odds_after(tab, :sun) == "40 18 30 5 7"
}

test "a second drag of a slider starts from the wheel on show, and is undone by itself" {
  tab = open_tab("/")
  drag_slider(tab, "Sun after sun", [0.4, 0.99])
  expect odds_after(tab, :sun) == "100 0 0 0 0"
  drag_slider(tab, "Sun after sun", [0.95, 0.01])
  after_second = odds_after(tab, :sun)
  tab.click("Undo")
  expect (after_second, odds_after(tab, :sun)) == ("0 25 25 25 25", "100 0 0 0 0")
}

test "a drag to the end and back keeps the other wedges, and may end off the slider" {
  tab = open_tab("/")
  drag_slider(tab, "Sun after sun", [0.4, 0.99, -0.3])
  expect odds_after(tab, :sun) == "0 30 50 8 12"
  drag_slider(tab, "Sun after sun", [0.99])
  tab.click("Undo")
  expect odds_after(tab, :sun) == "0 30 50 8 12"
}

test "lifting a finger ends a slide too" {
  tab = open_tab("/")
  width = tab.bounding_box("Sun after sun").width
  for (from, to) in [(0.4, 0.99), (0.95, 0.01)] {
    tab.finger_down("Sun after sun", from * width, 12.0)
    tab.finger_move("Sun after sun", to * width, 12.0)
    tab.finger_up()
  }

  expect odds_after(tab, :sun) == "0 25 25 25 25"
}

test "each slide of a length is one step for Undo, by pointer or by keys" {
  tab = open_tab("/")
  drag_slider(tab, "Length of sun", [0.3, 0.6, 0.99])
  drag_slider(tab, "Length of sun", [0.9, 0.5, -0.1])
  for _ in 0..3 { tab.press_in("Length of sun", "right") }
  tab.press("tab")
  for _ in 0..2 { tab.press_in("Length of sun", "right") }
  tab.type("Sun after sun", "100")
  for _ in 0..2 { tab.press_in("Length of wind", "right") }
  expect lengths(tab) == "6 3 1 1 1"

  tab.press("ctrl+z")
  expect lengths(tab) == "6 1 1 1 1" and odds_after(tab, :sun) == "100 0 0 0 0"
  for sun in [6, 4, 1, 30, 1] {
    tab.press("ctrl+z")
    expect lengths(tab) == "{sun} 1 1 1 1" and odds_after(tab, :sun) == "40 18 30 5 7"
  }

  expect tab.is_disabled("Undo")
  tab.click("Redo")
  expect lengths(tab) == "30 1 1 1 1"
}

test "a length that's changed again after Undo makes a new step" {
  tab = open_tab("/")
  tab.type("Length of sun", "6")
  tab.press("ctrl+z")
  tab.type("Length of sun", "9")
  expect tab.is_disabled("Redo")
  tab.press("ctrl+z")
  expect lengths(tab) == "1 1 1 1 1"
}
