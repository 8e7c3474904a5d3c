// Strokes round a wheel: what they paint, what takes them back, and what can't disturb them.
import test_tabs { css, open_tab }
import ../page_helpers { begin_sweep, odds_after, wheel }

with test_tabs

test "dragging a peg resizes its wedges as it goes, and is saved when it ends" {
  tab = open_tab("/")
  begin_sweep(tab, :sun)
  expect odds_after(tab, :sun) == "15 18 30 5 32"
  tab.pointer_up()
  tab.point_at(wheel(:sun), 0.0, 50.0)
  expect odds_after(tab, :sun) == "15 18 30 5 32"
  tab.reload()
  expect odds_after(tab, :sun) == "15 18 30 5 32"
}

test "a brush paints a weather onto a wheel that had none of it" {
  tab = open_tab("/")
  tab.click("Paint snow")
  tab.point_at(wheel(:storm), 1.0, -40.0)
  tab.pointer_down()
  tab.point_at(wheel(:storm), 40.0, -1.0)
  tab.pointer_up()
  expect odds_after(tab, :storm) == "0 15 45 15 25"
}

test "Escape takes a stroke back" {
  tab = open_tab("/")
  begin_sweep(tab, :sun)
  tab.press("escape")
  tab.pointer_up()
  expect odds_after(tab, :sun) == "40 18 30 5 7"
}

test "Undo in the middle of a stroke takes back just the stroke" {
  tab = open_tab("/")
  tab.type("Sun after wind", "84")
  begin_sweep(tab, :sun)
  tab.press("ctrl+z")
  tab.pointer_up()
  expect odds_after(tab, :sun) == "40 18 30 5 7" and odds_after(tab, :wind) == "84 3 5 5 3"
}

test "putting the wheels away takes a stroke back" {
  tab = open_tab("/")
  begin_sweep(tab, :sun)
  tab.press_in("Just the view", "enter")
  tab.pointer_up()
  tab.click("Back to the wheels")
  expect odds_after(tab, :sun) == "40 18 30 5 7"
}

// Hiding a tab takes the focus from its window.
test "leaving the window takes a stroke back, each time" {
  tab = open_tab("/")
  for _ in 0..2 {
    begin_sweep(tab, :sun)
    expect odds_after(tab, :sun) == "15 18 30 5 32"
    tab.hide()
    tab.show()
    expect odds_after(tab, :sun) == "40 18 30 5 7"
    tab.point_at(wheel(:sun), 0.0, 50.0)
    tab.pointer_up()
    expect odds_after(tab, :sun) == "40 18 30 5 7" and tab.is_disabled("Undo")
  }
}

test "a second finger is ignored, and an interrupted touch changes nothing" {
  tab = open_tab("/")
  tab.finger_down(wheel(:sun), 0.0, -50.0)
  tab.finger_move(wheel(:sun), 50.0, 0.0)
  tab.finger_down(wheel(:wind), 0.0, -50.0, finger: 2)
  tab.finger_move(wheel(:wind), -50.0, 0.0, finger: 2)
  tab.finger_up(finger: 2)
  expect odds_after(tab, :sun) == "15 18 30 5 32" and odds_after(tab, :wind) == "20 15 25 25 15"
  tab.cancel_touch()
  expect odds_after(tab, :sun) == "40 18 30 5 7"
}

// A browser cancels a touch that it takes for a scroll, or for a resting palm.
test "a stroke outlasts another touch that's canceled" {
  tab = open_tab("/")
  begin_sweep(tab, :sun)
  tab.finger_down(wheel(:wind), 0.0, -50.0)
  tab.cancel_touch()
  tab.pointer_up()
  expect odds_after(tab, :sun) == "15 18 30 5 32"
}

test "nothing that another pointer does changes a stroke" {
  set_time_limit(120s)
  tab = open_tab("/")
  begin_sweep(tab, :sun)
  for target in [wheel(:sun), wheel(:wind), css(".forecast h2")] {
    for is_canceled in [false, true] {
      always(
        () => odds_after(tab, :sun) == "15 18 30 5 32" and tab.is_disabled("Undo"),
        () => {
          tab.finger_down(target, 40.0, 10.0)
          tab.finger_move(target, 30.0, 20.0)
          if is_canceled { tab.cancel_touch() } else { tab.finger_up() }
        },
      )
    }
  }

  tab.pointer_up()
  tab.reload()
  expect odds_after(tab, :sun) == "15 18 30 5 32" and odds_after(tab, :wind) == "20 15 25 25 15"
}

// Only a script can drag with the right button, so test/mouse.mjs does that.
test "a press on the hub begins no stroke, wherever it goes next" {
  tab = open_tab("/")
  tab.click("Paint snow")
  tab.point_at(wheel(:sun), 0.0, 0.0)
  tab.pointer_down()
  tab.point_at(wheel(:sun), 0.0, -50.0)
  tab.point_at(wheel(:sun), 50.0, 0.0)
  tab.pointer_up()
  expect odds_after(tab, :sun) == "40 18 30 5 7" and tab.is_disabled("Undo")
}
