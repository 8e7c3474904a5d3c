import test_tabs { BrowserTab, css, open_blank_tab, wait }
import ../page_helpers { lengths, odds_after, spin_caption, wheel }

with test_tabs

fn open_on_phone() -> BrowserTab {
  tab = open_blank_tab()
  tab.add_touch_screen()
  tab.resize(390, 800)
  tab.set_reduced_motion(true)
  tab.visit(
    "/?wheels=9_2_15_1_6-50.25.1.24.0-20.15.25.25.15-35.10.30.20.5-25.15.45.15.0-30.15.10.0.45"
  )
  tab
}

fn page_top(tab: BrowserTab) -> F64 { tab.bounding_box(css("main")).y }

// A finger lands at a fraction of the slider's length, and moves by some pixels. Returns whether
// the page scrolled.
fn swipe(tab: BrowserTab, label: Str, place: F64, right: F64, down: F64) -> Bool {
  box = tab.bounding_box(label)
  (x, y) = (place * box.width, box.height / 2.0)
  tab.finger_down(label, x, y)
  top = page_top(tab)
  if right != 0.0 or down != 0.0 { tab.finger_move(label, x + right, y + down) }
  tab.finger_up()
  page_top(tab) != top
}

test "scrolling from a wedge's slider leaves its wheel alone" {
  tab = open_on_phone()
  for (right, down) in [(0.0, -200.0), (25.0, 200.0)] {
    always(
      () => odds_after(tab, :sun) == "50 25 1 24 0",
      () => { expect swipe(tab, "Storm after sun", 0.8, right, down) },
    )
  }

  tab.click("Undo")
  expect tab.value("Climate") == "changeable"
}

test "scrolling from a length or the volume changes neither, and starts no spin" {
  set_time_limit(120s)
  tab = open_on_phone()
  wait(30s)
  expect swipe(tab, "Volume", 0.99, 0.0, -100.0)
  expect swipe(tab, "Length of sun", 0.01, 0.0, -200.0)
  if each(true, false) {
    tab.reload()
  } else {
    wait(146_900ms)
    expect spin_caption(tab) == "Sun · spins in 0:01"
    wait(100ms)
    expect spin_caption(tab) == "Spinning…"
  }

  expect lengths(tab) == "9 2 15 1 6" and tab.value("Volume") == "70"
}

test "a finger that drags sideways or taps moves a slider, in one step for Undo" {
  tab = open_on_phone()
  expect not swipe(tab, "Storm after sun", 0.24, 110.0, 0.0)
  expect odds_after(tab, :sun) == "0 0 0 100 0"
  tab.click("Undo")
  expect odds_after(tab, :sun) == "50 25 1 24 0"
  expect not swipe(tab, "Length of sun", 0.99, 0.0, 0.0)
  expect lengths(tab) == "30 2 15 1 6"
  expect not swipe(tab, "Length of sun", 0.01, 0.0, 0.0)
  expect lengths(tab) == "1 2 15 1 6"
  tab.click("Undo")
  expect lengths(tab) == "30 2 15 1 6"
}

test "a finger on a wheel paints, and doesn't scroll" {
  tab = open_on_phone()
  tab.finger_down(wheel(:sun), 0.0, -50.0)
  top = page_top(tab)
  tab.finger_move(wheel(:sun), 50.0, 0.0)
  tab.finger_up()
  expect page_top(tab) == top and odds_after(tab, :sun) != "50 25 1 24 0"
}
