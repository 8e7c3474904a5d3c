import random
import test_tabs { BrowserTab, css, open_tab }
import ../page_helpers { begin_sweep, lengths, odds_after, wheel }

with test_tabs

// The places are fractions of the slider's length.
fn drag_slider(tab: BrowserTab, label: Str, places: [F64]) {
  box = tab.bounding_box(label)
  for i, place in places {
    tab.point_at(label, place * box.width, box.height / 2.0)
    if i == 0 { tab.pointer_down() }
  }

  tab.pointer_up()
}

test "a second drag of a slider starts from the wheel on show, and is undone by itself" {
  tab = open_tab("/")
  drag_slider(tab, "Sun after sun", [0.4, 0.99])
  expect odds_after(tab, :sun) == "100 0 0 0 0"
  drag_slider(tab, "Sun after sun", [0.95, 0.01])
  after_second = odds_after(tab, :sun)
  tab.click("Undo")
  expect (after_second, odds_after(tab, :sun)) == ("0 25 25 25 25", "100 0 0 0 0")
}

test "a drag to the end and back keeps the other wedges, and may end off the slider" {
  tab = open_tab("/")
  drag_slider(tab, "Sun after sun", [0.4, 0.99, -0.3])
  expect odds_after(tab, :sun) == "0 30 50 8 12"
  drag_slider(tab, "Sun after sun", [0.99])
  tab.click("Undo")
  expect odds_after(tab, :sun) == "0 30 50 8 12"
}

test "lifting a finger ends a slide too" {
  tab = open_tab("/")
  width = tab.bounding_box("Sun after sun").width
  for (from, to) in [(0.4, 0.99), (0.95, 0.01)] {
    tab.finger_down("Sun after sun", from * width, 12.0)
    tab.finger_move("Sun after sun", to * width, 12.0)
    tab.finger_up()
  }

  expect odds_after(tab, :sun) == "0 25 25 25 25"
}

test "Undo in the middle of a stroke takes back just the stroke" {
  tab = open_tab("/")
  tab.type("Sun after wind", "84")
  begin_sweep(tab, :sun)
  tab.press("ctrl+z")
  tab.pointer_up()
  expect odds_after(tab, :sun) == "40 18 30 5 7" and odds_after(tab, :wind) == "84 3 5 5 3"
}

test "each slide of a length is one step for Undo, by pointer or by keys" {
  tab = open_tab("/")
  drag_slider(tab, "Length of sun", [0.3, 0.6, 0.99])
  drag_slider(tab, "Length of sun", [0.9, 0.5, -0.1])
  for _ in 0..3 { tab.press_in("Length of sun", "right") }
  tab.press("tab")
  for _ in 0..2 { tab.press_in("Length of sun", "right") }
  tab.type("Sun after sun", "100")
  for _ in 0..2 { tab.press_in("Length of wind", "right") }
  expect lengths(tab) == "6 3 1 1 1"

  tab.press("ctrl+z")
  expect lengths(tab) == "6 1 1 1 1" and odds_after(tab, :sun) == "100 0 0 0 0"
  for sun in [6, 4, 1, 30, 1] {
    tab.press("ctrl+z")
    expect lengths(tab) == "{sun} 1 1 1 1" and odds_after(tab, :sun) == "40 18 30 5 7"
  }

  expect tab.is_disabled("Undo")
  tab.click("Redo")
  expect lengths(tab) == "30 1 1 1 1"
}

test "a length that's changed again after Undo makes a new step" {
  tab = open_tab("/")
  tab.type("Length of sun", "6")
  tab.press("ctrl+z")
  tab.type("Length of sun", "9")
  expect tab.is_disabled("Redo")
  tab.press("ctrl+z")
  expect lengths(tab) == "1 1 1 1 1"
}

type Gesture = slider_drag | arrow_keys | stroke | regretted_stroke

// Each gesture is made on the sun wheel, where it could be confused with the one before.
fn make(tab: BrowserTab, gesture: Gesture, place: F64) {
  match gesture {
    :slider_drag => drag_slider(tab, "Wind after sun", [0.95, place])
    :arrow_keys => {
      for _ in 0..2 { tab.press_in("Wind after sun", "right") }
      tab.press("tab")
    }
    :stroke | :regretted_stroke => {
      // A quarter turn of the rarest weather is sure to change the wheel.
      sizes = odds_after(tab, :sun).words().list().filter_map(size => size.to_int())
      rarest = Weather.all.min_by(weather => sizes[Int(weather)]) else panic("there are five")
      tab.click("Paint {rarest.name}")
      begin_sweep(tab, :sun)
      if gesture == :regretted_stroke { tab.press("ctrl+z") }
      tab.pointer_up()
    }
  }
}

test "whichever gesture follows which, Undo and Redo go through them one at a time" {
  set_time_limit(120s)
  tab = open_tab("/")
  tab.set_reduced_motion(true)
  var rng = random.new(1), shown: List<Text> = [odds_after(tab, :sun)]
  first = Gesture.all[each(0..4)]
  for second in Gesture.all {
    for gesture in [first, second] {
      make(tab, gesture, 0.1 + 0.5 * rng.float())
      if gesture != :regretted_stroke { shown.push(odds_after(tab, :sun)) }
      expect shown.last() == odds_after(tab, :sun)
    }
  }

  for earlier in shown.reversed()[1..] {
    tab.press("ctrl+z")
    expect odds_after(tab, :sun) == earlier
  }

  expect tab.is_disabled("Undo")
  for later in shown[1..] {
    tab.press("ctrl+shift+z")
    expect odds_after(tab, :sun) == later
  }
}

// A browser cancels a touch that it takes for a scroll, or for a resting palm.
test "a stroke outlasts another touch that's canceled" {
  tab = open_tab("/")
  begin_sweep(tab, :sun)
  tab.finger_down(wheel(:wind), 0.0, -50.0)
  tab.cancel_touch()
  tab.pointer_up()
  expect odds_after(tab, :sun) == "15 18 30 5 32"
}

test "nothing that another pointer does changes a stroke" {
  set_time_limit(120s)
  tab = open_tab("/")
  begin_sweep(tab, :sun)
  for target in [wheel(:sun), wheel(:wind), css(".forecast h2")] {
    for is_canceled in [false, true] {
      always(
        () => odds_after(tab, :sun) == "15 18 30 5 32" and tab.is_disabled("Undo"),
        () => {
          tab.finger_down(target, 40.0, 10.0)
          tab.finger_move(target, 30.0, 20.0)
          if is_canceled { tab.cancel_touch() } else { tab.finger_up() }
        },
      )
    }
  }

  tab.pointer_up()
  tab.reload()
  expect odds_after(tab, :sun) == "15 18 30 5 32" and odds_after(tab, :wind) == "20 15 25 25 15"
}
