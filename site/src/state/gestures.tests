// Slides and strokes together. slides.tests and strokes.tests have each by itself.
import random
import test_tabs { BrowserTab, open_tab }
import ../page_helpers { begin_sweep, drag_slider, odds_after }
import ../rules/weather { Weather }

with test_tabs

type Gesture = slider_drag | arrow_keys | stroke | regretted_stroke

// Each gesture is made on the sun wheel, where it could be confused with the one before.
fn make(tab: BrowserTab, gesture: Gesture, place: F64) {
  match gesture {
    :slider_drag => drag_slider(tab, "Wind after sun", [0.95, place])
    :arrow_keys => {
      for _ in 0..2 { tab.press_in("Wind after sun", "right") }
      tab.press("tab")
    }
    :stroke | :regretted_stroke => {
      // A quarter turn of the rarest weather is sure to change the wheel.
      sizes = odds_after(tab, :sun).words().list().filter_map(size => size.to_int())
      rarest = Weather.all.min_by(weather => sizes[Int(weather)]) else panic("there are five")
      tab.click("Paint {rarest.name}")
      begin_sweep(tab, :sun)
      if gesture == :regretted_stroke { tab.press("ctrl+z") }
      tab.pointer_up()
    }
  }
}

test "whichever gesture follows which, Undo and Redo go through them one at a time" {
  set_time_limit(120s)
  tab = open_tab("/")
  tab.set_reduced_motion(true)
  var rng = random.new(1), shown: List<Text> = [odds_after(tab, :sun)]
  first = Gesture.all[each(0..4)]
  for second in Gesture.all {
    for gesture in [first, second] {
      make(tab, gesture, 0.1 + 0.5 * rng.float())
      if gesture != :regretted_stroke { shown.push(odds_after(tab, :sun)) }
      expect shown.last() == odds_after(tab, :sun)
    }
  }

  for earlier in shown.reversed()[1..] {
    tab.press("ctrl+z")
    expect odds_after(tab, :sun) == earlier
  }

  expect tab.is_disabled("Undo")
  for later in shown[1..] {
    tab.press("ctrl+shift+z")
    expect odds_after(tab, :sun) == later
  }
}
