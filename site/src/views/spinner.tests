// What the spinner shows: its wheel, where that stops, and its countdown.
import test_tabs { css, open_tab, wait }
import ../page_helpers { current_wheel, open_with, slot_on_top, spin_caption, wheel }

with test_tabs

test "the current weather's wheel picks the next when the countdown ends" {
  tab = open_tab("/")
  tab.type("Storm after sun", "100")
  tab.type("Snow after storm", "100")
  wait(10_100ms)
  expect spin_caption(tab) == "Sun · spins in 0:07" and current_wheel(tab) == "After sun"
  wait(7s)
  expect spin_caption(tab) == "Spinning…"
  wait(3s)
  expect spin_caption(tab) == "It lands on storm" and current_wheel(tab) == "After storm"
  wait(20s)
  expect current_wheel(tab) == "After snow"
}

test "the weather that comes is the wedge that stopped under the pointer" {
  set_time_limit(120s)
  tab = open_tab("/")
  tab.type("One beat is", "8 seconds")
  is_pressed = each(true, false)
  for _ in 0..20 {
    if is_pressed { tab.click("Spin now") }
    wait(if is_pressed { 3100ms } else { 8s })
    slot = slot_on_top(tab) else panic("the spinner has no rotation")
    (_, name) = [
      (40.0, "sun"), (58.0, "wind"), (88.0, "drizzle"), (93.0, "storm"), (100.0, "snow"),
    ].first_where(wedge => slot < wedge.0) else panic("it's off the wheel")
    expect spin_caption(tab) == "It lands on {name}"
    expect tab.attribute(css(".spinner-stand .hub"), "data-weather") == "sun"
    if name != "sun" { tab.click("Skip to sun") }
  }
}

test "the spinner shows the wheel that was spun, and then the new weather's" {
  tab = open_tab("/")
  tab.type("Climate", "Clockwork")
  tab.click("Spin now")
  wait(4s)
  expect tab.count(css(".disc [data-weather=wind] > .wedge")) == 1
  wait(2s)
  expect tab.count(css(".disc [data-weather=drizzle] > .wedge")) == 1
}

test "a spin goes by the wheel on show, even before its stroke has ended" {
  tab = open_tab("/")
  tab.type("Climate", "Clockwork")
  tab.click("Paint snow")
  tab.point_at(wheel(:sun), 0.0, -40.0)
  tab.pointer_down()
  for (x, y) in [(40.0, 0.0), (0.0, 40.0), (-40.0, 0.0), (5.0, -40.0)] {
    tab.point_at(wheel(:sun), x, y)
  }

  tab.press_in("Spin now", "enter")
  wait(4s)
  expect current_wheel(tab) == "After snow"
}

test "the countdown follows the length and the beat, and shows hours" {
  tab = open_with("30_2_1_1_1-{["20.20.20.20.20"; 5].join("-")}")
  expect spin_caption(tab) == "Sun · spins in 9:57"
  tab.type("One beat is", "5 minutes")
  wait(10_100ms)
  expect spin_caption(tab) == "Sun · spins in 2:29:47"
  tab.click("Skip to wind")
  expect spin_caption(tab) == "Wind · spins in 9:57"
  tab.click("Skip to sun")
  expect spin_caption(tab) == "Sun · spins in 2:29:57"
}
