// What a press of Spin now does, and what it leaves alone.
import test_tabs { becomes_true, open_tab, wait }
import ../page_helpers { lengths, odds_after, percents, slot_on_top, spin_caption }

with test_tabs

test "Spin now brings wind every time from a wheel of sun and wind" {
  set_time_limit(120s)
  tab = open_tab("/")
  tab.type("Climate", "Two fates")
  for _ in 0..=20 {
    tab.click("Spin now")
    wait(3s)
    expect spin_caption(tab) == "It lands on wind"
    slot = slot_on_top(tab) else panic("the spinner has no rotation")
    expect 50.0 < slot < 100.0
    tab.click("Skip to sun")
  }
}

test "Spin now works in Just the view, and the new weather gets a full spell" {
  tab = open_tab("/")
  tab.type("Climate", "Two fates")
  tab.type("Length of storm", "3")
  tab.click("Skip to drizzle")
  tab.click("Just the view")
  tab.click("Spin now")
  wait(2900ms)
  expect spin_caption(tab) == "Spinning…"
  wait(100ms)
  expect spin_caption(tab) == "It lands on storm"
  wait(56_900ms)
  expect spin_caption(tab) == "Storm · spins in 0:01"
  wait(3s)
  expect spin_caption(tab) == "Spinning…"
  wait(100ms)
  expect spin_caption(tab).starts_with("It lands on")
}

test "Spin now on a wheel with no way out brings a full spell of the same weather" {
  tab = open_tab("/")
  tab.type("Climate", "Two fates")
  tab.click("Skip to snow")
  wait(10s)
  tab.click("Spin now")
  wait(3s)
  expect spin_caption(tab) == "It lands on snow"
  wait(2s)
  expect spin_caption(tab) == "Snow · spins in 0:15"
}

test "if the wheel is repainted as it turns, Spin now still stops on another weather" {
  tab = open_tab("/")
  tab.type("Climate", "Clockwork")
  tab.click("Spin now")
  wait(each(1s, 2900ms))
  tab.type("Sun after sun", "99")
  expect slot_on_top(tab)?.is_near(99.5, 0.001) == true
  expect becomes_true(2100ms, () => spin_caption(tab) == "It lands on wind")
  expect slot_on_top(tab)?.is_near(99.5, 0.001) == true
}

test "Spin now changes neither where nor when a turning wheel stops" {
  tab = open_tab("/")
  tab.type("Climate", "Long summer")
  if each(true, false) { tab.click("Spin now") } else { wait(17s) }
  slot = slot_on_top(tab) else panic("the spinner has no rotation")
  for pause in [1s, 1900ms] {
    wait(pause)
    tab.press_in("Spin now", "enter")
    expect spin_caption(tab) == "Spinning…" and slot_on_top(tab) == slot
  }

  wait(100ms)
  expect spin_caption(tab).starts_with("It lands on") and slot_on_top(tab) == slot
}

test "Spin now changes no wedge, length or share, and makes no step for Undo" {
  tab = open_tab("/")
  tab.type("Climate", "Rainy afternoon")
  tab.click("Skip to drizzle")
  tab.click("Spin now")
  for pause in [1s, 2s] {
    wait(pause)
    expect tab.value("Climate") == "rainy" and lengths(tab) == "9 2 15 1 6"
    expect odds_after(tab, :drizzle) == "35 10 30 20 5"
    expect percents(tab) == "35.1% 3.5% 52.2% 1.6% 7.7%"
  }

  tab.click("Undo")
  expect tab.value("Climate") == "changeable" and tab.is_disabled("Undo")
}
