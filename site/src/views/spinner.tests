import test_tabs { BrowserTab, becomes_true, css, open_tab, role, wait }
import ../page_helpers {
  current_wheel, lengths, odds_after, open_with, percents, set_lengths, spin_caption, wheel,
}

with test_tabs

test "the current weather's wheel picks the next when the countdown ends" {
  tab = open_tab("/")
  tab.type("Storm after sun", "100")
  tab.type("Snow after storm", "100")
  wait(10_100ms)
  expect spin_caption(tab) == "Sun · spins in 0:07" and current_wheel(tab) == "After sun"
  wait(7s)
  expect spin_caption(tab) == "Spinning…"
  wait(3s)
  expect spin_caption(tab) == "It lands on storm" and current_wheel(tab) == "After storm"
  wait(20s)
  expect current_wheel(tab) == "After snow"
}

// The slot that the spinner's rotation has put under the pointer.
fn slot_on_top(tab: BrowserTab) -> F64? {
  style = try tab.attribute(css(".disc"), "style")
  degrees = try (try style.cut(':').1).cut('d').0.trim().to_float()
  (-degrees).floor_mod(360.0) / 3.6
}

test "the weather that comes is the wedge that stopped under the pointer" {
  set_time_limit(120s)
  tab = open_tab("/")
  tab.type("One beat is", "8 seconds")
  is_pressed = each(true, false)
  for _ in 0..20 {
    if is_pressed { tab.click("Spin now") }
    wait(if is_pressed { 3100ms } else { 8s })
    slot = slot_on_top(tab) else panic("the spinner has no rotation")
    (_, name) = [
      (40.0, "sun"), (58.0, "wind"), (88.0, "drizzle"), (93.0, "storm"), (100.0, "snow"),
    ].first_where(wedge => slot < wedge.0) else panic("it's off the wheel")
    expect spin_caption(tab) == "It lands on {name}"
    expect tab.attribute(css(".spinner-stand .hub"), "data-weather") == "sun"
    if name != "sun" { tab.click("Skip to sun") }
  }
}

test "Spin now brings wind every time from a wheel of sun and wind" {
  set_time_limit(120s)
  tab = open_tab("/")
  tab.type("Climate", "Two fates")
  for _ in 0..=20 {
    tab.click("Spin now")
    wait(3s)
    expect spin_caption(tab) == "It lands on wind"
    slot = slot_on_top(tab) else panic("the spinner has no rotation")
    expect 50.0 < slot < 100.0
    tab.click("Skip to sun")
  }
}

test "Spin now works in Just the view, and the new weather gets a full spell" {
  tab = open_tab("/")
  tab.type("Climate", "Two fates")
  tab.type("Length of storm", "3")
  tab.click("Skip to drizzle")
  tab.click("Just the view")
  tab.click("Spin now")
  wait(2900ms)
  expect spin_caption(tab) == "Spinning…"
  wait(100ms)
  expect spin_caption(tab) == "It lands on storm"
  wait(56_900ms)
  expect spin_caption(tab) == "Storm · spins in 0:01"
  wait(3s)
  expect spin_caption(tab) == "Spinning…"
  wait(100ms)
  expect spin_caption(tab).starts_with("It lands on")
}

test "Spin now on a wheel with no way out brings a full spell of the same weather" {
  tab = open_tab("/")
  tab.type("Climate", "Two fates")
  tab.click("Skip to snow")
  wait(10s)
  tab.click("Spin now")
  wait(3s)
  expect spin_caption(tab) == "It lands on snow"
  wait(2s)
  expect spin_caption(tab) == "Snow · spins in 0:15"
}

test "if the wheel is repainted as it turns, Spin now still stops on another weather" {
  tab = open_tab("/")
  tab.type("Climate", "Clockwork")
  tab.click("Spin now")
  wait(each(1s, 2900ms))
  tab.type("Sun after sun", "99")
  expect slot_on_top(tab)?.is_near(99.5, 0.001) == true
  expect becomes_true(2100ms, () => spin_caption(tab) == "It lands on wind")
  expect slot_on_top(tab)?.is_near(99.5, 0.001) == true
}

test "Spin now changes neither where nor when a turning wheel stops" {
  tab = open_tab("/")
  tab.type("Climate", "Long summer")
  if each(true, false) { tab.click("Spin now") } else { wait(17s) }
  slot = slot_on_top(tab) else panic("the spinner has no rotation")
  for pause in [1s, 1900ms] {
    wait(pause)
    tab.press_in("Spin now", "enter")
    expect spin_caption(tab) == "Spinning…" and slot_on_top(tab) == slot
  }

  wait(100ms)
  expect spin_caption(tab).starts_with("It lands on") and slot_on_top(tab) == slot
}

test "Spin now changes no wedge, length or share, and makes no step for Undo" {
  tab = open_tab("/")
  tab.type("Climate", "Rainy afternoon")
  tab.click("Skip to drizzle")
  tab.click("Spin now")
  for pause in [1s, 2s] {
    wait(pause)
    expect tab.value("Climate") == "rainy" and lengths(tab) == "9 2 15 1 6"
    expect odds_after(tab, :drizzle) == "35 10 30 20 5"
    expect percents(tab) == "35.1% 3.5% 52.2% 1.6% 7.7%"
  }

  tab.click("Undo")
  expect tab.value("Climate") == "changeable" and tab.is_disabled("Undo")
}

// `start` leaves the wheel just starting to turn. Over many such spins, each weather has to come
// within three standard deviations of its odds, which for odds of zero means never. The rules'
// tests count the exact odds.
fn expect_odds(tab: BrowserTab, odds: [Int; 5], start: fn()) {
  spins = 60
  var landings = List<Text>()
  for _ in 0..spins {
    start()
    expect spin_caption(tab) == "Spinning…"
    wait(2900ms)
    expect spin_caption(tab) == "Spinning…"
    wait(100ms)
    landings.push(spin_caption(tab))
  }

  expect landings.all(landing => landing.starts_with("It lands on"))
  for i, weather in Weather.all {
    chance = F64(odds[i]) / F64(odds.sum())
    count = landings.count(landing => landing == "It lands on {weather.name}")
    expect (F64(count) - F64(spins) * chance).abs()
      <= 3.0 * (F64(spins) * chance * (1.0 - chance)).sqrt()
  }
}

fn go_back_to(tab: BrowserTab, weather: Weather) {
  if current_wheel(tab) != "After {weather.name}" { tab.click("Skip to {weather.name}") }
}

test "under Spin now, the other weathers keep their odds relative to one another" {
  set_time_limit(120s)
  tab = open_tab("/")
  tab.type("Climate", "Rainy afternoon")
  expect_odds(tab, [35, 10, 0, 20, 5], () => {
    go_back_to(tab, :drizzle)
    tab.click("Spin now")
  })
}

test "Spin now finds thin wedges in one spin, on the wheel as it was painted" {
  set_time_limit(120s)
  tab = open_with("97.1.2.0.0-0.0.100.0.0-0.0.0.100.0-0.0.0.0.100-100.0.0.0.0")
  painted = tab.attribute(css(".disc [data-weather=sun] > .wedge"), "d") else panic("it has no sun")
  expect_odds(tab, [0, 1, 2, 0, 0], () => {
    go_back_to(tab, :sun)
    tab.click("Spin now")
    expect odds_after(tab, :sun) == "97 1 2 0 0"
    expect tab.attribute(css(".disc [data-weather=sun] > .wedge"), "d") == painted
  })
}

test "a spin that comes by itself can bring the same weather, despite a press as it turns" {
  set_time_limit(120s)
  tab = open_tab("/")
  tab.type("Climate", "Long summer")
  expect_odds(tab, [80, 12, 5, 3, 0], () => {
    go_back_to(tab, :sun)
    wait(17s)
    tab.press_in("Spin now", "enter")
  })
}

test "a spin that's overdue can bring the same weather" {
  set_time_limit(120s)
  tab = open_tab("/")
  tab.type("Climate", "Long summer")
  expect_odds(tab, [80, 12, 5, 3, 0], () => {
    go_back_to(tab, :sun)
    tab.type("Length of sun", "3")
    wait(30s)
    tab.type("Length of sun", "1")
  })
}

test "a Spin now that's called off by a skip leaves the next spin alone" {
  set_time_limit(240s)
  tab = open_tab("/")
  tab.type("Climate", "Two fates")
  expect_odds(tab, [0, 0, 75, 25, 0], () => {
    go_back_to(tab, :sun)
    tab.click("Spin now")
    wait(1s)
    tab.click("Skip to drizzle")
    expect spin_caption(tab) == "Drizzle · spins in 0:17"
    wait(17s)
  })
}

test "Spin now has a tip, and keeps its name" {
  tab = open_tab("/")
  if each(true, false) { tab.click("Just the view") }
  tab.hover("Spin now")
  wait(1s)
  expect tab.texts(role(:tooltip)) == ["Spin for a change of weather"]
  expect tab.count(role(:button, "Spin now")) == 1
}

fn tip(tab: BrowserTab) -> Text {
  tab.hover(css("h1"))
  tab.hover("Spin now")
  wait(1s)
  tab.texts(role(:tooltip)).join("")
}

fn says_no_way_out(tab: BrowserTab) -> Bool { tab.has_text(css(".spinner-stand"), "No way out") }

test "the spinner says that there's no way out of endless snow, until there is" {
  tab = open_tab("/")
  tab.type("Climate", "Endless winter")
  tab.click("Skip to snow")
  tab.click("Just the view")
  expect says_no_way_out(tab) and tip(tab) == "This wheel has only snow"
  tab.click("Spin now")
  wait(3s)
  expect spin_caption(tab) == "It lands on snow" and says_no_way_out(tab)
  wait(2s)
  expect spin_caption(tab) == "Snow · spins in 0:15"

  tab.click("Back to the wheels")
  tab.type("Sun after snow", "1")
  expect not says_no_way_out(tab) and tip(tab) == "Spin for a change of weather"
  tab.click("Spin now")
  wait(3s)
  expect spin_caption(tab) == "It lands on sun"
}

test "the spinner promises a change just when a press brings one" {
  set_time_limit(120s)
  tab = open_tab("/")
  present = Weather.all[each(0..5)]
  other = Weather.all[(Int(present) + 1) % 5]
  for (wedge, size) in [(present, 100), (present, 99), (other, 100)] {
    go_back_to(tab, present)
    tab.type("{wedge.label} after {present.name}", "{size}")
    (promise, is_marked) = (tip(tab), says_no_way_out(tab))
    tab.click("Spin now")
    wait(3s)
    if spin_caption(tab) == "It lands on {present.name}" {
      expect is_marked and promise == "This wheel has only {present.name}"
    } else {
      expect not is_marked and promise == "Spin for a change of weather"
    }
  }
}

test "No way out and an open tip follow the weather and the wheel at once" {
  (tab, other) = (open_tab("/"), open_tab("/"))
  tab.type("Snow after sun", "100")
  tab.type("Snow after snow", "100")
  wait(18s)
  expect tip(tab) == "Spin for a change of weather" and not says_no_way_out(tab)
  wait(1s)
  expect spin_caption(tab) == "It lands on snow" and says_no_way_out(tab)
  expect becomes_true(100ms, () => tab.texts(role(:tooltip)) == ["This wheel has only snow"])
  other.type("Wind after snow", "1")
  expect not says_no_way_out(tab)
  expect becomes_true(100ms, () => tab.texts(role(:tooltip)) == ["Spin for a change of weather"])
  tab.click("Undo")
  expect says_no_way_out(tab)
  tab.click("Skip to wind")
  expect not says_no_way_out(tab)
}

test "skipping to a weather calls off a spin" {
  tab = open_tab("/")
  tab.click("Spin now")
  wait(1s)
  tab.click("Skip to snow")
  wait(5100ms)
  expect spin_caption(tab) == "Snow · spins in 0:12"
}

test "the spinner shows the wheel that was spun, and then the new weather's" {
  tab = open_tab("/")
  tab.type("Climate", "Clockwork")
  tab.click("Spin now")
  wait(4s)
  expect tab.count(css(".disc [data-weather=wind] > .wedge")) == 1
  wait(2s)
  expect tab.count(css(".disc [data-weather=drizzle] > .wedge")) == 1
}

test "a spin goes by the wheel on show, even before its stroke has ended" {
  tab = open_tab("/")
  tab.type("Climate", "Clockwork")
  tab.click("Paint snow")
  tab.point_at(wheel(:sun), 0.0, -40.0)
  tab.pointer_down()
  for (x, y) in [(40.0, 0.0), (0.0, 40.0), (-40.0, 0.0), (5.0, -40.0)] {
    tab.point_at(wheel(:sun), x, y)
  }

  tab.press_in("Spin now", "enter")
  wait(4s)
  expect current_wheel(tab) == "After snow"
}

test "the countdown follows the length and the beat, and shows hours" {
  tab = open_with("30_2_1_1_1-{["20.20.20.20.20"; 5].join("-")}")
  expect spin_caption(tab) == "Sun · spins in 9:57"
  tab.type("One beat is", "5 minutes")
  wait(10_100ms)
  expect spin_caption(tab) == "Sun · spins in 2:29:47"
  tab.click("Skip to wind")
  expect spin_caption(tab) == "Wind · spins in 9:57"
  tab.click("Skip to sun")
  expect spin_caption(tab) == "Sun · spins in 2:29:57"
}

test "each weather begins when the lengths before it have run out" {
  tab = open_tab("/")
  tab.type("Climate", "Clockwork")
  tab.type("One beat is", "8 seconds")
  set_lengths(tab, "1 2 3 1 3")
  tab.click("Skip to wind")
  var passed = 0s
  for (name, begins) in [
    ("drizzle", 16s),
    ("storm", 40s),
    ("snow", 48s),
    ("sun", 72s),
    ("wind", 80s),
  ] {
    wait(begins - 100ms - passed)
    expect current_wheel(tab) != "After {name}"
    wait(100ms)
    expect current_wheel(tab) == "After {name}"
    passed = begins
  }
}

test "a new length applies to the present spell, but not to a spin that's turning" {
  tab = open_tab("/")
  tab.type("Climate", "Clockwork")
  tab.type("Length of wind", "3")
  tab.click("Skip to wind")
  wait(30s)
  expect spin_caption(tab) == "Wind · spins in 0:27"
  tab.type("Length of wind", "2")
  expect spin_caption(tab) == "Wind · spins in 0:07"
  tab.type("Length of wind", "1")
  expect spin_caption(tab) == "Spinning…"
  tab.type("Length of wind", "30")
  wait(2900ms)
  expect spin_caption(tab) == "Spinning…" and current_wheel(tab) == "After wind"
  wait(100ms)
  expect current_wheel(tab) == "After drizzle"
}

test "whatever makes the spin overdue starts it at once" {
  (tab, other) = (open_tab("/"), open_tab("/"))
  tab.type("Length of sun", "2")
  wait(18s)
  expect spin_caption(tab) == "Sun · spins in 0:19"
  match each("beat", "undo", "climate", "other tab") {
    "beat" => tab.type("One beat is", "8 seconds")
    "undo" => tab.click("Undo")
    "climate" => {
      tab.type("Climate", "Clockwork")
      tab.click("Replace them")
    }
    else => other.type("Length of sun", "1")
  }

  expect spin_caption(tab) == "Spinning…"
}
