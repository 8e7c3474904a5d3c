// When a spell ends, and what can bring that forward or put it off.
import test_tabs { css, open_tab, wait }
import ../page_helpers { current_wheel, lately, set_lengths, spin_caption }

with test_tabs

test "each weather begins when the lengths before it have run out" {
  tab = open_tab("/")
  tab.type("Climate", "Clockwork")
  tab.type("One beat is", "8 seconds")
  set_lengths(tab, "1 2 3 1 3")
  tab.click("Skip to wind")
  var passed = 0s
  for (name, begins) in [
    ("drizzle", 16s),
    ("storm", 40s),
    ("snow", 48s),
    ("sun", 72s),
    ("wind", 80s),
  ] {
    wait(begins - 100ms - passed)
    expect current_wheel(tab) != "After {name}"
    wait(100ms)
    expect current_wheel(tab) == "After {name}"
    passed = begins
  }
}

test "a spell lasts as long as its beat's label says" {
  set_time_limit(120s)
  (label, length) =
    each(("8 seconds", 8s), ("20 seconds", 20s), ("1 minute", 1m), ("5 minutes", 5m))
  tab = open_tab("/")
  tab.type("Climate", "Clockwork")
  tab.type("One beat is", label)
  wait(length - 100ms)
  expect current_wheel(tab) == "After sun"
  wait(200ms)
  expect current_wheel(tab) == "After wind"
}

test "a new length applies to the present spell, but not to a spin that's turning" {
  tab = open_tab("/")
  tab.type("Climate", "Clockwork")
  tab.type("Length of wind", "3")
  tab.click("Skip to wind")
  wait(30s)
  expect spin_caption(tab) == "Wind · spins in 0:27"
  tab.type("Length of wind", "2")
  expect spin_caption(tab) == "Wind · spins in 0:07"
  tab.type("Length of wind", "1")
  expect spin_caption(tab) == "Spinning…"
  tab.type("Length of wind", "30")
  wait(2900ms)
  expect spin_caption(tab) == "Spinning…" and current_wheel(tab) == "After wind"
  wait(100ms)
  expect current_wheel(tab) == "After drizzle"
}

test "whatever makes the spin overdue starts it at once" {
  (tab, other) = (open_tab("/"), open_tab("/"))
  tab.type("Length of sun", "2")
  wait(18s)
  expect spin_caption(tab) == "Sun · spins in 0:19"
  match each("beat", "undo", "climate", "other tab") {
    "beat" => tab.type("One beat is", "8 seconds")
    "undo" => tab.click("Undo")
    "climate" => {
      tab.type("Climate", "Clockwork")
      tab.click("Replace them")
    }
    else => other.type("Length of sun", "1")
  }

  expect spin_caption(tab) == "Spinning…"
}

test "skipping to a weather calls off a spin" {
  tab = open_tab("/")
  tab.click("Spin now")
  wait(1s)
  tab.click("Skip to snow")
  wait(5100ms)
  expect spin_caption(tab) == "Snow · spins in 0:12"
}

test "no other control skips or spins, or moves the end of a spell" {
  tab = open_tab("/")
  tab.type("Climate", "Clockwork")
  tab.click("Skip to drizzle")
  wait(5s)
  always(
    () => tab.name_of(css(".scene")) == "A cottage and its yard in the drizzle",
    () => {
      for button in ["Copy a link", "Paint snow", "Move pegs"] { tab.click(button) }
      for button in ["Just the view", "Back to the wheels", "Listen", "Mute"] { tab.click(button) }
      tab.type("Volume", "30")
      tab.type("Sun after wind", "10")
      for button in ["Undo", "Redo"] { tab.click(button) }
      tab.type("Climate", "April showers")
      tab.click("Keep mine")
    },
  )

  wait(11_900ms)
  expect spin_caption(tab) == "Drizzle · spins in 0:01"
  wait(100ms)
  expect spin_caption(tab) == "Spinning…"
  wait(2900ms)
  expect lately(tab) == "Sun Drizzle"
  wait(100ms)
  expect spin_caption(tab) == "It lands on storm"
}

test "the present weather's Now button neither starts its spell again nor calls off its spin" {
  tab = open_tab("/")
  tab.type("Climate", "Clockwork")
  tab.click("Skip to wind")
  wait(10s)
  tab.click("Now it’s wind")
  wait(6900ms)
  expect spin_caption(tab) == "Wind · spins in 0:01"
  wait(100ms)
  expect spin_caption(tab) == "Spinning…"
  wait(1s)
  tab.click("Now it’s wind")
  wait(1900ms)
  expect spin_caption(tab) == "Spinning…"
  wait(100ms)
  expect spin_caption(tab) == "It lands on drizzle" and lately(tab) == "Sun Wind Drizzle"
}
