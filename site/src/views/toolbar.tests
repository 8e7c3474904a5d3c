import test_tabs { open_tab, wait }
import ../reading { current_wheel, odds_after }

with test_tabs

test "a climate and a pace can be chosen, and are remembered" {
  tab = open_tab("/")
  tab.type("Climate", "Clockwork")
  tab.type("One beat is", "8 seconds")
  tab.reload()
  wait(100ms)
  for name in ["wind", "drizzle", "storm", "snow", "sun"] {
    wait(8s)
    expect current_wheel(tab) == "After {name}"
  }
}

test "a spell lasts as long as its pace's label says" {
  set_time_limit(120s)
  (label, length) =
    each(("8 seconds", 8s), ("20 seconds", 20s), ("1 minute", 1m), ("5 minutes", 5m))
  tab = open_tab("/")
  tab.type("Climate", "Clockwork")
  tab.type("One beat is", label)
  wait(length - 100ms)
  expect current_wheel(tab) == "After sun"
  wait(200ms)
  expect current_wheel(tab) == "After wind"
}

test "Undo brings back wheels that a preset replaced, and a whole slide is one step" {
  tab = open_tab("/")
  tab.type("Sun after wind", "50")
  tab.type("Sun after wind", "84")
  expect tab.value("Climate") == "own"
  tab.type("Climate", "Clockwork")
  tab.click("Replace them")
  expect odds_after(tab, :wind) == "0 0 100 0 0" and tab.value("Climate") == "clockwork"
  tab.click("Undo")
  expect odds_after(tab, :wind) == "84 3 5 5 3" and tab.value("Climate") == "own"
  tab.press("ctrl+z")
  expect tab.value("Climate") == "changeable" and tab.is_disabled("Undo")
  tab.click("Redo")
  expect odds_after(tab, :wind) == "84 3 5 5 3"
}

test "another tab's wheels aren't lost to this one's Undo or slider" {
  (tab, other) = (open_tab("/"), open_tab("/"))
  tab.type("Sun after wind", "84")
  other.type("Climate", "Clockwork")
  other.click("Replace them")
  expect tab.is_disabled("Undo")
  tab.type("Sun after wind", "10")
  expect odds_after(other, :wind) == "10 0 90 0 0"
}

test "the wheels can be changed even when they can't be saved" {
  tab = open_tab("/")
  tab.set_storage_full(true)
  tab.type("Sun after wind", "84")
  expect odds_after(tab, :wind) == "84 3 5 5 3"
}

test "a look at another climate doesn't cost the wheels that one has made" {
  tab = open_tab("/")
  tab.type("Sun after wind", "84")
  tab.type("Climate", "Clockwork")
  tab.reload()
  expect odds_after(tab, :wind) == "84 3 5 5 3"
}

test "an arrow key on the list of climates asks too, and a no leaves the list as it was" {
  tab = open_tab("/")
  tab.type("Sun after wind", "84")
  tab.press_in("Climate", "down")
  expect tab.is_visible("Replace your wheels with “Changeable”?")
  tab.click("Keep mine")
  expect odds_after(tab, :wind) == "84 3 5 5 3"
  expect tab.value("Climate") == "own" and tab.is_focused("Climate")
}
