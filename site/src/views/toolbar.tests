import test_tabs { css, open_tab, wait }
import ../page_helpers { current_wheel, lengths, odds_after }

with test_tabs

test "a climate and a beat can be chosen, and are remembered" {
  tab = open_tab("/")
  tab.type("Climate", "Clockwork")
  tab.type("One beat is", "8 seconds")
  tab.reload()
  wait(100ms)
  for name in ["wind", "drizzle", "storm", "snow", "sun"] {
    wait(8s)
    expect current_wheel(tab) == "After {name}"
  }
}

test "Undo brings back wheels that a preset replaced, and a whole slide is one step" {
  tab = open_tab("/")
  tab.type("Sun after wind", "50")
  tab.type("Sun after wind", "84")
  expect tab.value("Climate") == "own"
  tab.type("Climate", "Clockwork")
  tab.click("Replace them")
  expect odds_after(tab, :wind) == "0 0 100 0 0" and tab.value("Climate") == "clockwork"
  tab.click("Undo")
  expect odds_after(tab, :wind) == "84 3 5 5 3" and tab.value("Climate") == "own"
  tab.press("ctrl+z")
  expect tab.value("Climate") == "changeable" and tab.is_disabled("Undo")
  tab.click("Redo")
  expect odds_after(tab, :wind) == "84 3 5 5 3"
}

test "the wheels can be changed even when they can't be saved" {
  tab = open_tab("/")
  tab.set_storage_full(true)
  tab.type("Sun after wind", "84")
  expect odds_after(tab, :wind) == "84 3 5 5 3"
}

test "a look at another climate doesn't cost the wheels that one has made" {
  tab = open_tab("/")
  tab.type("Sun after wind", "84")
  tab.type("Climate", "Clockwork")
  tab.reload()
  expect odds_after(tab, :wind) == "84 3 5 5 3"
}

test "an arrow key on the list of climates asks too, and a no leaves the list as it was" {
  tab = open_tab("/")
  tab.type("Sun after wind", "84")
  tab.press_in("Climate", "down")
  expect tab.is_visible("Replace your wheels with “Changeable”?")
  tab.click("Keep mine")
  expect odds_after(tab, :wind) == "84 3 5 5 3"
  expect tab.value("Climate") == "own" and tab.is_focused("Climate")
}

test "Rainy afternoon comes unasked, and goes at one Undo" {
  tab = open_tab("/")
  tab.type("Climate", "Rainy afternoon")
  expect tab.value("Climate") == "rainy" and not tab.is_visible("Keep mine")
  expect tab.texts(css(".length b")) == ["3:00", "0:40", "5:00", "0:20", "2:00"]
  expect tab.texts(css(".forecast li")) == [
    "Sun 35.1% 4.2 times an hour · stays 5:00",
    "Wind 3.5% 2.7 times an hour · stays 0:47",
    "Drizzle 52.2% 4.4 times an hour · stays 7:09",
    "Storm 1.6% 2.4 times an hour · stays 0:24",
    "Snow 7.7% 1.3 times an hour · stays 3:38",
  ]
  tab.click("Undo")
  expect tab.value("Climate") == "changeable" and lengths(tab) == "1 1 1 1 1"
}

test "a climate that differs only in a length is one's own, so the page asks" {
  (answer, shown) = each(("Keep mine", "6 1 1 1 1"), ("Replace them", "1 1 1 1 1"))
  tab = open_tab("/")
  tab.type("Length of sun", "6")
  expect tab.value("Climate") == "own"
  tab.type("Climate", "Changeable")
  tab.click(answer)
  expect lengths(tab) == shown
}
